import random

fn one_item(need: Int, sizes: [Int], packing: Int) -> Problem {
  Problem {
    needs: [need],
    prices: [10],
    kits: sizes.map(size => Kit { quantities: [size], packing }),
  }
}

test "two threes beat a four and two ones" {
  expect propose(one_item(6, [4, 3, 1], 2)) == Proposal { counts: [0, 2, 0], is_cheapest: true }
}

test "a spare item is accepted when it saves more than it costs" {
  expect propose(one_item(3, [4, 1], 6)).counts == [1, 0]
  expect propose(one_item(3, [4, 1], 4)).counts == [0, 3]
}

test "a tie goes to the fewest parcels" {
  expect propose(one_item(3, [4, 1], 5)).counts == [1, 0]
  expect propose(one_item(4, [1, 2, 4], 0)).counts == [0, 0, 1]
}

test "a search that runs out of steps says so, and still meets the need" {
  expect propose(one_item(6, [4, 3, 1], 2), max_steps: 1)
    == Proposal { counts: [1, 0, 2], is_cheapest: false }
}

test "no kits, or no needs, give no parcels" {
  expect propose(one_item(6, [], 2)) == Proposal { counts: [], is_cheapest: true }
  expect propose(one_item(0, [1], 0)) == Proposal { counts: [0], is_cheapest: true }
}

const max_need = 5

// A fair share of these have a free item, an empty kit, or an item that's in no kit.
fn small_problem(seed: u32) -> Problem {
  var rng = random.new(seed)
  items = 1 + rng.below(4)
  Problem {
    needs: List.filled_by(items, _ => rng.below(max_need + 1)),
    prices: List.filled_by(items, _ => rng.below(6)),
    kits: List.filled_by(1 + rng.below(4), _ => Kit {
      quantities: List.filled_by(items, _ => max(0, rng.below(6) - 2)),
      packing: rng.below(5) * rng.below(5),
    }),
  }
}

// The cost and the number of parcels, or none if a need that could be met isn't.
fn score(problem: Problem, counts: [Size]) -> (Int, Int)? {
  var cost = 0
  for item, need in problem.needs {
    var given = 0
    for at, kit in problem.kits { given += counts[at] * kit.quantities[item] }
    if given < need and problem.kits.any(kit => kit.quantities[item] > 0) { return none }
    cost += given * problem.prices[item]
  }

  for at, kit in problem.kits { cost += counts[at] * kit.packing }
  (cost, counts.sum(count => Int(count)))
}

fn every_combination(kits: Int) -> List<List<Size>> {
  if kits == 0 { return [[]] }
  every_combination(kits - 1)
    .flat_map(rest => { List.filled_by(max_need + 1, count => rest + [count]) })
}

fn check_against_every_combination(problem: Problem) {
  scores = every_combination(problem.kits.size).filter_map(counts => score(problem, counts))
  proposal = propose(problem)
  expect proposal.is_cheapest
  expect score(problem, proposal.counts) == scores.min()
}

test "the search agrees with trying every combination" (seed: u32) {
  check_against_every_combination(small_problem(seed))
}

// The first guess is usually the best already, so it takes many problems to try the bounds.
test "it agrees on three thousand more" {
  set_time_limit(120s)
  for seed in 0..3000 { check_against_every_combination(small_problem(u32(seed))) }
}

// Most of these are cut short, and yet can be finished in a moment if there's no limit.
fn tangled_problem(seed: Int) -> Problem {
  var rng = random.new(seed)
  Problem {
    needs: List.filled_by(6, _ => 20 + rng.below(20)),
    prices: List.filled_by(6, _ => 1 + rng.below(9)),
    kits: List.filled_by(8, _ => Kit {
      quantities: List.filled_by(6, _ => rng.below(4)),
      packing: rng.below(9),
    }),
  }
}

test "a search that's cut short meets the needs, for little more than one that's finished" {
  set_time_limit(120s)
  var cut_short = 0, paid = 0, least = 0
  for seed in 0..40 {
    problem = tangled_problem(seed)
    proposal = propose(problem)
    if proposal.is_cheapest { continue }
    finished = propose(problem, max_steps: Int.max_value())
    (cost, _) = score(problem, proposal.counts) else panic("a need isn't met")
    (cheapest, _) = score(problem, finished.counts) else panic("a need isn't met")
    expect cost * 100 <= cheapest * 105
    (cut_short, paid, least) = (cut_short + 1, paid + cost, least + cheapest)
  }

  expect cut_short >= 20 and paid * 100 <= least * 101
}

test "wherever a search is stopped, it meets the needs, and costs no more than its first guess" (
  seed: u32,
  max_steps: u8,
) {
  problem = tangled_problem(seed)
  guess = score(problem, propose(problem, max_steps: 0).counts) else panic("a need isn't met")
  expect score(problem, propose(problem, max_steps: max_steps).counts) is some(found)
    and found <= guess
}

fn within(problem: Problem, limit: Int, max_steps: Int = usual_max_steps) -> Proposal {
  propose_within(problem, limit, propose(problem).counts, max_steps: max_steps)
}

test "a tighter limit takes larger parcels, with more to spare" {
  expect [4, 3, 2, 1].map(limit => within(one_item(7, [9, 4, 1], 0), limit).counts)
    == [[0, 1, 3], [0, 2, 0], [0, 2, 0], [1, 0, 0]]
}

test "within a limit, a tie still goes to the fewest parcels" {
  expect within(one_item(7, [4, 8, 1], 0), 3).counts == [0, 1, 0]
}

test "if nothing within the limit meets the need, the fewest parcels that do are given" {
  expect within(one_item(7, [5, 4, 1], 0), 1) == Proposal { counts: [0, 2, 0], is_cheapest: true }
}

// Packing is nearly free, so the usual mix often has many small parcels.
fn piecemeal_problem(seed: Int) -> Problem {
  var rng = random.new(seed)
  items = 1 + rng.below(3)
  Problem {
    needs: List.filled_by(items, _ => 2 + rng.below(max_need - 1)),
    prices: List.filled_by(items, _ => rng.below(6)),
    kits: List.filled_by(4, at => Kit {
      quantities: List.filled_by(items, _ => rng.below(if at < 2 { 2 } else { 6 })),
      packing: rng.below(2),
    }),
  }
}

test "with any limit, the search agrees with trying every combination" {
  set_time_limit(120s)
  var dearer = 0, too_tight = 0
  for seed in 0..1000 {
    problem = piecemeal_problem(seed)
    scores = every_combination(4).filter_map(counts => score(problem, counts))
    for limit in 1..=6 {
      cheapest = scores.filter(((_, parcels)) => parcels <= limit).min()
      fewest = scores.min_by(((cost, parcels)) => (parcels, cost))
      proposal = within(problem, limit)
      expect proposal.is_cheapest
      expect score(problem, proposal.counts) == if cheapest is none { fewest } else { cheapest }
      if cheapest is none { too_tight += 1 } else if cheapest != scores.min() { dearer += 1 }
    }
  }

  expect dearer >= 300 and too_tight >= 300
}

test "wherever a search with a limit is stopped, it meets the needs, and adds no parcels" (
  seed: u32,
  max_steps: u8,
) {
  problem = tangled_problem(seed)
  usual = propose(problem, max_steps: 0).counts
  proposal = propose_within(problem, each(1, usual.sum() - 1), usual, max_steps: max_steps)
  expect score(problem, proposal.counts) is some((_, parcels)) and parcels <= usual.sum()
}

test "a search with a limit that runs out of steps says so" {
  expect not within(one_item(7, [9, 4, 1], 0), 2, max_steps: 1).is_cheapest
}

test "a search that's cut short still comes within a limit that can be met, for little more" {
  set_time_limit(120s)
  var cut_short = 0
  for seed in 0..120 {
    problem = tangled_problem(seed)
    usual = propose(problem).counts
    limit = usual.sum() - 1
    proposal = propose_within(problem, limit, usual)
    if proposal.is_cheapest { continue }
    finished = propose_within(problem, limit, usual, max_steps: Int.max_value())
    (cost, parcels) = score(problem, proposal.counts) else panic("a need isn't met")
    (cheapest, fewest) = score(problem, finished.counts) else panic("a need isn't met")
    expect parcels <= max(limit, fewest) and cost * 100 <= cheapest * 105
    cut_short += 1
  }

  expect cut_short >= 10
}
