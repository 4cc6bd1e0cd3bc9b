// Looks for the cheapest kits that meet one household's needs, by branch and bound.
//
// Nothing here is proved. Its answer is a proposal, and allowance.stet sees that needs are met.

// This keeps the page responsive when there are many kits that are much alike.
pub const usual_max_steps = 100_000

// All that the search knows of a kit is its quantity of each item. Its price is that of its
// contents, plus `packing`.
pub data Kit { quantities: List<Int>, packing: Int }

// `needs` and `prices` have a number for each item. Money is in fils.
pub data Problem { needs: List<Int>, prices: List<Int>, kits: List<Kit> }

// `counts` says how many to give of each kit. `is_cheapest` is false if the search ran out of
// steps before it had ruled out everything cheaper.
pub data Proposal { counts: List<Size>, is_cheapest: Bool }

// Needs that no kit can meet are left out. Of two answers that cost the same, the one with fewer
// parcels wins. If `max_steps` aren't enough, a fifth as many again go to improving the best so
// far.
pub fn propose(problem: Problem, max_steps: Int = usual_max_steps) -> Proposal {
  levels = levels_of(problem)
  search_from(first_guess(levels, needs_to_meet(problem)), problem, levels, none, max_steps)
}

// As `propose`, among the mixes of `limit` parcels or fewer. If none of those meets the needs, the
// answer is the cheapest with the fewest parcels that do. `usual` is any mix that meets them, and
// the answer is that or a better one.
pub fn propose_within(
  problem: Problem,
  limit: Int,
  usual: [Size],
  max_steps: Int = usual_max_steps,
) -> Proposal {
  levels = levels_of(problem)
  cost = levels.sum(level => usual[level.kit] * level.price)
  search_from(
    Choice { counts: usual, cost, parcels: usual.sum() },
    problem,
    levels,
    limit,
    max_steps,
  )
}

fn needs_to_meet(problem: Problem) -> List<Int> {
  List.filled_by(problem.needs.size, item => {
    if problem.kits.any(kit => kit.quantities[item] > 0) { problem.needs[item] } else { 0 }
  })
}

fn search_from(
  take guess: Choice,
  problem: Problem,
  levels: [Level],
  limit: Int?,
  max_steps: Int,
) -> Proposal {
  var search = Search {
    prices: problem.prices,
    limit,
    best: guess,
    counts: List.filled(levels.size, 0),
    unmet: needs_to_meet(problem),
    steps_left: max_steps,
  }

  search.explore(levels, 0, 0)
  is_cheapest = search.steps_left >= 0
  if not is_cheapest { search.improve(levels, max_steps / 5) }

  Proposal { counts: search.best.counts, is_cheapest }
}

// The search settles one kit at each level. `most` has the largest quantity of each item at this
// level or below it, and `least_packing` the lowest packing cost there.
type Level { kit: Int, quantities: List<Int>, price: Int, most: List<Int>, least_packing: Int }

// The dearest kits come first, since a wrong choice there is ruled out soonest.
fn levels_of(problem: Problem) -> List<Level> {
  prices = problem.kits.map(kit => kit.packing + value(kit.quantities, problem.prices))
  cheapest_first = List.filled_by(prices.size, kit => kit).sorted_by(kit => prices[kit])
  var levels = List<Level>()
  var most = List.filled(problem.needs.size, 0), least_packing = Int.max_value()
  for kit in cheapest_first {
    quantities = problem.kits[kit].quantities
    for item, quantity in quantities { most[item] = max(most[item], quantity) }
    least_packing = min(least_packing, problem.kits[kit].packing)
    levels.push(Level { kit, quantities, price: prices[kit], most, least_packing })
  }

  levels.reversed()
}

fn value(quantities: [Int], prices: [Int]) -> Int {
  var total = 0
  for item, quantity in quantities { total += quantity * prices[item] }
  total
}

// What's unmet goes below zero once there's some to spare.
fn Level.give(self, count: Int, edit unmet: List<Int>) {
  for item, quantity in @quantities { unmet[item] -= count * quantity }
}

// How many of the pieces in one of these parcels would be used.
fn Level.useful_pieces(self, unmet: [Int]) -> Int {
  var pieces = 0
  for item, quantity in @quantities { pieces += unmet[item].clamp(0, quantity) }
  pieces
}

// Up to this many parcels would each be as useful as the first.
fn Level.equally_useful(self, unmet: [Int]) -> Int {
  var fewest = Int.max_value()
  for item, quantity in @quantities {
    if quantity > 0 and unmet[item] > 0 { fewest = min(fewest, unmet[item] / quantity) }
  }

  fewest
}

// More than this many parcels would add only spare items.
fn Level.most_useful(self, unmet: [Int]) -> Int {
  var most = 0
  for item, quantity in @quantities {
    if quantity > 0 and unmet[item] > 0 { most = max(most, unmet[item].ceil_div(quantity)) }
  }

  most
}

type Choice { counts: List<Size>, cost: Int = 0, parcels: Int = 0 }

// Keeps adding the parcel whose useful pieces cost least, which gives the search something to beat.
fn first_guess(levels: [Level], needs: [Int]) -> Choice {
  var unmet: List<Int> = needs, guess = Choice { counts: List.filled(levels.size, 0) }
  while best_buy(levels, unmet) is some(level) {
    // A large need is met in a few strides, and not a parcel at a time.
    count = max(1, level.equally_useful(unmet))
    level.give(count, edit unmet)
    guess.counts[level.kit] += count
    guess.cost += count * level.price
    guess.parcels += count
  }

  guess
}

fn best_buy(levels: [Level], unmet: [Int]) -> read Level? {
  var best = 0, best_pieces = 0
  for at, level in levels {
    pieces = level.useful_pieces(unmet)
    is_better = best_pieces == 0 or level.price * best_pieces < levels[best].price * pieces
    if pieces > 0 and is_better { (best, best_pieces) = (at, pieces) }
  }

  if best_pieces > 0 { levels[best] } else { none }
}

type Search {
  prices: List<Int>,
  limit: Int?,
  best: Choice,
  counts: List<Size>,
  unmet: List<Int>,
  steps_left: Int,
}

// Tries each count of the first level's kit, given the cost and the parcels chosen so far.
fn Search.explore(edit self, levels: [Level], cost: Int, parcels: Int) {
  if @unmet.all(short => short <= 0) {
    if @beats_best(cost, parcels) { @best = Choice { counts: @counts, cost, parcels } }
    return
  }

  level = levels.first() else return
  if not @may_beat_best(level, cost, parcels) { return }
  for count in reverse 0..=min(level.most_useful(@unmet), @most_parcels() - parcels) {
    @steps_left -= 1
    if @steps_left < 0 { break }
    @add(level, count)
    @explore(levels[1..], cost + count * level.price, parcels + count)
    @add(level, -count)
  }
}

// A search that's cut short has mostly tried mixes with many of the dearest kit, so its best may
// be poor. This takes back one parcel of each kit in that mix, and searches again for what's then
// unmet, which is quick. Whenever that finds nothing better, it takes back one more.
fn Search.improve(edit self, levels: [Level], steps: Int) {
  @steps_left = steps
  var taken_back = 1
  while @steps_left >= 0 and @best.counts.any(count => count >= taken_back) {
    before = copy @best
    kept = before.counts.map(count => max(0, count - taken_back))
    for level in levels { @add(level, kept[level.kit]) }
    @explore(levels, levels.sum(level => kept[level.kit] * level.price), kept.sum())
    for level in levels { @add(level, -kept[level.kit]) }
    taken_back = if @best == before { taken_back + 1 } else { 1 }
  }
}

// A count below zero takes parcels back.
fn Search.add(edit self, level: Level, count: Int) {
  @counts[level.kit] += count
  level.give(count, edit @unmet)
}

// A mix with more parcels than this can't be the best, however cheap it is.
fn Search.most_parcels(self) -> Int { max(@limit else return Int.max_value(), @best.parcels) }

// Coming nearer to the limit matters more than the cost.
fn Search.beats_best(self, cost: Int, parcels: Int) -> Bool {
  if @limit is some(limit) and max(parcels, limit) != @most_parcels() {
    return parcels < @best.parcels
  }

  cost < @best.cost or (cost == @best.cost and parcels < @best.parcels)
}

// However the rest is chosen, it has to buy every unmet item, and pack enough parcels to hold them.
fn Search.may_beat_best(self, level: Level, cost: Int, parcels: Int) -> Bool {
  var goods = 0, more_parcels = 0
  for item, short in @unmet {
    if short <= 0 { continue }
    if level.most[item] == 0 { return false }
    goods += short * @prices[item]
    more_parcels = max(more_parcels, short.ceil_div(level.most[item]))
  }

  @beats_best(cost + goods + more_parcels * level.least_packing, parcels + more_parcels)
}
