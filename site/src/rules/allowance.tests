import random
import ./goods { Amount, Quantity }
import ./money { Dinars, as_sum }
import ./samples {
  bedding, blanket, child_pack, coat, family, heater, home_kit, items, kits, single, tangled_plan,
}

test "a family gets a standard kit and enough top-ups" {
  allowance = allowance_for(items, kits, family)
  expect kits.map(kit => allowance.count_of(kit)) == [1, 2, 3]
  expect allowance.cost(items) == as_sum(129.5)
  expect items.map(item => allowance.given(item)) == [6, 3, 1]
  expect items.map(item => allowance.spare(item)) == [1, 0, 0]
  expect allowance.covers(items) and allowance.is_cheapest
}

test "an item that's in no kit leaves uncovered only those who need it" {
  allowance = allowance_for(items, [home_kit, bedding], family)
  expect items.map(item => allowance.missing(item)) == [0, 3, 0]
  expect not allowance.covers(items)
  expect allowance_for(items, [home_kit, bedding], single).covers(items)
}

test "spare blankets don't make up for a missing heater" {
  allowance = allowance_for(items, [bedding], single)
  expect allowance.spare(blanket) == 1 and allowance.missing(heater) == 1
  expect not allowance.covers(items)
}

test "with no kits, nothing is given" {
  allowance = allowance_for(items, [], family)
  expect allowance.parcels.is_empty() and allowance.missing(coat) == 3
}

test "a proposal that fell short would be made up" {
  var allowance = Allowance { makeup: family, parcels: [], is_cheapest: true }
  allowance.make_up_for(blanket, [child_pack, bedding])
  expect allowance.parcels == [Parcels { kit: bedding, count: 3 }]
  expect not allowance.is_cheapest
}

// No need here comes to more than this, so nor does the count of any kit in the cheapest mix.
const max_count = 6

fn random_goods(seed: Int) -> (List<Item>, List<Kit>) {
  var rng = random.new(seed)
  some_items = List.filled_by(1 + rng.below(3), at => Item {
    id: 10 - at,
    name: "Item",
    price: Dinars.units(rng.below(4) * rng.below(400)),
    per_person: Amount.units(25 * rng.below(3)),
    per_child: Amount.units(25 * rng.below(3)),
    per_home: Amount.units(100 * rng.below(3)),
  })

  some_kits = List.filled_by(1 + rng.below(3), id => Kit {
    id,
    name: "Kit",
    packing: Dinars.units(rng.below(4) * rng.below(400)),
    contents: Map.of(some_items, item => (item.id, Quantity(rng.below(4)))),
  })

  (some_items, some_kits)
}

// The cost and the number of parcels, or none if the family lacks something that a kit holds.
fn score(some_items: [Item], some_kits: [Kit], counts: [Int]) -> (Dinars, Int)? {
  var cost: Dinars = 0
  for at, kit in some_kits { cost += kit.packing * counts[at] }
  for item in some_items {
    var given = 0
    for at, kit in some_kits { given += counts[at] * (kit.contents.get(item.id) else 0) }
    needed = item.per_home + item.per_person * 5 + item.per_child * 3
    is_in_a_kit = some_kits.any(kit => kit.contents.get(item.id) != 0)
    if is_in_a_kit and given * 100 < needed.units { return none }
    cost += item.price * given
  }

  (cost, counts.sum())
}

fn every_mix(some_kits: [Kit]) -> List<List<Int>> {
  var mixes: List<List<Int>> = [[]]
  for _ in some_kits {
    mixes = mixes.flat_map(mix => List.filled_by(max_count + 1, count => mix + [count]))
  }

  mixes
}

// search.tests tries the search by itself. This starts from the items and kits, so it also sees a
// price, a need or a packing cost that's passed to the search wrongly.
test "a family's mix is the cheapest in dinars, and then has the fewest parcels" {
  set_time_limit(120s)
  for seed in 0..500 {
    (some_items, some_kits) = random_goods(seed)
    mixes = every_mix(some_kits)
    allowance = allowance_for(some_items, some_kits, family)
    expect allowance.is_cheapest
    expect score(some_items, some_kits, some_kits.map(kit => allowance.count_of(kit)))
      == mixes.filter_map(mix => score(some_items, some_kits, mix)).min()
  }
}

test "with a limit, a family's mix is the cheapest within it, or else has the fewest parcels" {
  set_time_limit(120s)
  for seed in 0..500 {
    (some_items, some_kits) = random_goods(seed)
    scores = every_mix(some_kits).filter_map(mix => score(some_items, some_kits, mix))
    fewest = scores.map(((_, parcels)) => parcels).min() else panic("no mix meets the needs")
    for limit in 1..=max_count {
      allowance = allowance_within(some_items, some_kits, family, limit)
      expect allowance.is_cheapest and allowance.over_limit == max(0, fewest - limit)
      expect score(some_items, some_kits, some_kits.map(kit => allowance.count_of(kit)))
        == scores.filter(((_, parcels)) => parcels <= max(limit, fewest)).min()
    }
  }
}

test "a limit that's too tight takes nothing away" {
  allowance = allowance_within(items, kits, family, 2)
  expect kits.map(kit => allowance.count_of(kit)) == [1, 2, 3]
  expect allowance.covers(items) and allowance.over_limit == 4
}

test "an item that's in no kit doesn't stop a family from coming within the limit" {
  var large = Kit { ..home_kit, id: 7 }
  large.put(blanket.id, 8)
  allowance = allowance_within(items, [home_kit, bedding, large], family, 2)
  expect allowance.parcels == [Parcels { kit: large, count: 1 }] and allowance.over_limit == 0
  expect items.map(item => allowance.missing(item)) == [0, 3, 0]
}

test "a usual mix that's within the limit is kept, even if its search was cut short" {
  tangled = tangled_plan(each(0, 1, 3), 9)
  usual = allowance_for(tangled.items, tangled.kits, family)
  expect not usual.is_cheapest
  expect allowance_within(tangled.items, tangled.kits, family, usual.parcel_count()) == usual
}
