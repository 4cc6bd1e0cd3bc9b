import random
import ./example { example_plan }
import ./makeup { all_makeups }
import ./order { order_for }
import ./plan { Plan, Site }
import ./samples { bedding, dearest_plan, home_kit, small_plan, tangled_plan }

test "the small plan's totals" {
  totals = totals_of(order_for(small_plan()))
  expect totals == Totals {
    households: 41,
    people: 168,
    covered: 41,
    parcels: 191,
    spare: 34,
    missing: 0,
    cost: as_sum(4567),
    spare_cost: as_sum(340),
    missing_cost: as_sum(0),
    packing_for_households: as_sum(187),
    cut_short: 0,
    over_limit: 0,
  }
}

test "without child packs, the families aren't covered" {
  order = order_for(Plan { ..small_plan(), kits: [home_kit, bedding] })
  expect item_lines(order).map(line => (line.needed, line.given, line.spare, line.missing))
    == [(168, 202, 34, 0), (90, 0, 0, 90), (41, 41, 0, 0)]
  expect (totals_of(order).covered, totals_of(order).missing) == (11, 90)
  expect totals_of(order).spare_cost == as_sum(340)
}

test "the example is covered, and each of its searches finishes" {
  order = order_for(example_plan())
  expect order.groups.all(group => group.allowance.is_cheapest)
  expect totals_of(order).covered == example_plan().sites.sum(site => site.total())
}

test "a ninth pack, which cuts the search short, doesn't make this order dearer" {
  (eight, nine) = (order_for(tangled_plan(1, 8)), order_for(tangled_plan(1, 9)))
  expect eight.groups.all(group => group.allowance.is_cheapest)
    and totals_of(eight).cost == as_sum(2256)
  expect not nine.groups.all(group => group.allowance.is_cheapest)
  expect totals_of(nine).cost <= as_sum(2256)
}

test "the cost is the same by kit, by item, by household and by site" (seed: u32) {
  plan = scrambled_example(seed)
  order = order_for(plan)
  totals = totals_of(order)
  expect totals.cost == item_lines(order).sum(line => line.cost) + totals.packing_for_households
  expect totals.cost
    == order.groups.sum(group => group.allowance.cost(plan.items) * group.households)
  expect totals.cost == plan.sites.sum(site => totals_of(order.at(site)).cost)
  expect (totals.missing == 0) == (totals.covered == totals.households)
}

fn scrambled_example(seed: u32) -> Plan {
  var rng = random.new(seed), kits = List<Kit>(), sites = List<Site>()
  for kit in example_plan().kits[..rng.below(5)] {
    contents = Map.of(example_plan().items, item => (item.id, goods.Quantity(rng.below(3))))
    kits.push(Kit { ..kit, contents })
  }

  for id in 0..3 {
    var site = Site { id, name: "Site {id}" }
    for _ in 0..3 { site.households[all_makeups[rng.below(20)]] = rng.below(100) }
    sites.push(site)
  }

  Plan { ..example_plan(), kits, sites }
}

test "the dearest order that the limits allow is still exact" {
  totals = totals_of(order_for(dearest_plan()))
  expect totals.cost.units() == i128(1_000_000) * 10 * 1250 * 992 * 999_999
}
