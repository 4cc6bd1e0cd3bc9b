import ./money { as_sum }
import ./samples {
  bill_of, child_pack, couple, family, kits, limited_example, north, single, small_plan, south,
  tangled_plan,
}

fn households(order: Order) -> List<(Makeup, Int)> {
  order.groups.map(group => (group.allowance.makeup, group.households))
}

test "the sites' households are added up by makeup, with the smallest first" {
  order = order_for(small_plan())
  expect households(order) == [(single, 4), (couple, 7), (family, 30)]
  expect kits.map(kit => order.count_of(kit)) == [41, 60, 90]
}

test "a site gets the kits for its own households" {
  order = order_for(small_plan())
  expect households(order.at(north)) == [(single, 4), (family, 10)]
  expect kits.map(kit => order.at(north).count_of(kit)) == [14, 20, 30]
  expect kits.map(kit => order.at(south).count_of(kit)) == [27, 40, 60]
}

test "a plan with no sites orders nothing" {
  expect order_for(Plan { ..small_plan(), sites: [] }).groups.is_empty()
}

test "households that get no parcels are still in their site's part" {
  order = order_for(Plan { ..small_plan(), kits: [child_pack] })
  expect households(order.at(north)) == [(single, 4), (family, 10)]
  expect order.at(north).groups[0].allowance.parcels.is_empty()
}

// These were recorded before there was a limit on parcels. A search that's cut short ends wherever
// its steps took it, so they'd show even a small change to those steps.
test "a plan whose search is cut short gets the order that it always has" {
  (seed, counts) = each(
    (0, [0, 34, 34, 0, 30, 10, 14, 0, 54]),
    (1, [30, 34, 54, 0, 10, 0, 4, 50, 14]),
    (2, [4, 94, 34, 34, 10, 4, 10, 10, 40]),
    (3, [64, 30, 0, 10, 54, 44, 10, 4, 0]),
  )
  order = order_for(tangled_plan(seed, 9))
  expect order.kits.map(kit => order.count_of(kit)) == counts
  expect order.groups.map(group => group.allowance.is_cheapest) == [true, false]
}

test "a limit that every usual mix is within changes nothing" {
  limited = limited_example(each(none, 8, 20))
  bill = bill_of(limited)
  expect (bill.totals.parcels, bill.to_pay, bill.totals.spare) == (4954, as_sum(395_280), 5656)
  expect order_for(limited) == order_for(limited_example(none))
}

test "a limit of 7 changes only the family of twelve" {
  (usual, limited) = (order_for(limited_example(none)), order_for(limited_example(7)))
  [changed] = limited.groups.filter(group => not usual.groups.has(group)) else {
    panic("just one type should change")
  }

  expect (changed.households, changed.allowance.makeup.label()) == (7, "4 adults, 8 children")
  expect limited.kits.map(kit => changed.allowance.count_of(kit)) == [0, 1, 1, 0, 2, 0]
  expect changed.allowance.cost(limited.items) == as_sum(488.5)
  bill = bill_of(limited_example(7))
  expect (bill.totals.parcels, bill.to_pay) == (4926, as_sum(395_857.5))
}

test "no limit leaves anyone in the example short, and only a limit of 1 can't be kept" {
  limit = each(1..=20)
  totals = bill_of(limited_example(limit)).totals
  expect (totals.covered, totals.missing, totals.cut_short) == (1861, 0, 0)

  // The Large kit has coats for four children, and 287 households have more than four.
  expect totals.over_limit == if limit == 1 { 287 } else { 0 }
}
