import ./samples {
  child_pack, couple, family, kits, north, single, small_plan, south, tangled_plan,
}

fn households(order: Order) -> List<(Makeup, Int)> {
  order.groups.map(group => (group.allowance.makeup, group.households))
}

test "the sites' households are added up by makeup, with the smallest first" {
  order = order_for(small_plan())
  expect households(order) == [(single, 4), (couple, 7), (family, 30)]
  expect kits.map(kit => order.count_of(kit)) == [41, 60, 90]
}

test "a site gets the kits for its own households" {
  order = order_for(small_plan())
  expect households(order.at(north)) == [(single, 4), (family, 10)]
  expect kits.map(kit => order.at(north).count_of(kit)) == [14, 20, 30]
  expect kits.map(kit => order.at(south).count_of(kit)) == [27, 40, 60]
}

test "a plan with no sites orders nothing" {
  expect order_for(Plan { ..small_plan(), sites: [] }).groups.is_empty()
}

test "households that get no parcels are still in their site's part" {
  order = order_for(Plan { ..small_plan(), kits: [child_pack] })
  expect households(order.at(north)) == [(single, 4), (family, 10)]
  expect order.at(north).groups[0].allowance.parcels.is_empty()
}

// These were recorded before there was a limit on parcels. A search that's cut short ends wherever
// its steps took it, so they'd show even a small change to those steps.
test "a plan whose search is cut short gets the order that it always has" {
  (seed, counts) = each(
    (0, [0, 34, 34, 0, 30, 10, 14, 0, 54]),
    (1, [30, 34, 54, 0, 10, 0, 4, 50, 14]),
    (2, [4, 94, 34, 34, 10, 4, 10, 10, 40]),
    (3, [64, 30, 0, 10, 54, 44, 10, 4, 0]),
  )
  order = order_for(tangled_plan(seed, 9))
  expect order.kits.map(kit => order.count_of(kit)) == counts
  expect order.groups.map(group => group.allowance.is_cheapest) == [true, false]
}
