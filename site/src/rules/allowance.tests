import ./samples {
  bedding, blanket, child_pack, coat, family, heater, home_kit, items, kits, single,
}

test "a family gets a standard kit and enough top-ups" {
  allowance = allowance_for(items, kits, family)
  expect kits.map(kit => allowance.count_of(kit)) == [1, 2, 3]
  expect allowance.cost(items) == 129.5
  expect items.map(item => allowance.given(item)) == [6, 3, 1]
  expect items.map(item => allowance.spare(item)) == [1, 0, 0]
  expect allowance.covers(items) and allowance.is_cheapest
}

test "an item that's in no kit leaves uncovered only those who need it" {
  allowance = allowance_for(items, [home_kit, bedding], family)
  expect items.map(item => allowance.missing(item)) == [0, 3, 0]
  expect not allowance.covers(items)
  expect allowance_for(items, [home_kit, bedding], single).covers(items)
}

test "spare blankets don't make up for a missing heater" {
  allowance = allowance_for(items, [bedding], single)
  expect allowance.spare(blanket) == 1 and allowance.missing(heater) == 1
  expect not allowance.covers(items)
}

test "with no kits, nothing is given" {
  allowance = allowance_for(items, [], family)
  expect allowance.parcels.is_empty() and allowance.missing(coat) == 3
}

test "a proposal that fell short would be made up" {
  var allowance = Allowance { makeup: family, parcels: [], is_cheapest: true }
  allowance.make_up_for(blanket, [child_pack, bedding])
  expect allowance.parcels == [Parcels { kit: bedding, count: 3 }]
  expect not allowance.is_cheapest
}
