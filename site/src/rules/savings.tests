import ./example { example_plan }
import ./samples { bedding, child_pack, home_kit, small_plan }

fn described(kit: Kit) -> List<Text> {
  savings_in(small_plan(), kit).map(found => "{found.item.name} {found.quantity}: {found.saved}")
}

test "the bedding has three savings" {
  expect described(bedding) == ["Blanket 1: 270.00", "Blanket 3: 330.00", "Coat 1: 30.00"]
}

test "taking out the only heater or the only coat isn't a saving" {
  expect described(home_kit) == ["Blanket 1: 263.00", "Blanket 3: 220.00"]
  expect described(child_pack) == ["Blanket 1: 360.00"]
}

test "taking the best saving each time brings the example within its budget" {
  set_time_limit(120s)
  var current = example_plan()
  while totals_of(order_for(current)).cost > (current.budget else 0) {
    all = current.kits.flat_map(kit => savings_in(current, kit))
    best = all.min_by(found => -found.saved) else panic("the savings ran out")
    current = with_quantity(current, best.kit, best.item, best.quantity)
    expect totals_of(order_for(current)).uncovered() == 0
  }
}
