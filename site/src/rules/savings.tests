import ./example { example_plan }
import ./goods { Bale }
import ./kit_edits
import ./money { as_sum }
import ./plan { ParcelLimit, Reserve }
import ./samples {
  Few, bedding, bill_of, child_pack, home_kit, items, kits, limited_example, small_plan,
  small_plan_with, with_supply,
}
import ./totals { totals_of }

fn described(kit: Kit) -> List<Text> {
  savings_in(small_plan(), kit).savings
    .map(found => "{found.item.name} {found.quantity}: {found.saved.text()}")
}

test "the bedding has three savings" {
  expect described(bedding) == ["Blanket 1: 270.000", "Blanket 3: 330.000", "Coat 1: 30.000"]
}

test "taking out the only heater or the only coat isn't a saving" {
  expect described(home_kit) == ["Blanket 1: 263.000", "Blanket 3: 220.000"]
  expect described(child_pack) == ["Blanket 1: 360.000"]
}

test "taking the best saving each time brings the example within its budget" {
  set_time_limit(120s)
  var current = example_plan()
  while totals_of(order_for(current)).cost > as_sum(current.budget else 0) {
    all = current.kits.flat_map(kit => savings_in(current, kit).savings)
    best = all.min_by(found => -found.saved) else panic("the savings ran out")
    current = with_quantity(current, best.kit, best.item, best.quantity)
    expect totals_of(order_for(current)).uncovered() == 0
  }
}

test "a change that lowers the cost, but not what's to pay, isn't a saving" {
  stocked = with_supply(example_plan(), "Thermal blanket", stock: 20_000)
  suggests_fewer = [example_plan(), stocked].map(current => {
    savings_in(current, current.kits[3]).savings
      .any(found => found.item.id == 1 and found.quantity == 1)
  })

  expect suggests_fewer == [true, false]
}

// With one blanket less, a Large kit is no longer enough for eight people.
test "a change that pays less by taking households over the limit isn't a saving" {
  current = limited_example(1)
  (large, blanket) = (current.kits[2], current.items[0])
  (before, after) = (bill_of(current), bill_of(with_quantity(current, large, blanket, 8)))
  expect after.to_pay < before.to_pay and after.totals.over_limit == before.totals.over_limit + 25
  findings = savings_in(current, large)
  expect not findings.savings.any(found => found.item == blanket and found.quantity == 8)
  expect findings.has_limit_ruled_out
}

test "households that are already over the limit don't stop a saving that leaves them no worse" {
  found = savings_in(Plan { ..small_plan(), parcel_limit: 2 }, bedding).savings
  expect found.map(saving => "{saving.item.name} {saving.quantity}") == ["Blanket 3", "Coat 1"]
}

type SomeStock = Int where 0 <= it <= 300

test "a saving saves what it says, and leaves no household shorter or further over the limit" (
  quantities: [Few; 9],
  supply: (SomeStock, Bale, Reserve)?,
  limit: Few,
) {
  (stock, bale, reserve) = supply else (0, 1, 0)
  stocked = with_supply(small_plan_with(quantities), "Blanket", stock: stock, bale: bale)
  current = Plan { ..stocked, reserve, parcel_limit: ParcelLimit.of(limit) }
  before = order_for(current)
  for saving in current.kits.flat_map(kit => savings_in(current, kit).savings) {
    var tried = copy current
    kit_edits.set_quantity(edit tried, saving.kit.id, saving.item.id, saving.quantity)
    after = order_for(tried)
    expect saving.saved > 0 and bill_of(tried).to_pay == bill_of(current).to_pay - saving.saved
    expect totals_of(after).spare == totals_of(before).spare + saving.more_spare
    for at, group in after.groups {
      was = before.groups[at].allowance
      expect items.all(item => group.allowance.missing(item) <= was.missing(item))
      expect group.allowance.over_limit <= was.over_limit
    }
  }
}
