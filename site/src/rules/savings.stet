// Finds changes of a single piece that leave less to pay, and leave nobody shorter.
import ./goods { Item, Kit, Quantity }
import ./money { Sum }
import ./order { order_for }
import ./plan { Plan }
import ./purchase { bill_for }
import ./totals { item_lines }

// Giving `kit` this `quantity` of `item` would take `saved` off what's to pay, and add `more_spare`
// surplus items.
pub data Saving { kit: Kit, item: Item, quantity: Quantity, saved: Sum, more_spare: Int }

// Tries one more and one less of each item in a kit, choosing everyone's kits afresh each time.
pub fn savings_in(current: Plan, kit: Kit) -> List<Saving> {
  before = outcome_of(current)
  var found = List<Saving>()
  for item in current.items {
    for step in [-1, 1] {
      quantity = Quantity.of(kit.holds(item) + step) else continue
      after = outcome_of(with_quantity(current, kit, item, quantity))
      if not after.improves_on(before) { continue }
      found.push(Saving {
        kit,
        item,
        quantity,
        saved: before.to_pay - after.to_pay,
        more_spare: after.spare - before.spare,
      })
    }
  }

  found
}

fn with_quantity(current: Plan, kit: Kit, item: Item, quantity: Quantity) -> Plan {
  var changed = current
  for edit other in changed.kits {
    if other.id == kit.id { other.put(item.id, quantity) }
  }

  changed
}

// `missing` has a number for each item.
type Outcome { to_pay: Sum, spare: Int, missing: List<Int> }

fn outcome_of(current: Plan) -> Outcome {
  whole = order_for(current)
  bill = bill_for(whole, current.reserve)
  Outcome {
    to_pay: bill.to_pay,
    spare: bill.totals.spare,
    missing: item_lines(whole).map(line => line.missing),
  }
}

fn Outcome.improves_on(self, before: Outcome) -> Bool {
  for at, missing in @missing {
    if missing > before.missing[at] { return false }
  }

  @to_pay < before.to_pay
}
