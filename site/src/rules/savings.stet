// Finds changes of a single piece that make the order cheaper, and leave nobody shorter.
import ./goods { Item, Kit, Quantity }
import ./money { Sum }
import ./order { order_for }
import ./plan { Plan }
import ./totals { item_lines, totals_of }

// Giving `kit` this `quantity` of `item` would save `saved`, and add `more_spare` surplus items.
pub data Saving { kit: Kit, item: Item, quantity: Quantity, saved: Sum, more_spare: Int }

// Tries one more and one less of each item in a kit, choosing everyone's kits afresh each time.
pub fn savings_in(current: Plan, kit: Kit) -> List<Saving> {
  before = outcome_of(current)
  var found = List<Saving>()
  for item in current.items {
    for step in [-1, 1] {
      quantity = Quantity.of(kit.holds(item) + step) else continue
      after = outcome_of(with_quantity(current, kit, item, quantity))
      if not after.improves_on(before) { continue }
      found.push(Saving {
        kit,
        item,
        quantity,
        saved: before.cost - after.cost,
        more_spare: after.spare - before.spare,
      })
    }
  }

  found
}

fn with_quantity(current: Plan, kit: Kit, item: Item, quantity: Quantity) -> Plan {
  var changed = current
  for edit other in changed.kits {
    if other.id == kit.id { other.put(item.id, quantity) }
  }

  changed
}

// `missing` has a number for each item.
type Outcome { cost: Sum, spare: Int, missing: List<Int> }

fn outcome_of(current: Plan) -> Outcome {
  whole = order_for(current)
  figures = totals_of(whole)
  Outcome {
    cost: figures.cost,
    spare: figures.spare,
    missing: item_lines(whole).map(line => line.missing),
  }
}

fn Outcome.improves_on(self, before: Outcome) -> Bool {
  for at, missing in @missing {
    if missing > before.missing[at] { return false }
  }

  @cost < before.cost
}
