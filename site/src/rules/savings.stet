// Finds changes of a single piece that leave less to pay, and leave nobody shorter, or further over
// the limit on parcels.
import ./goods { Item, Kit, Quantity }
import ./money { Sum }
import ./order { order_for }
import ./plan { Plan }
import ./purchase { bill_for }
import ./purchase_sums { amount_due }

// Giving `kit` this `quantity` of `item` would take `saved` off what's to pay, and add `more_spare`
// surplus items.
pub data Saving { kit: Kit, item: Item, quantity: Quantity, saved: Sum, more_spare: Int }

// `has_limit_ruled_out` is true if some other change would be a saving, but for the limit.
pub data Findings { savings: List<Saving> = [], has_limit_ruled_out: Bool = false }

// Tries one more and one less of each item in a kit, choosing everyone's kits afresh each time.
pub fn savings_in(current: Plan, kit: Kit) -> Findings {
  // A suggestion lowers what's to pay, by just what it says.
  claim every saving in result.savings { is_as_stated(saving, current) }

  before = outcome_of(current)
  var found = Findings {}
  for item in current.items {
    invariant every earlier in found.savings { is_as_stated(earlier, current) }

    for step in [-1, 1] {
      quantity = Quantity.of(kit.holds(item) + step) else continue
      after = outcome_of(with_quantity(current, kit, item, quantity))
      if not after.saves_on(before) { continue }
      if after.is_further_over(before) {
        found.has_limit_ruled_out = true
        continue
      }

      found.savings.push(Saving {
        kit,
        item,
        quantity,
        saved: before.to_pay - after.to_pay,
        more_spare: after.spare - before.spare,
      })
    }
  }

  found
}

spec fn is_as_stated(saving: Saving, current: Plan) -> Bool {
  saving.saved > 0
    and if with_quantity(current, saving.kit, saving.item, saving.quantity) returns changed
        and outcome_of(changed) returns after
        and outcome_of(current) returns before {
          saving.saved.units() == before.to_pay.units() - after.to_pay.units()
        }
}

fn with_quantity(current: Plan, kit: Kit, item: Item, quantity: Quantity) -> Plan {
  var changed = current
  for edit other in changed.kits {
    if other.id == kit.id { other.put(item.id, quantity) }
  }

  changed
}

// `missing` has a number for each item, and `over_limit` for each type of household.
type Outcome { to_pay: Sum, spare: Int, missing: List<Int>, over_limit: List<Int> }

fn outcome_of(current: Plan) -> Outcome {
  claim result.to_pay.units() == amount_due(order_for(current), current.reserve)

  whole = order_for(current)
  bill = bill_for(whole, current.reserve)
  Outcome {
    to_pay: bill.to_pay,
    spare: bill.totals.spare,
    missing: bill.to_buy.map(line => line.households.missing),
    over_limit: whole.groups.map(group => group.allowance.over_limit),
  }
}

fn Outcome.saves_on(self, before: Outcome) -> Bool {
  claim if result { @to_pay < before.to_pay }

  for at, missing in @missing {
    if missing > before.missing[at] { return false }
  }

  @to_pay < before.to_pay
}

fn Outcome.is_further_over(self, before: Outcome) -> Bool {
  for at, parcels in @over_limit {
    if parcels > before.over_limit[at] { return true }
  }

  false
}
