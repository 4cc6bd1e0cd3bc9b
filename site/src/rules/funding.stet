// The budget's verdict.
import ./money { Budget, Sum, as_sum }
import ./purchase { Bill }

// While any need is missing, the budget has to pay for those goods too. `left` and `own_gap` set it
// against what's to pay alone.
pub type Funding =
  | no_budget
  | enough(left: Sum)
  | short(gap: Sum)
  | short_with_missing(gap: Sum, own_gap: Sum?)

pub fn funding(bill: Bill, budget: Budget?) -> Funding {
  spec whole = bill.to_pay.units() + bill.for_missing.units()
  claim (result is :no_budget) == (budget is none)
  claim if budget is some(amount) {
    match result {
      :no_budget => false
      :enough(left) => amount.units >= whole and amount.units == bill.to_pay.units() + left.units()
      :short(gap) => bill.totals.missing == 0 and gap > 0 and amount.units + gap.units() == whole
      :short_with_missing(gap, _) =>
        bill.totals.missing != 0 and gap > 0 and amount.units + gap.units() == whole
    }
  }

  amount = as_sum(budget else return :no_budget)
  gap = bill.to_pay + bill.for_missing - amount
  if gap <= 0 { return :enough(amount - bill.to_pay) }
  if bill.totals.missing == 0 { return :short(gap) }
  :short_with_missing(gap, if bill.to_pay > amount { bill.to_pay - amount } else { none })
}

// How far the budget is from what's to pay.
pub fn Funding.own_gap(self) -> Sum? {
  match self {
    :no_budget | :enough(_) => none
    :short(gap) => gap
    :short_with_missing(_, own_gap) => own_gap
  }
}
