// Changes to the kits, and the order as it would be without them. Both orders use today's
// households, needs, prices, stock, reserve and limit on parcels, so the difference between them
// comes from the kits alone.
import ./rules/order { order_for }
import ./rules/plan { Plan }
import ./rules/purchase { Bill, bill_for }
import ./rules/refusal { Refusal }
import ./workspace { Cause }

data Step { before: Bill, after: Plan }

var last_step: Step? = none

pub live earlier_kits = workspace.current.kits_before()

live earlier_plan = Plan { ..workspace.current, kits: @earlier_kits }
pub live earlier_order = order_for(@earlier_plan)
pub live earlier_bill = bill_for(@earlier_order, @earlier_plan.reserve)

// The bill before the latest change to a kit, unless anything else has changed since.
pub live before_last_step: Bill? = if @last_step is some(step) and step.after == workspace.current {
  step.before
} else {
  none
}

// Whether any of the orders that are compared may not be the cheapest for its kits. While the kits
// are unchanged there's only one, and the earlier order needn't be worked out.
pub live is_cut_short = workspace.figures.cut_short > 0
  or (workspace.current.earlier_kits is not none
    and (@earlier_bill.totals.cut_short > 0 or (@before_last_step?.totals.cut_short else 0) > 0))

// As `workspace.change`, but the first change also remembers the kits as they were.
pub fn change(cause: Cause, make_change: pure fn(edit Plan) fails Refusal) -> ignorable Bool {
  before = copy workspace.bill
  is_made = workspace.change(cause, draft => {
    earlier = draft.kits_before()
    make_change(edit draft)
    draft.earlier_kits = if earlier == draft.kits { none } else { earlier }
  })

  if is_made { @last_step = Step { before, after: workspace.current } }
  is_made
}

pub fn keep() {
  workspace.change(:by_button, draft => draft.earlier_kits = none)
}

pub fn put_back() {
  change(:by_button, draft => draft.kits = draft.kits_before())
}
