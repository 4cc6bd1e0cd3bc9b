// The plan that's open, and the order that follows from it. The plan is saved in the browser, and
// every change to it goes through this file, so that it can be undone.
import storage
import widgets/toasts
import ./bring_back
import ./history { Place }
import ./rules/example { example_plan }
import ./rules/funding as verdicts
import ./rules/order { order_for }
import ./rules/plan { Plan }
import ./rules/purchase { bill_for }
import ./rules/refusal { Refusal }

live saved = storage.slot("winter-kits", example_plan(), on.outside_change: forget_changes())

pub live current = @saved.value
pub live is_unreadable = @saved.is_unreadable

pub live whole_order = order_for(@current)
pub live bill = bill_for(@whole_order, @current.reserve)
pub live figures = @bill.totals
pub live funding = verdicts.funding(@bill, @current.budget)

// How the planner made a change, which decides what becomes of the offer to bring something back.
pub type Cause = by_button | by_typing | by_consent

// Makes a change as one step, or else tells the planner why it can't be made, and returns false.
pub fn change(cause: Cause, make_change: pure fn(edit Plan) fails Refusal) -> ignorable Bool {
  before = save(make_change) else return false
  start = history.place
  history.record(before, @current)
  match cause {
    :by_button => bring_back.offer_what_went(before, start)

    // The way to `Bring it back` is out of the field, so typing can't end the offer.
    :by_typing => bring_back.keep_typed(make_change)

    // The planner was asked first, so nothing is offered back.
    :by_consent => bring_back.withdraw()
  }

  true
}

// Returns the plan as it was, or none if the change is refused.
fn save(make_change: pure fn(edit Plan) fails Refusal) -> Plan? {
  @saved.change(draft => {
    before = copy draft
    make_change(edit draft)
    before
  }) catch refused {
    refuse(refused)
    return none
  }
}

pub fn refuse(refused: Refusal) { toasts.show(refused.message(), kind: :error) }

pub fn undo_change() {
  bring_back.withdraw()
  var restored = copy @current
  if history.step_back(edit restored) { @saved.set(restored) }
}

pub fn redo_change() {
  bring_back.withdraw()
  var restored = copy @current
  if history.step_forward(edit restored) { @saved.set(restored) }
}

// It's then as if the planner had gone straight from `start` to this plan.
pub fn replace_changes_since(start: Place, wanted: Plan) {
  history.replace_since(start, @current, wanted)
  @saved.set(wanted)
}

// Undoing past another tab's change would erase it.
fn forget_changes() {
  history.clear()
  bring_back.withdraw()
}
