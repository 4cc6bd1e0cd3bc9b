// The plan that's open, and the order that follows from it. The plan is saved in the browser, and
// every change to it goes through this file, so that it can be undone.
import storage
import extra/undo
import widgets/toasts
import ./rules/example { example_plan }
import ./rules/funding as verdicts
import ./rules/order { order_for }
import ./rules/plan { Plan }
import ./rules/purchase { bill_for }
import ./rules/refusal { Refusal }

var history = undo.History<Plan>.new(max_steps: 200)

// The name of what the latest change removed. Any other change has to clear this, or the offer to
// bring it back would undo that change instead.
var just_removed: Text? = none

live saved = storage.slot("winter-kits", example_plan(), on.outside_change: forget_history())

// Undoing past another tab's change would erase it.
fn forget_history() {
  @history.clear()
  @just_removed = none
}

pub live current = @saved.value
pub live is_unreadable = @saved.is_unreadable
pub live can_undo = @history.can_undo()
pub live can_redo = @history.can_redo()

pub live whole_order = order_for(@current)
pub live bill = bill_for(@whole_order, @current.reserve)
pub live figures = @bill.totals
pub live funding = verdicts.funding(@bill, @current.budget)

// Makes a change as one step, or else tells the planner why it can't be made, and returns false.
pub fn change(make_change: pure fn(edit Plan) fails Refusal) -> ignorable Bool {
  before = @saved.change(draft => {
    unchanged = copy draft
    make_change(edit draft)
    unchanged
  }) catch refused {
    toasts.show(refused.message(), kind: :error)
    return false
  }

  @just_removed = none
  if before != @current { @history.record(before) }
  true
}

// Call this just after a change that removed something.
pub fn offer_to_bring_back(name: Str) { @just_removed = name }

task bring_back {
  restart on @just_removed

  name = @just_removed else return
  is_wanted = await toasts.show_with_button("Removed {name}.", "Bring it back")
  @just_removed = none
  if is_wanted { undo_change() }
}

pub fn undo_change() {
  @just_removed = none
  var restored = copy @current
  if @history.undo(edit restored) { @saved.set(restored) }
}

pub fn redo_change() {
  var restored = copy @current
  if @history.redo(edit restored) { @saved.set(restored) }
}
