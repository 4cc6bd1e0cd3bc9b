// The plan that's open, and the order that follows from it. The plan is saved in the browser, and
// every change to it goes through this file, so that it can be undone.
import storage
import extra/undo
import widgets/toasts
import ./rules/comparison { removed }
import ./rules/example { example_plan }
import ./rules/funding as verdicts
import ./rules/order { order_for }
import ./rules/plan { Plan }
import ./rules/purchase { bill_for }
import ./rules/refusal { Refusal }
import ./screens

var history = undo.History<Plan>.new(max_steps: 200)

// What `Bring it back` would give. `unremoved` is the plan without the latest removal, which is
// `steps` back in the history. It has all that's been typed since, except what's in `refusals`.
data Offer { unremoved: Plan, steps: Int, refusals: List<Refusal> = [] }

fn Offer.follow(edit self, make_change: pure fn(edit Plan) fails Refusal) {
  var changed = copy @unremoved
  make_change(edit changed) catch refused {
    @refusals.push(refused)
    return
  }

  @unremoved = changed
}

var offer: Offer? = none

live saved = storage.slot("winter-kits", example_plan(), on.outside_change: forget_history())

// Undoing past another tab's change would erase it.
fn forget_history() {
  @history.clear()
  withdraw_offer()
}

pub live current = @saved.value
pub live is_unreadable = @saved.is_unreadable
pub live can_undo = @history.can_undo()
pub live can_redo = @history.can_redo()

pub live whole_order = order_for(@current)
pub live bill = bill_for(@whole_order, @current.reserve)
pub live figures = @bill.totals
pub live funding = verdicts.funding(@bill, @current.budget)

// Makes a change as one step, or else tells the planner why it can't be made, and returns false.
// Whatever it removes is offered back, and any earlier offer ends.
pub fn change(make_change: pure fn(edit Plan) fails Refusal) -> ignorable Bool {
  before = save(make_change) else return false
  offer_back(Offer { unremoved: before, steps: 1 })
  true
}

// As `change`, for what was typed in a field. The way to `Bring it back` is out of the field, so
// this can't end the offer. The text is entered in the plan that's on offer too.
pub fn enter(make_change: pure fn(edit Plan) fails Refusal) -> ignorable Bool {
  before = save(make_change) else return false
  var made = @offer else return true
  if before != @current { made.steps += 1 }
  made.follow(make_change)
  @offer = made
  true
}

// This offers nothing back, so it's only for what the planner has been asked about.
pub fn replace_as_agreed(make_change: pure fn(edit Plan) fails Refusal) {
  if save(make_change) is not none { withdraw_offer() }
}

// Returns the plan as it was, or none if the change is refused.
fn save(make_change: pure fn(edit Plan) fails Refusal) -> Plan? {
  before = @saved.change(draft => {
    unchanged = copy draft
    make_change(edit draft)
    unchanged
  }) catch refused {
    refuse(refused)
    return none
  }

  if before != @current { @history.record(before) }
  before
}

fn refuse(refused: Refusal) { toasts.show(refused.message(), kind: :error) }

// Withdraws any earlier offer, and makes this one if something has gone.
action offer_back(first: Offer) {
  restart if running

  @offer = first
  while @offer is some(made) and removed(made.unremoved, @current) is some(names) {
    if not await toasts.show_with_button("Removed {names}.", "Bring it back") { break }

    // Some browsers leave the focus in a field, which may go or change as the plan does.
    screens.leave_field()
    await next_draw()
    bring_back()
  }

  @offer = none
}

// The removal leaves the history. Undoing `Put them back` can itself remove a kit, so the plan as
// it was becomes the next offer.
fn bring_back() {
  taken = replace(edit @offer, Offer { unremoved: @current, steps: 0 }) else return
  var earlier = copy @current
  for _ in 0..taken.steps { @history.undo(edit earlier) }
  if earlier != taken.unremoved { @history.record(earlier) }
  @saved.set(taken.unremoved)
  for refused in taken.refusals { refuse(refused) }
}

fn withdraw_offer() {
  offer_back.stop()
  @offer = none
}

pub fn undo_change() {
  withdraw_offer()
  var restored = copy @current
  if @history.undo(edit restored) { @saved.set(restored) }
}

pub fn redo_change() {
  withdraw_offer()
  var restored = copy @current
  if @history.redo(edit restored) { @saved.set(restored) }
}
