// The offer to bring back a site, an item or a kit that has just been removed.
import widgets/toasts
import ./history { Place }
import ./rules/comparison { Removed, removed }
import ./rules/plan { Plan }
import ./rules/refusal { Refusal }
import ./screens
import ./workspace

// `plan` is what `Bring it back` would give. It's the plan as it was at `start`, just before the
// removal, with all that's been typed since. `refusals` say what was typed and couldn't be kept.
data Offer { plan: Plan, start: Place, refusals: List<Refusal> = [] }

var offer: Offer? = none

// Ends any earlier offer, and makes a new one if the plan has lost something since `start`.
pub action offer_what_went(before: Plan, start: Place) {
  restart if running

  @offer = Offer { plan: before, start }
  while @offer is some(made) and notice(removed(made.plan, workspace.current)) is some(text) {
    if not await toasts.show_with_button(text, "Bring it back") { break }

    // Some browsers leave the focus in a field, which may go or change as the plan does.
    screens.leave_field()
    await next_draw()
    taken = @offer else return
    replaced = copy workspace.current
    workspace.replace_changes_since(taken.start, taken.plan)
    for refused in taken.refusals { workspace.refuse(refused) }

    // Taking back `Put them back` can itself remove a kit, which is then offered in turn.
    @offer = Offer { plan: replaced, start: history.place }
  }

  @offer = none
}

// Makes a typed change to the plan that's on offer too, so that taking the offer won't lose it.
pub fn keep_typed(make_change: pure fn(edit Plan) fails Refusal) {
  if edit @offer is some(made) {
    var changed = copy made.plan
    make_change(edit changed) catch refused {
      made.refusals.push(refused)
      return
    }

    made.plan = changed
  }
}

pub fn withdraw() {
  offer_what_went.stop()
  @offer = none
}

// This is none if nothing has gone.
fn notice(gone: [Removed]) -> Text? {
  var names = gone.map(thing => match thing {
    :site(name) | :kit(name) => "{name}"
    :item(name) => "{name} from the needs and the kits"
  })

  last = try names.pop()
  if names.is_empty() { "Removed {last}." } else { "Removed {names.join(", ")} and {last}." }
}
