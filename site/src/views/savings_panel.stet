// Suggests changes to the kits that would save money.
import icons { Icon }
import worker
import ../kit_trial
import ../rules/kit_edits
import ../rules/savings { Findings, Saving, savings_in }
import ../workspace
import ./marks { KitMark, NameText }
import ./words { jd, signed }

const max_shown = 3

type Progress = searching(kits_done: Int) | found(Findings) | failed

pub view SavingsPanel() {
  var is_wanted = false
  var progress = Progress.searching(0)

  // This can take a while, so it's done in a worker, and begins again whenever the plan changes.
  task search {
    run while @is_wanted
    restart on workspace.current

    searched = copy workspace.current
    var all = Findings {}
    for at, kit in searched.kits {
      @progress = :searching(at)
      in_kit = await worker.run(() => savings_in(searched, kit)) else {
        @progress = :failed
        return
      }

      all.savings.append(in_kit.savings)
      if in_kit.has_limit_ruled_out { all.has_limit_ruled_out = true }
    }

    all.savings.sort_by(saving => -saving.saved)
    all.savings.truncate(max_shown)
    @progress = :found(all)
  }

  <section
    class="panel savings"
    class.has-limit={workspace.current.parcel_limit is not none}
    aria-label="Savings"
    tabindex="-1"
  >
    if not @is_wanted {
      <p class="muted">
        "Try one more and one less of everything in every kit, and see what would leave less to pay, with nobody short."
      </p>
      <button class="primary" on.click={@is_wanted = true}>
        <Icon name={icons.sparkles}/>"Look for savings"
      </button>
    } else {
      match @progress {
        :searching(kits_done) => <label>
          "Trying each change…"
          <progress max={workspace.current.kits.size} value={kits_done}></progress>
        </label>
        :found(best) => <Found best={best}/>
        :failed => <p class="danger">
          "The search couldn't be started. Reload the page to try again."
        </p>
      }
    }
  </section>
}

view Found(best: Findings) {
  // This comes first, since the suggestions may have to be scrolled through.
  if best.has_limit_ruled_out {
    <p class="warning ruled-out">
      "The limit on parcels ruled out a saving. You can change it on the Order screen."
    </p>
  }
  if not best.savings.is_empty() {
    <ul>
      for at, saving in best.savings key at { <Suggestion saving={saving}/> }
    </ul>
  } else if best.has_limit_ruled_out {
    <p class="muted">"There's nothing else to suggest."</p>
  } else {
    <p class="muted">
      "No change of a single piece lowers what's to pay without leaving someone short."
    </p>
  }
}

view Suggestion(saving: Saving) {
  live direction = if saving.quantity > saving.kit.holds(saving.item) { "more" } else { "less" }
  live words = "One {saving.item.name} {@direction} in {saving.kit.name}"

  <li>
    <KitMark kit={saving.kit}/>
    <div>
      <b>
        "One " <NameText of={saving.item.name}/> " {@direction} in "
        <NameText of={saving.kit.name}/>
      </b>
      <small>
        <span class="success">"Saves {jd(saving.saved)}"</span>
        ", surplus {signed(saving.more_spare)}"
      </small>
    </div>
    <button class="small" aria-label="Try: {@words}" on.click={apply(saving)}>"Try"</button>
  </li>
}

fn apply(saving: Saving) {
  kit_trial.change(:by_button, draft => {
    kit_edits.set_quantity(edit draft, saving.kit.id, saving.item.id, saving.quantity)
  })
}
