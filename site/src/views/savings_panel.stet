// Suggests changes to the kits that would save money.
import icons { Icon }
import worker
import ../kit_trial
import ../rules/kit_edits
import ../rules/savings { Saving, savings_in }
import ../workspace
import ./marks { KitMark, NameText }
import ./words { jd, signed }

const max_shown = 3

type Progress = searching(kits_done: Int) | found(List<Saving>) | failed

pub view SavingsPanel() {
  var is_wanted = false
  var progress = Progress.searching(0)

  // This can take a while, so it's done in a worker, and begins again whenever the plan changes.
  task search {
    run while @is_wanted
    restart on workspace.current

    searched = copy workspace.current
    var all = List<Saving>()
    for at, kit in searched.kits {
      @progress = :searching(at)
      in_kit = await worker.run(() => savings_in(searched, kit)) else {
        @progress = :failed
        return
      }

      all.append(in_kit)
    }

    all.sort_by(saving => -saving.saved)
    all.truncate(max_shown)
    @progress = :found(all)
  }

  <section class="panel savings" aria-label="Savings" tabindex="-1">
    if not @is_wanted {
      <p class="muted">
        "Try one more and one less of everything in every kit, and see what would leave less to pay, with nobody short."
      </p>
      <button class="primary" on.click={@is_wanted = true}>
        <Icon name={icons.sparkles}/>"Look for savings"
      </button>
    } else {
      match @progress {
        :searching(kits_done) => <label>
          "Trying each change…"
          <progress max={workspace.current.kits.size} value={kits_done}></progress>
        </label>
        :found(best) if best.is_empty() => <p class="muted">
          "No change of a single piece saves any money."
        </p>
        :found(best) => <ul>
          for at, saving in best key at { <Suggestion saving={saving}/> }
        </ul>
        :failed => <p class="danger">
          "The search couldn't be started. Reload the page to try again."
        </p>
      }
    }
  </section>
}

view Suggestion(saving: Saving) {
  live direction = if saving.quantity > saving.kit.holds(saving.item) { "more" } else { "less" }
  live words = "One {saving.item.name} {@direction} in {saving.kit.name}"

  <li>
    <KitMark kit={saving.kit}/>
    <div>
      <b>
        "One " <NameText of={saving.item.name}/> " {@direction} in "
        <NameText of={saving.kit.name}/>
      </b>
      <small>
        <span class="success">"Saves {jd(saving.saved)}"</span>
        ", surplus {signed(saving.more_spare)}"
      </small>
    </div>
    <button class="small" aria-label="Try: {@words}" on.click={apply(saving)}>"Try"</button>
  </li>
}

fn apply(saving: Saving) {
  kit_trial.change(draft => {
    kit_edits.set_quantity(edit draft, saving.kit.id, saving.item.id, saving.quantity)
  })
}
