// Asks before the planner's work is replaced.
import widgets/dialog
import ../files { Incoming, Question }
import ../rules/household_csv { Counts }
import ../rules/plan { Site }
import ./words { counted, households }

pub view ReplaceDialog(incoming: Incoming) {
  <dialog.AlertDialog
    class="confirm"
    aria-labelledby="replace-title"
    on.close={files.decline_incoming()}
  >
    match incoming {
      :households(sites) => {
        <h2 id="replace-title">"Replace the households?"</h2>
        <Imported sites={sites}/>
      }
      :unclear(question) => {
        <h2 id="replace-title">"Replace the households?"</h2>
        <CountsQuestion question={question}/>
      }
      :whole(whole) => {
        <h2 id="replace-title">"Replace this plan?"</h2>
        <p>
          "“{whole.title}”, with {described(whole.sites)}, will take its place. To keep a copy of this one, save it first."
        </p>
      }
    }
    <div class="confirm-buttons">
      <button on.click={files.decline_incoming()}>"Cancel"</button>
      <button
        class="primary"
        disabled={incoming is :unclear(question) and question.sites() is none}
        on.click={files.accept_incoming()}
      >
        "Replace"
      </button>
    </div>
  </dialog.AlertDialog>
}

view Imported(sites: [Site]) {
  <p>"The file has {described(sites)}. They'll take the place of all the sites in this plan."</p>
}

view CountsQuestion(question: Question) {
  live chosen = question.answer?.counts

  <fieldset>
    <legend>"This file has no “households” column. Which column has the counts?"</legend>
    <div class="choices">
      for column in question.columns {
        <Choice counts={:in_column(column.at)} chosen={@chosen} label={column.label}/>
      }
    </div>
    <Choice counts={:one_to_a_row} chosen={@chosen} label="None. Each row is one household"/>
  </fieldset>
  <div class="outcome" role="status">
    match question.answer?.outcome {
      none => <p>"Choose one, and you'll see how many households that gives."</p>
      some(:gives(sites)) => <Imported sites={sites}/>
      some(:refused(bad)) => <p class="danger">{bad.message()}</p>
    }
  </div>
}

view Choice(counts: Counts, chosen: Counts?, label: Str) {
  <label>
    <input type="radio" name="counts" checked={chosen == counts} on.change={files.answer(counts)}/>
    <bdi>{label}</bdi>
  </label>
}

fn described(sites: [Site]) -> Text {
  if sites.is_empty() { return "no households" }
  "{households(sites.sum(site => site.total()))} at {counted(sites.size, "site", "sites")}"
}
