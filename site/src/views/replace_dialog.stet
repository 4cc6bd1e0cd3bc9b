// Asks before the planner's work is replaced.
import widgets/dialog
import ../files { Incoming }
import ../rules/plan { Site }
import ./words { counted, households }

pub view ReplaceDialog(incoming: Incoming) {
  <dialog.AlertDialog
    class="confirm"
    aria-labelledby="replace-title"
    on.close={files.decline_incoming()}
  >
    match incoming {
      :households(sites) => {
        <h2 id="replace-title">"Replace the households?"</h2>
        <p>
          "The file has {described(sites)}. They'll take the place of all the sites in this plan."
        </p>
      }
      :whole(whole) => {
        <h2 id="replace-title">"Replace this plan?"</h2>
        <p>
          "“{whole.title}”, with {described(whole.sites)}, will take its place. To keep a copy of this one, save it first."
        </p>
      }
    }
    <div class="confirm-buttons">
      <button on.click={files.decline_incoming()}>"Cancel"</button>
      <button class="primary" on.click={files.accept_incoming()}>"Replace"</button>
    </div>
  </dialog.AlertDialog>
}

fn described(sites: [Site]) -> Text {
  if sites.is_empty() { return "no households" }
  "{households(sites.sum(site => site.total()))} at {counted(sites.size, "site", "sites")}"
}
