// The tabs, and the order's main figures, which stay in view whatever is being edited.
import widgets/tabs
import ../screens { Screen }
import ../workspace
import ./budget { gaps }
import ./words { households, jd }

pub view ScreenBar() {
  live uncovered = workspace.figures.uncovered()

  <nav class="screen-bar screen-only">
    <tabs.Tabs
      id="screens"
      aria-label="Screens"
      items={Screen.all}
      selected={screens.shown}
      on.select={screens.show(value)}
    >
      view label(screen) { "{screen.label}" }
    </tabs.Tabs>
    <p class="ticker" role="status">
      <span><span class="muted wide-only">"To pay "</span><b>{jd(workspace.bill.to_pay)}</b></span>
      if workspace.funding is :enough(_) { <span class="status success">"Within budget"</span> }
      for at, gap in gaps(workspace.funding) key at { <span class="status danger">{gap}</span> }
      if @uncovered > 0 {
        <span class="status danger">"{households(@uncovered)} not covered"</span>
      } else if workspace.current.items.is_empty() {
        <span class="status warning">"No needs listed"</span>
      } else if workspace.figures.households > 0 {
        <span class="status success">"All covered"</span>
      }
      if workspace.figures.over_limit > 0 {
        <span class="status warning">
          "{households(workspace.figures.over_limit)} over the parcel limit"
        </span>
      }
    </p>
  </nav>
}
