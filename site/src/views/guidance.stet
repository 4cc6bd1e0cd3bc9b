// What to do next, for someone who's new to the page.
import icons { Icon }
import ../files
import ../rules/example { example_plan }
import ../screens { Screen }
import ../workspace

pub view Guidance() {
  live has_households = workspace.figures.households > 0
  live has_needs = not workspace.current.items.is_empty()
  live has_kits = not workspace.current.kits.is_empty()

  if not (@has_households and @has_needs and @has_kits) {
    <ol class="steps screen-only">
      <Step to={:households} is_done={@has_households} title="Count the households">
        "By adults and children, for each site."
      </Step>
      <Step to={:needs} is_done={@has_needs} title="List the needs">
        "Per person, per child or per home."
      </Step>
      <Step to={:kits} is_done={@has_kits} title="Fill the kits">
        "A few standard kits, and packs to top them up."
      </Step>
    </ol>
  } else if workspace.current.title == example_plan().title {
    <p class="muted example-note">
      "This is an example, and its figures are made up. Change anything, or "
      <button class="link" on.click={files.ask_to_start_empty()}>"start your own plan"</button>
      ". It's kept in this browser, and sent nowhere."
    </p>
  }
}

view Step(to: Screen, is_done: Bool, title: Str, children: view()) {
  <li>
    <button
      class="plain panel"
      class.is-done={is_done}
      aria-label={if is_done { "{title} (done)" } else { title }}
      on.click={screens.show(to)}
    >
      <Icon name={if is_done { icons.circle_check } else { icons.circle_arrow_right }}/>
      <b>{title}</b>
      <small>children()</small>
    </button>
  </li>
}
