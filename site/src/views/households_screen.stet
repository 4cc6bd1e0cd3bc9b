import icons { Icon }
import uploads
import widgets/tabs
import ../files
import ../rules/names { has_digit }
import ../rules/plan { Site }
import ../rules/site_edits
import ../workspace
import ./household_grid { HouseholdGrid }
import ./marks { NameText }
import ./words { counted, households }

pub view HouseholdsScreen() {
  var chosen_id: Int? = none

  live sites = workspace.current.sites
  live chosen: Site? = @sites.first_where(site => site.id == @chosen_id) else @sites.first()

  fn add_site() {
    if not workspace.change(:by_button, draft => site_edits.add(edit draft)) { return }
    @chosen_id = workspace.current.sites.last()?.id
    Window.focus("site-name")
  }

  <header class="screen-head">
    <hgroup>
      <h1>"Households"</h1>
      <p>"Count the households of each makeup at each site. The page never asks who they are."</p>
    </hgroup>
    <uploads.FileButton
      accept=".csv,.tsv,.txt"
      multiple={false}
      on.files={for file in value { files.import_households(file) }}
    >
      <Icon name={icons.upload}/>"Import CSV"
    </uploads.FileButton>
    <button on.click={files.download_households()}>
      <Icon name={icons.download}/>"Download CSV"
    </button>
    <button class="primary" on.click={add_site()}><Icon name={icons.plus}/>"Add a site"</button>
  </header>
  if @chosen is some(site) {
    <div class="sites">
      <tabs.Tabs
        id="sites"
        aria-label="Sites"
        is_vertical={true}
        items={@sites.map(other => other.id)}
        selected={site.id}
        on.select={@chosen_id = value}
      >
        view label(id) {
          listed = @sites.first_where(other => other.id == id) else return

          // A long name is cut short at its own end, which for Arabic is on the left.
          <bdi><NameText of={listed.name}/></bdi>
          <small>{listed.total().with_commas()}</small>
        }
      </tabs.Tabs>
      <tabs.Panel id="sites" class="panel stack">
        <SiteEditor site={site} key={site.id}/>
      </tabs.Panel>
    </div>
  } else {
    <p class="panel empty">
      "There are no sites yet. Add one for each place where kits are handed out."
    </p>
  }
  <p class="muted">
    "A CSV file needs the columns " <b>"site"</b> ", " <b>"adults"</b> " and " <b>"children"</b>
    ". A " <b>"households"</b>
    " column says how many each row stands for. Without it, each row is one household, but you're asked first if the file has other columns. Other columns aren't kept."
  </p>
}

view SiteEditor(site: Site) {
  live people = site.households.keys().sum(makeup => makeup.people() * site.count(makeup))

  <header class="row">
    <input
      id="site-name"
      class="name"
      class.quiet={not has_digit(site.name)}
      aria-label="Name of the site"
      dir="auto"
      value="{site.name}"
      on.change={workspace.change(:by_typing, draft => {
        site_edits.rename(edit draft, site.id, value)
      })}
    />
    <span class="muted end">
      "{households(site.total())}, {counted(@people, "person", "people")}"
    </span>
    <button
      class="ghost icon"
      aria-label="Remove {site.name}"
      title="Remove this site"
      on.click={workspace.change(:by_button, draft => site_edits.remove(edit draft, site.id))}
    >
      <Icon name={icons.trash_2}/>
    </button>
  </header>
  <HouseholdGrid site={site}/>
}
