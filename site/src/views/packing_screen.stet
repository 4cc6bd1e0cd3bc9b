import icons { Icon }
import ../workspace
import ./packing_list { PackingList, ReserveList }

// Many lists take seconds to draw, so with more than this, the screen opens at the first alone.
const max_lists_at_first = 12

pub view PackingScreen() {
  live sites = workspace.current.sites_with_households()
  var chosen_id: Int? = if @sites.size > max_lists_at_first { @sites[0].id } else { none }

  // If the chosen site has gone, all the others are shown.
  live chosen = @sites.first_where(site => site.id == @chosen_id)?.id
  live shown = @sites.filter(site => @chosen is none or site.id == @chosen)
  live shows_reserve = @chosen is none and workspace.bill.reserve_parcels > 0
  live list_count = @shown.size + if @shows_reserve { 1 } else { 0 }

  <header class="screen-head screen-only">
    <hgroup>
      <h1>"Packing lists"</h1>
      <p>
        "What to load for each site, and what to hand to each household. Every site starts a new sheet."
      </p>
    </hgroup>
    <select aria-label="Site" value={@chosen} on.change={@chosen_id = value}>
      <option value="">"All sites"</option>
      for site in @sites { <option value={site.id}>{site.name}</option> }
    </select>
    <button class="primary" disabled={@shown.is_empty()} on.click={Window.print()}>
      <Icon name={icons.printer}/>"Print {@list_count.with_noun("list", "lists")}"
    </button>
  </header>
  for site in @shown {
    <PackingList site={site} part={workspace.whole_order.at(site)}/>
  }
  if @shows_reserve {
    <ReserveList
      bill={workspace.bill}
      items={workspace.current.items}
      reserve={workspace.current.reserve}
    />
  }
  if @shown.is_empty() {
    <p class="panel empty">"A site gets its list once it has some households."</p>
  }
}
