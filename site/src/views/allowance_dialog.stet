// One type of household's parcels, unpacked and set against its needs.
import icons { Icon }
import widgets/dialog
import ../rules/allowance { Allowance }
import ../rules/goods { Item }
import ../rules/order { Group }
import ../rules/plan { ParcelLimit }
import ./marks { Coverage, NameText, ParcelList, People }
import ./words { cut_short_warning, households, jd, parcels }

// With more pieces than this, the dots are too many to take in.
const max_dots = 60

pub view AllowanceDialog(group: Group, items: [Item], limit: ParcelLimit?, on.close) {
  live given = group.allowance

  <dialog.Dialog class="unpacked stack" aria-label={@given.makeup.label()} on.close={on.close()}>
    <header class="row">
      <h2><People makeup={@given.makeup}/>{@given.makeup.label()}</h2>
      <Coverage is_covered={@given.covers(items)}/>
      <button class="ghost icon end" aria-label="Close" on.click={on.close()}>
        <Icon name={icons.x}/>
      </button>
    </header>
    <p><ParcelList of={@given}/></p>
    <ul class="needs">
      for item in items if item.need(@given.makeup) + @given.given(item) > 0 {
        <Need item={item} of={@given}/>
      }
    </ul>
    <ul class="legend">
      <li><span class="dot met"></span>" Needed and given"</li>
      <li><span class="dot spare"></span>" Surplus"</li>
      <li><span class="dot missing"></span>" Missing"</li>
    </ul>
    <p class="verdict">
      cost = @given.cost(items)
      "{jd(cost)} each, and {jd(cost * group.households)} for {households(group.households)}. "
      {verdict(@given, limit)}
    </p>
  </dialog.Dialog>
}

fn verdict(given: Allowance, limit: ParcelLimit?) -> Text {
  if not given.is_cheapest {
    return cut_short_warning(if given.over_limit > 0 { :cheaper_or_fewer } else { :cheaper })
  }

  most = limit else return "No mix of these kits meets the same needs for less."
  if given.over_limit > 0 {
    return "No mix meets the same needs with fewer parcels, or with as few for less."
  }

  "No mix within the limit of {parcels(most)} meets the same needs for less."
}

view Need(item: Item, of: Allowance) {
  live needed = item.need(of.makeup)
  live spare = of.spare(item)
  live missing = of.missing(item)

  <li>
    <b><NameText of={item.name}/></b>
    <span class="dots" aria-hidden="true">
      if @needed + @spare <= max_dots {
        for _ in 0..@needed - @missing { <span class="dot met"></span> }
        for _ in 0..@spare { <span class="dot spare"></span> }
        for _ in 0..@missing { <span class="dot missing"></span> }
      }
    </span>
    <span class.warning={@spare > 0} class.danger={@missing > 0}>
      "needs {@needed}, gets {of.given(item)}"
    </span>
  </li>
}
