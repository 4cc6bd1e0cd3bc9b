// The limit on the parcels that a household has to carry.
import icons { Icon }
import ../rules/numbers { read_parcel_limit, show_parcel_limit }
import ../workspace
import ./words { cut_short_warning, households, parcels }

pub view ParcelLimitField() {
  <label>
    "Most parcels per household"
    <input
      inputmode="numeric"
      placeholder="No limit"
      value={show_parcel_limit(workspace.current.parcel_limit)}
      on.change={workspace.change(:by_typing, draft => {
        draft.parcel_limit = read_parcel_limit(value)
      })}
    />
  </label>
}

pub view OverLimitNotice() {
  live over = workspace.figures.over_limit

  // A search that was cut short hasn't ruled out every mix within the limit.
  live is_sure = workspace.whole_order.groups.all(group => {
    group.allowance.over_limit == 0 or group.allowance.is_cheapest
  })

  if @over > 0 and workspace.current.parcel_limit is some(limit) {
    <p class="alert warning over-limit">
      <Icon name={icons.triangle_alert}/>
      <span>
        <b>"{households(@over)} will get more than {parcels(limit)}."</b>
        if @is_sure {
          " No mix within the limit meets their needs, so they get the fewest parcels that do."
        } else {
          " They get the fewest parcels that were found to meet their needs. {cut_short_warning(:within_limit)}"
        }
        " Nobody's allowance has been reduced to fit it."
      </span>
    </p>
  }
}
