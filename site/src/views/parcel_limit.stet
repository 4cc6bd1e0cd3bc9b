// The limit on the parcels that a household has to carry.
import ../rules/numbers { is_blank, read_parcel_limit }
import ../workspace

pub view ParcelLimitField() {
  <label>
    "Most parcels per household"
    <input
      inputmode="numeric"
      placeholder="No limit"
      value={if workspace.current.parcel_limit is some(limit) { "{limit}" } else { "" }}
      on.change={workspace.change(draft => {
        draft.parcel_limit = if is_blank(value) { none } else { read_parcel_limit(value) }
      })}
    />
  </label>
}
