// How the cost of the households' parcels becomes what's to pay.
import ../rules/numbers { read_reserve, show_reserve }
import ../workspace
import ./words { jd, parcels }

pub view StepsToPay() {
  live bill = workspace.bill

  <dl class="to-pay-steps">
    <div>
      <dt>"Cost"</dt>
      <dd>{jd(@bill.totals.cost)}</dd>
      <dd>"{parcels(@bill.totals.parcels)} at listed prices"</dd>
    </div>
    <div>
      <dt>"Reserve" <ReserveField/> "%"</dt>
      <dd>"+ {jd(@bill.reserve_cost)}"</dd>
      <dd>"{parcels(@bill.reserve_parcels)} for late arrivals"</dd>
    </div>
    <div>
      <dt>"Stock used"</dt>
      <dd>"− {jd(@bill.stock_used)}"</dd>
      <dd>"already in store"</dd>
    </div>
    <div>
      <dt>"Rounding up to bales"</dt>
      <dd>"+ {jd(@bill.rounding)}"</dd>
      <dd>"will be left in store"</dd>
    </div>
    <div>
      <dt>"To pay"</dt>
      <dd>"= {jd(@bill.to_pay)}"</dd>
      <dd>"goods to buy, and packing"</dd>
    </div>
  </dl>
}

view ReserveField() {
  <input
    aria-label="Reserve, in percent"
    inputmode="numeric"
    value={show_reserve(workspace.current.reserve)}
    on.change={workspace.change(:by_typing, draft => draft.reserve = read_reserve(value))}
  />
}
