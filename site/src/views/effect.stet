// What the changes to the kits have done to what's to pay, the cost, the surplus and who's covered.
import ../kit_trial
import ../rules/comparison { Difference, differences, reassigned }
import ../rules/money { Sum }
import ../workspace
import ./marks { NameText }
import ./words { amount, cut_short_warning, households, signed, signed_amount }

pub view Effect() {
  live changes =
    differences(kit_trial.earlier_kits, workspace.current.kits, workspace.current.items)
  live has_none_earlier = kit_trial.earlier_kits.is_empty()

  <section class="panel stack" tabindex="-1">
    <h2>"Effect of your changes"</h2>
    // These come first, so that they don't move from under the pointer as a typed change is made.
    <div class="row">
      <button disabled={@changes.is_empty()} on.click={kit_trial.keep()}>"Keep these kits"</button>
      <button disabled={@changes.is_empty() or @has_none_earlier} on.click={kit_trial.put_back()}>
        "Put them back"
      </button>
    </div>
    if @has_none_earlier {
      <p class="muted">
        "There are no earlier kits to put back. " <b>"Keep these kits"</b> " gives you some."
      </p>
    }
    if @changes.is_empty() {
      <p class="muted">
        "Press + or − on any kit, and you'll see here what that does to the whole order."
      </p>
    } else {
      <BeforeAndAfter/>
      <LastChange/>
      <ul class="changes">
        for at, change in @changes key at { <li><Change of={change}/></li> }
      </ul>
    }
    if kit_trial.is_cut_short {
      <p class="warning">
        "{cut_short_warning(:cheaper)} That alone can make a change seem to save money, or to cost it."
      </p>
    }
  </section>
}

// These have no arrows, which would be reversed after an Arabic name.
view Change(of: Difference) {
  match of {
    :added(kit) => { "Added " <NameText of={kit}/> }
    :removed(kit) => { "Removed " <NameText of={kit}/> }
    :renamed(was, now) => {
      "Renamed " <NameText of={was}/> " to " <NameText of={now}/>
    }
    :quantity(item, kit, was, now) => {
      <NameText of={item}/> " in " <NameText of={kit}/> ": was {was}, now {now}"
    }
    :packing(kit, was, now) => {
      "Packing for " <NameText of={kit}/> ": was {was}, now {now}"
    }
  }
}

view BeforeAndAfter() {
  live before = kit_trial.earlier_bill.totals
  live now = workspace.figures
  live moved = reassigned(kit_trial.earlier_order, workspace.whole_order)

  <dl class="effects">
    <MoneyShift
      label="To pay, in JD"
      before={kit_trial.earlier_bill.to_pay}
      now={workspace.bill.to_pay}
    />
    <MoneyShift label="Cost, in JD" before={@before.cost} now={@now.cost}/>
    <CountShift label="Surplus items" before={@before.spare} now={@now.spare}/>
    <MoneyShift label="Surplus, in JD" before={@before.spare_cost} now={@now.spare_cost}/>
    <CountShift label="Households not covered" before={@before.uncovered()} now={@now.uncovered()}/>
    if @before.missing + @now.missing > 0 {
      <CountShift label="Items missing" before={@before.missing} now={@now.missing}/>
    }
    if @before.over_limit + @now.over_limit > 0 {
      <CountShift
        label="Households over the parcel limit"
        before={@before.over_limit}
        now={@now.over_limit}
      />
    }
  </dl>
  <p class="moved">
    if @moved == 0 {
      "Nobody's mix of kits changes."
    } else {
      "The mix of kits changes for {households(@moved)}."
    }
  </p>
}

view MoneyShift(label: Str, before: Sum, now: Sum) {
  <div>
    <dt>{label}</dt>
    <dd>"{amount(before)} → {amount(now)}"</dd>
    <dd class="shift" class.success={now < before} class.danger={now > before}>
      {signed_amount(now - before)}
    </dd>
  </div>
}

view CountShift(label: Str, before: Int, now: Int) {
  <div>
    <dt>{label}</dt>
    <dd>"{before.with_commas()} → {now.with_commas()}"</dd>
    <dd class="shift" class.success={now < before} class.danger={now > before}>
      {signed(now - before)}
    </dd>
  </div>
}

// This lets one press be judged by itself. On a phone, it floats over the kits.
view LastChange() {
  live now = workspace.figures

  if kit_trial.before_last_step is some(bill) {
    before = bill.totals
    <p class="last-change">
      "Last change: to pay " <b>"JD {signed_amount(workspace.bill.to_pay - bill.to_pay)}"</b>
      ", cost " <b>"JD {signed_amount(@now.cost - before.cost)}"</b>
      ", surplus items " <b>{signed(@now.spare - before.spare)}</b>
      if @now.missing != before.missing {
        ", items missing " <b>{signed(@now.missing - before.missing)}</b>
      }
    </p>
  }
}
