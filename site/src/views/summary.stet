// The top of the order: its cost against the budget, its surplus, and what's left uncovered.
import icons { Icon }
import ../rules/money { Dinars }
import ../rules/totals { item_lines }
import ../workspace
import ./words { counted, households, jd }

pub view Summary() {
  live figures = workspace.figures

  <section class="panel stack" aria-label="Summary">
    <dl class="figures">
      <div>
        <dt>"Cost"</dt>
        <dd>{jd(@figures.cost)}</dd>
        <dd>"for {counted(@figures.parcels, "parcel", "parcels")}"</dd>
      </div>
      <BudgetFigure/>
      <div>
        <dt>"Surplus"</dt>
        <dd>{counted(@figures.spare, "item", "items")}</dd>
        <dd>"worth {jd(@figures.spare_cost)}"</dd>
      </div>
      <div>
        <dt>"Households covered"</dt>
        <dd>"{@figures.covered.with_commas()} of {@figures.households.with_commas()}"</dd>
        if @figures.missing > 0 {
          <dd class="danger">"{counted(@figures.missing, "item", "items")} missing"</dd>
        } else {
          <dd class="success">"every listed need is met"</dd>
        }
      </div>
    </dl>
    <CostBar/>
    <Warnings/>
  </section>
}

view BudgetFigure() {
  <div>
    <dt>"Budget"</dt>
    <dd class="budget">
      "JD"
      <input
        aria-label="Budget"
        inputmode="decimal"
        placeholder="Not set"
        value={workspace.current.budget}
        on.change={workspace.change(draft => draft.budget = value)}
      />
    </dd>
    match workspace.funding {
      :no_budget => <dd>"enter one to see any gap"</dd>
      :enough(left) => <dd class="success">"{jd(left)} left over"</dd>
      :short(gap) => <dd class="danger">"{jd(gap)} short"</dd>
    }
  </div>
}

// The bar's whole width is the cost or the budget, whichever is more.
view CostBar() {
  live figures = workspace.figures
  live parts: List<(Literal, Text, Dinars)> = [
    ("needed", "Needed goods", @figures.needed_cost()),
    ("spare", "Surplus", @figures.spare_cost),
    ("packing", "Packing", @figures.packing_cost),
  ]
  live scale = max(1, max(@figures.cost.units, workspace.current.budget?.units else 0))

  <div class="cost-bar" aria-hidden="true">
    for (part, _, cost) in @parts key part {
      <div class="part {part}" style.width="{percent(cost, @scale)}%"></div>
    }
    if workspace.current.budget is some(budget) {
      at = percent(budget, @scale)
      <div class="beyond-budget" class.is-early={at < 50.0} style.left="{at}%">
        <span>"Budget"</span>
      </div>
    }
  </div>
  <ul class="legend">
    for (part, label, cost) in @parts key part {
      <li><span class="swatch {part}"></span>"{label} " <b>{jd(cost)}</b></li>
    }
  </ul>
}

fn percent(part: Dinars, whole: Int) -> F64 {
  (F64(part.units) * 10000.0 / F64(whole)).round() / 100.0
}

view Warnings() {
  if workspace.funding is :short(gap) {
    <p class="alert warning">
      <Icon name={icons.wallet}/>
      <span>
        <b>"The budget is {jd(gap)} short."</b>
        " Nobody's allowance has been reduced to fit it."
      </span>
    </p>
  }
  for line in item_lines(workspace.whole_order) if line.missing > 0 key line.item.id {
    without = workspace.whole_order.short_of(line.item)
    <p class="alert danger">
      <Icon name={icons.triangle_alert}/>
      <span>
        <b>"{line.item.name} isn't in any kit."</b>
        " That leaves {households(without)} short of {line.missing.with_commas()} in all, which the cost doesn't include."
      </span>
    </p>
  }
}
