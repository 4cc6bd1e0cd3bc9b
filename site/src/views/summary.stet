// The top of the order: what's to pay against the budget, its surplus, and what's left uncovered.
import icons { Icon }
import ../rules/money { Sum, as_sum }
import ../rules/numbers { read_budget, show_budget }
import ../rules/purchase { BuyLine, spending_on }
import ../screens
import ../workspace
import ./decimal_field { DecimalField }
import ./marks { NameText }
import ./steps_to_pay { StepsToPay }
import ./words { counted, households, jd, parcels }

pub view Summary() {
  live figures = workspace.figures

  <section class="panel stack" aria-label="Summary">
    <dl class="figures">
      <div>
        <dt>"To pay"</dt>
        <dd>{jd(workspace.bill.to_pay)}</dd>
        <dd>"for {parcels(@figures.parcels + workspace.bill.reserve_parcels)}"</dd>
      </div>
      <BudgetFigure/>
      <div>
        <dt>"Surplus"</dt>
        <dd>{counted(@figures.spare, "item", "items")}</dd>
        <dd>"worth {jd(@figures.spare_cost)}"</dd>
      </div>
      <div>
        <dt>"Households covered"</dt>
        <dd>"{@figures.covered.with_commas()} of {@figures.households.with_commas()}"</dd>
        if @figures.missing > 0 {
          <dd class="danger">"{counted(@figures.missing, "item", "items")} missing"</dd>
          <dd class="danger">"worth {jd(@figures.missing_cost)} at their listed prices"</dd>
        } else if workspace.current.items.is_empty() {
          <dd>"no needs are listed yet"</dd>
        } else {
          <dd class="success">"every listed need is met"</dd>
        }
      </div>
    </dl>
    <CostBar/>
    <StepsToPay/>
    <BudgetNotice/>
    <UncoveredNeeds/>
  </section>
}

view BudgetFigure() {
  <div>
    <dt>"Budget"</dt>
    <dd class="budget">
      "JD"
      <DecimalField
        aria-label="Budget"
        placeholder="Not set"
        text={show_budget(workspace.current.budget)}
        on.enter={workspace.change(:by_typing, draft => draft.budget = read_budget(value))}
      />
    </dd>
    match workspace.funding {
      :no_budget => <dd>"enter one to see any gap"</dd>
      :enough(left) => {
        <dd class="success">"{jd(left)} left over"</dd>
        if workspace.figures.missing > 0 {
          <dd>"{jd(left - workspace.bill.for_missing)} once the missing goods are bought"</dd>
        }
      }
      :short(gap) => <dd class="danger">"{jd(gap)} short"</dd>
      :short_with_missing(gap, own_gap) => {
        if own_gap is some(own) { <dd class="danger">"{jd(own)} short"</dd> }
        <dd class="danger">"{jd(gap)} short with the missing goods"</dd>
      }
    }
  </div>
}

// The parts add up to what's to pay. The bar's whole width is that or the budget, whichever is
// more.
view CostBar() {
  live bill = workspace.bill
  live spent = spending_on(@bill.to_buy)

  // Goods from stock aren't in the bar, so its surplus may be less than the order's.
  live to_buy = if @bill.stock_used > 0 { " to buy" } else { "" }
  live all_parts: List<(Literal, Text, Sum)> = [
    ("needed", "Needed goods{@to_buy}", @spent.needed),
    ("spare", "Surplus{@to_buy}", @spent.spare),
    ("reserve", "Reserve goods{@to_buy}", @spent.reserve),
    ("rounding", "Rounding up to bales", @bill.rounding),
    ("packing", "Packing", @bill.packing_with_reserve),
  ]
  live parts =
    @all_parts.filter(((part, _, cost)) => cost > 0 or part is not "reserve" | "rounding")
  live scale = max(1, max(@bill.to_pay, as_sum(workspace.current.budget else 0)))

  <div class="cost-bar" aria-hidden="true">
    for (part, _, cost) in @parts key part {
      <div class="part {part}" style.width="{percent(cost, @scale)}%"></div>
    }
    if workspace.current.budget is some(budget) {
      at = percent(as_sum(budget), @scale)
      <div class="beyond-budget" class.is-early={at < 50.0} style.left="{at}%">
        <span>"Budget"</span>
      </div>
    }
  </div>
  <ul class="legend">
    for (part, label, cost) in @parts key part {
      <li><span class="swatch {part}"></span>"{label} " <b>{jd(cost)}</b></li>
    }
  </ul>
}

fn percent(part: Sum, whole: Sum) -> F64 { (F64(part) * 10000.0 / F64(whole)).round() / 100.0 }

// There's always a notice, so that the page doesn't jump as a budget is entered.
view BudgetNotice() {
  <p class="alert" class.warning={workspace.funding is :short(_) | :short_with_missing(_, _)}>
    <Icon name={icons.wallet}/>
    <span>
      match workspace.funding {
        :no_budget => {
          <b>"There's no budget yet."</b> " It won't change what anyone is given."
        }
        :enough(_) => {
          <b>"The budget is enough."</b> " It pays for every parcel in this order"
          if workspace.figures.missing > 0 { ", and for the missing goods." } else { "." }
        }
        :short(gap) => {
          <b>"The budget is {jd(gap)} short."</b> " Nobody's allowance has been reduced to fit it."
        }
        :short_with_missing(gap, _) => {
          <b>"The budget is {jd(gap)} short with the missing goods."</b>
          " Nobody's allowance has been reduced to fit it."
        }
      }
      if workspace.figures.missing > 0 {
        " Buying the missing goods would take {jd(workspace.bill.for_missing)}."
      }
    </span>
    <ToKits label="Try other kits"/>
  </p>
}

view UncoveredNeeds() {
  for line in workspace.bill.to_buy if line.households.missing > 0 key line.item().id {
    without = workspace.whole_order.short_of(line.item())
    <p class="alert danger">
      <Icon name={icons.triangle_alert}/>
      <span>
        <b><NameText of={line.item().name}/> " isn't in any kit."</b>
        " That leaves {households(without)} short of {line.households.missing.with_commas()} in all, which the cost doesn't include. "
        {what_buying_takes(line)}
      </span>
      <ToKits label="Add it to a kit"/>
    </p>
  }
}

fn what_buying_takes(line: BuyLine) -> Text {
  (item, purchase) = (line.item(), line.for_missing)
  if purchase.bales == 0 {
    return "There are enough in stock, so none would have to be bought."
  }

  quantity = if item.bale == 1 {
    counted(purchase.pieces, "piece", "pieces")
  } else {
    "{counted(purchase.bales, "bale", "bales")} of {item.bale.with_commas()}"
  }

  stock = if item.stock > 0 { ", after the {item.stock.with_commas()} in stock" } else { "" }
  "Buying them would take {quantity}, for {jd(purchase.price_in_all)}{stock}."
}

view ToKits(label: Str) {
  <button class="link screen-only" on.click={screens.show(:kits)}>
    {label}<Icon name={icons.arrow_right}/>
  </button>
}
