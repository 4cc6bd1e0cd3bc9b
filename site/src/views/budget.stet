// The budget's field, and its verdict.
import icons
import ../rules/funding { Funding }
import ../rules/numbers { read_budget, show_budget }
import ../workspace
import ./decimal_field { DecimalField }
import ./order_notice { OrderNotice }
import ./words { jd }

// What the budget lacks for the order itself, and then with the missing goods.
pub fn gaps(verdict: Funding) -> List<Text> {
  var lacking = List<Text>()
  if verdict.own_gap() is some(gap) { lacking.push("{jd(gap)} short") }
  if verdict is :short_with_missing(gap, _) {
    lacking.push("{jd(gap)} short with the missing goods")
  }

  lacking
}

pub view BudgetFigure() {
  <div>
    <dt>"Budget"</dt>
    <dd class="budget">
      "JD"
      <DecimalField
        aria-label="Budget"
        placeholder="Not set"
        text={show_budget(workspace.current.budget)}
        on.enter={workspace.change(:by_typing, draft => draft.budget = read_budget(value))}
      />
    </dd>
    if workspace.funding is :no_budget { <dd>"enter one to see any gap"</dd> }
    if workspace.funding is :enough(left) {
      <dd class="success">"{jd(left)} left over"</dd>
      if workspace.figures.missing > 0 {
        <dd>"{jd(left - workspace.bill.for_missing)} once the missing goods are bought"</dd>
      }
    }
    for at, gap in gaps(workspace.funding) key at { <dd class="danger">{gap}</dd> }
  </div>
}

// There's always a notice, so that the page doesn't jump as a budget is entered.
pub view BudgetNotice() {
  live widest_gap = gaps(workspace.funding).last()

  <OrderNotice class.warning={@widest_gap is not none} icon={icons.wallet} link="Try other kits">
    if @widest_gap is some(gap) {
      <b>"The budget is {gap}."</b> " Nobody's allowance has been reduced to fit it."
    } else if workspace.funding is :no_budget {
      <b>"There's no budget yet."</b> " It won't change what anyone is given."
    } else {
      <b>"The budget is enough."</b> " It pays for every parcel in this order"
      if workspace.figures.missing > 0 { ", and for the missing goods." } else { "." }
    }
    if workspace.figures.missing > 0 {
      " Buying the missing goods would take {jd(workspace.bill.for_missing)}."
    }
  </OrderNotice>
}
