// What's to pay, drawn in its parts against the budget.
import ../rules/money { Sum, as_sum }
import ../rules/purchase { spending_on }
import ../workspace
import ./words { jd }

// The parts add up to what's to pay. The bar's whole width is that or the budget, whichever is
// more.
pub view CostBar() {
  live bill = workspace.bill
  live spent = spending_on(@bill.to_buy)

  // Goods from stock aren't in the bar, so its surplus may be less than the order's.
  live to_buy = if @bill.stock_used > 0 { " to buy" } else { "" }
  live all_parts: List<(Literal, Text, Sum)> = [
    ("needed", "Needed goods{@to_buy}", @spent.needed),
    ("spare", "Surplus{@to_buy}", @spent.spare),
    ("reserve", "Reserve goods{@to_buy}", @spent.reserve),
    ("rounding", "Rounding up to bales", @bill.rounding),
    ("packing", "Packing", @bill.packing_with_reserve),
  ]
  live parts =
    @all_parts.filter(((part, _, cost)) => cost > 0 or part is not "reserve" | "rounding")
  live scale = max(1, max(@bill.to_pay, as_sum(workspace.current.budget else 0)))

  <div class="cost-bar" aria-hidden="true">
    for (part, _, cost) in @parts key part {
      <div class="part {part}" style.width="{percent(cost, @scale)}%"></div>
    }
    if workspace.current.budget is some(budget) {
      at = percent(as_sum(budget), @scale)
      <div class="beyond-budget" class.is-early={at < 50.0} style.left="{at}%">
        <span>"Budget"</span>
      </div>
    }
  </div>
  <ul class="legend">
    for (part, label, cost) in @parts key part {
      <li><span class="swatch {part}"></span>"{label} " <b>{jd(cost)}</b></li>
    }
  </ul>
}

fn percent(part: Sum, whole: Sum) -> F64 { (F64(part) * 10000.0 / F64(whole)).round() / 100.0 }
