// The top of the order: what's to pay against the budget, its surplus, and what's left uncovered.
import ../workspace
import ./budget { BudgetFigure, BudgetNotice }
import ./cost_bar { CostBar }
import ./missing_goods { MissingGoodsNotices }
import ./steps_to_pay { StepsToPay }
import ./words { counted, jd, parcels }

pub view Summary() {
  live figures = workspace.figures

  <section class="panel stack" aria-label="Summary">
    <dl class="figures">
      <div>
        <dt>"To pay"</dt>
        <dd>{jd(workspace.bill.to_pay)}</dd>
        <dd>"for {parcels(@figures.parcels + workspace.bill.reserve_parcels)}"</dd>
      </div>
      <BudgetFigure/>
      <div>
        <dt>"Surplus"</dt>
        <dd>{counted(@figures.spare, "item", "items")}</dd>
        <dd>"worth {jd(@figures.spare_cost)}"</dd>
      </div>
      <div>
        <dt>"Households covered"</dt>
        <dd>"{@figures.covered.with_commas()} of {@figures.households.with_commas()}"</dd>
        if @figures.missing > 0 {
          <dd class="danger">"{counted(@figures.missing, "item", "items")} missing"</dd>
          <dd class="danger">"worth {jd(@figures.missing_cost)} at their listed prices"</dd>
        } else if workspace.current.items.is_empty() {
          <dd>"no needs are listed yet"</dd>
        } else {
          <dd class="success">"every listed need is met"</dd>
        }
      </div>
    </dl>
    <CostBar/>
    <StepsToPay/>
    <BudgetNotice/>
    <MissingGoodsNotices/>
  </section>
}
