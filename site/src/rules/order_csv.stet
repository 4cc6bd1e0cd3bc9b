// The order as a spreadsheet, for whoever buys the goods.
import csv
import ./money { Budget, Sum, as_sum }
import ./order { Order }
import ./totals { funding, item_lines, kit_lines, totals_of }

// The rows above "Total" add up to it. The budget, any gap, and the worth of what's missing follow.
pub fn write(whole: Order, budget: Budget?) -> Text {
  var sheet = csv.Writer.for_people(',')
  sheet.write_row(["Item", "Needed", "Surplus", "Missing", "To buy", "JD each", "JD in all"])
  for line in item_lines(whole) {
    counts = [line.needed, line.spare, line.missing, line.given].map(count => "{count}")
    sheet.write_row([line.item.name] + counts + ["{line.item.price}", line.cost.text()])
  }

  for line in kit_lines(whole) {
    (each, in_all) = (line.kit.packing, as_sum(line.kit.packing) * line.count)
    sheet.write_row([
      "Packing: {line.kit.name}",
      "",
      "",
      "",
      "{line.count}",
      "{each}",
      in_all.text(),
    ])
  }

  totals = totals_of(whole)
  verdict = funding(totals, budget)
  sheet.write_row(sum_row("Total", totals.cost))
  if budget is some(amount) { sheet.write_row(sum_row("Budget", as_sum(amount))) }
  if verdict.own_gap() is some(gap) { sheet.write_row(sum_row("Gap", gap)) }
  if totals.missing > 0 {
    sheet.write_row(sum_row("Missing goods at their listed prices", totals.missing_cost))
  }

  if verdict is :short_with_missing(gap, _) {
    sheet.write_row(sum_row("Short with the missing goods", gap))
  }

  sheet.take_text()
}

fn sum_row(label: Str, amount: Sum) -> List<Text> { [label, "", "", "", "", "", amount.text()] }
