// The order as a spreadsheet, for whoever buys the goods.
import csv
import ./funding { funding }
import ./money { Budget, Sum, as_sum }
import ./purchase { Bill, BuyLine, PackLine }

const headings: List<Text> = [
  "Item", "Needed", "Surplus", "Missing",
  "For households", "For the reserve", "To pack",
  "From stock", "Bale of", "Bales", "To buy", "Left in store",
  "JD each", "JD in all",
]

// The rows above the total add up to it. The budget, any gap, and what's missing follow.
pub fn write(bill: Bill, budget: Budget?) -> Text {
  var sheet = csv.Writer.for_people(',')
  sheet.write_row(headings)
  for line in bill.to_buy { sheet.write_row(goods_row(line)) }
  for line in bill.to_pack { sheet.write_row(packing_row(line)) }

  verdict = funding(bill, budget)
  sheet.write_row(sum_row("Total to pay", bill.to_pay))
  if budget is some(amount) { sheet.write_row(sum_row("Budget", as_sum(amount))) }
  if verdict.own_gap() is some(gap) { sheet.write_row(sum_row("Gap", gap)) }
  if bill.totals.missing > 0 {
    sheet.write_row(sum_row("Missing goods at their listed prices", bill.totals.missing_cost))
    sheet.write_row(sum_row("Buying the missing goods would take", bill.for_missing))
  }

  if verdict is :short_with_missing(gap, _) {
    sheet.write_row(sum_row("Short with the missing goods", gap))
  }

  sheet.take_text()
}

fn goods_row(line: BuyLine) -> List<Text> {
  [line.item().name]
    + cells([line.households.needed, line.households.spare, line.households.missing])
    + cells([line.households.given, line.for_reserve, line.in_all()])
    + cells([line.from_stock, line.item().bale, line.bought.bales, line.bought.pieces])
    + ["{line.left_in_store}", "{line.item().price}", line.bought.price_in_all.text()]
}

// A kit's numbers are parcels, and the packing of them all is bought.
fn packing_row(line: PackLine) -> List<Text> {
  each = line.kit().packing
  ["Packing: {line.kit().name}", "", "", ""]
    + cells([line.households.given, line.for_reserve, line.in_all])
    + ["", "", "", "{line.in_all}"]
    + ["", "{each}", (as_sum(each) * line.in_all).text()]
}

fn cells(counts: [Int]) -> List<Text> { counts.map(count => "{count}") }

fn sum_row(label: Str, amount: Sum) -> List<Text> {
  var row = List<Text>.filled(headings.size, "")
  row[0] = label
  row[headings.size - 1] = amount.text()
  row
}
