import ./example { example_plan }
import ./goods { Bale }
import ./order { order_for }
import ./plan { Plan }
import ./samples {
  Few, bill_of, dearest_plan, example_without_boots, items, kits, small_plan, small_plan_with,
  stocked_example, with_supply,
}

fn line_of(plan: Plan, name: Str) -> BuyLine {
  bill_of(plan).to_buy.first_where(line => line.item().name == name)
    else panic("there's no such item")
}

test "with nothing entered, what's to pay is the cost" {
  expect bill_of(example_plan()).to_pay == as_sum(395_280)
}

test "stock is used first, and what isn't used stays in store" {
  blankets = with_supply(example_plan(), "Thermal blanket", stock: 3000)
  expect line_of(blankets, "Thermal blanket").bought.pieces == 9668
  expect bill_of(blankets).to_pay == as_sum(372_780)

  both = with_supply(blankets, "Gas heater", stock: 2000)
  heaters = line_of(both, "Gas heater")
  expect (heaters.from_stock, heaters.bought.pieces, heaters.left_in_store) == (1861, 0, 139)
  expect bill_of(both).to_pay == as_sum(283_452)
}

test "the fewest bales that are enough are bought" {
  (stock, bales, left, price_in_all, to_pay) = each(
    (3000, 484, 12, as_sum(72_600), as_sum(372_870)),
    (3007, 484, 19, as_sum(72_600), as_sum(372_870)),
    (3008, 483, 0, as_sum(72_450), as_sum(372_720)),
  )
  plan = with_supply(example_plan(), "Thermal blanket", stock: stock, bale: 20)
  blankets = line_of(plan, "Thermal blanket")
  expect blankets.bought == Purchase { bales, pieces: bales * 20, price_in_all }
  expect blankets.left_in_store == left and bill_of(plan).to_pay == to_pay
}

test "each kit's reserve is rounded up, and its goods are bought" {
  plan = Plan { ..example_plan(), reserve: 5 }
  expect bill_of(plan).to_pack.map(line => line.for_reserve) == [29, 50, 16, 43, 81, 32]
  blankets = line_of(plan, "Thermal blanket")
  expect (blankets.for_reserve, blankets.bought.pieces) == (646, 13_314)
  expect (bill_of(plan).reserve_parcels, bill_of(plan).to_pay) == (251, as_sum(415_423.75))
}

test "the steps lead from the cost to what's to pay" {
  order = order_for(stocked_example())
  expect bill_of(stocked_example()) == Bill {
    totals: totals_of(order_for(example_plan())),
    to_pack: pack_lines(order, 5),
    to_buy: buy_lines(order, 5),
    reserve_parcels: 251,
    reserve_cost: as_sum(20_143.75),
    stock_used: as_sum(41_700),
    rounding: as_sum(120),
    packing_with_reserve: as_sum(10_659.75),
    to_pay: as_sum(373_843.75),
    for_missing: as_sum(0),
  }
}

test "missing goods aren't bought, and buying them would take whole bales and no reserve" {
  plan = with_supply(example_without_boots(none), "Winter boots", stock: 7000, bale: 12)
  boots = line_of(Plan { ..plan, reserve: each(0, 50) }, "Winter boots")
  expect (boots.households.missing, boots.from_stock, boots.bought.pieces, boots.left_in_store)
    == (8397, 0, 0, 7000)
  expect boots.for_missing == Purchase { bales: 117, pieces: 1404, price_in_all: as_sum(12_636) }
  expect (bill_of(plan).to_pay, bill_of(plan).for_missing) == (as_sum(395_280), as_sum(12_636))
}

fn spending(plan: Plan) -> List<Text> {
  spent = spending_on(bill_of(plan).to_buy)
  [spent.needed.text(), spent.spare.text(), spent.reserve.text()]
}

test "without stock, the needed goods and the surplus are paid for in full" {
  expect spending(small_plan()) == ["4040.000", "340.000", "0.000"]
  expect spending(Plan { ..small_plan(), kits: kits[..2] }) == ["3320.000", "340.000", "0.000"]
}

// 168 blankets are needed, 34 are surplus, and the reserve has 22, with 9 coats and 5 heaters.
test "stock goes to the needs, then to the surplus, and then to the reserve" {
  plan = Plan { ..small_plan(), reserve: 10 }
  expect spending(with_supply(plan, "Blanket", stock: 100)) == ["3040.000", "340.000", "492.000"]
  expect spending(with_supply(plan, "Blanket", stock: 200)) == ["2360.000", "20.000", "492.000"]
  expect spending(with_supply(plan, "Blanket", stock: 220)) == ["2360.000", "0.000", "312.000"]
}

test "the dearest order with the largest reserve, stock and bales is still exact" {
  var plan = Plan { ..dearest_plan(), reserve: 50 }
  for item in dearest_plan().items {
    plan = with_supply(plan, item.name, stock: 10_000_000, bale: 1000)
  }

  parcels = i128(1_500_000) * 10 * 1250
  expect bill_of(plan).to_pay.units() == (parcels * 992 - 20 * 10_000_000) * 999_999
}

// A storekeeper packs one piece at a time, and sends for a bale whenever the shelf is empty.
data Shelf { pieces: Int, bale: Int, bales_bought: Int = 0, taken: Int = 0 }

fn Shelf.take_out(edit self, count: Int) {
  for _ in 0..count {
    if @pieces == 0 {
      @bales_bought += 1
      @pieces = @bale
    }

    @pieces -= 1
    @taken += 1
  }
}

type SomeStock = Int where 0 <= it <= 400

test "the goods to buy are what a storekeeper would send for" (
  quantities: [Few; 9],
  supplies: [(SomeStock, Bale); 3],
  reserve: Reserve,
) {
  bare = small_plan_with(quantities)
  var plan = Plan { ..bare, reserve }
  for at, (stock, bale) in supplies {
    plan = with_supply(plan, items[at].name, stock: stock, bale: bale)
  }

  (order, bill) = (order_for(plan), bill_of(plan))
  expect order.groups == order_for(bare).groups and bill.totals == bill_of(bare).totals

  var shelves = plan.items.map(item => Shelf { pieces: item.stock, bale: item.bale })
  var paid = as_sum(0), for_missing = as_sum(0)
  for kit in plan.kits {
    sent = plan.sites.sum(site => order.at(site).count_of(kit))
    var kept = 0
    while kept * 100 < sent * reserve { kept += 1 }
    for _ in 0..sent + kept {
      paid += as_sum(kit.packing)
      for at, item in plan.items { shelves[at].take_out(kit.holds(item)) }
    }
  }

  for at, line in bill.to_buy {
    edit shelf = shelves[at]
    expect (line.in_all(), line.bought.bales, line.left_in_store)
      == (shelf.taken, shelf.bales_bought, shelf.pieces)
    bale_price = as_sum(line.item().price) * shelf.bale
    paid += bale_price * shelf.bales_bought
    shelf.bales_bought = 0
    shelf.take_out(line.households.missing)
    for_missing += bale_price * shelf.bales_bought
  }

  expect (bill.to_pay, bill.for_missing) == (paid, for_missing)
  expect bill.totals.cost + bill.reserve_cost - bill.stock_used + bill.rounding == paid

  spent = spending_on(bill.to_buy)
  parts = [spent.needed, spent.spare, spent.reserve, bill.rounding, bill.packing_with_reserve]
  expect parts.all(part => part >= 0) and parts.sum(part => part) == paid
}
