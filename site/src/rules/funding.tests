import ./plan { Plan }
import ./samples { bedding, bill_of, home_kit, small_plan, stocked_example, with_supply }

test "a budget is short if it lacks a single fils" {
  bill = bill_of(small_plan())
  expect funding(bill, 4567) == :enough(as_sum(0))
  expect funding(bill, 4566.999) == :short(as_sum(0.001))
  expect funding(bill, 0) == :short(as_sum(4567))
  expect funding(bill, none) == :no_budget
}

test "a budget has to pay for what's missing too, and the order keeps its own gap" {
  bill = bill_of(Plan { ..small_plan(), kits: [home_kit, bedding] })
  expect (bill.totals.cost, bill.totals.missing_cost) == (as_sum(3802), as_sum(720))
  expect funding(bill, 4522) == :enough(as_sum(720))
  expect funding(bill, 4521.999) == :short_with_missing(as_sum(0.001), none)
  expect funding(bill, 3802) == :short_with_missing(as_sum(720), none)
  expect funding(bill, 3801.999) == :short_with_missing(as_sum(720.001), as_sum(0.001))
  expect funding(bill, none) == :no_budget
}

test "a budget is set against what's to pay, whether that's below the cost or above it" {
  expect funding(bill_of(stocked_example()), 373_843.75) == :enough(as_sum(0))
  expect funding(bill_of(stocked_example()), 373_843.749) == :short(as_sum(0.001))
  expect funding(bill_of(Plan { ..small_plan(), reserve: 1 }), 4567) == :short(as_sum(91.5))
}

test "missing goods count for what buying them would take, which may be more than their worth" {
  no_coats = Plan { ..small_plan(), kits: [home_kit, bedding] }
  expect funding(bill_of(with_supply(no_coats, "Coat", stock: 90)), 3802) == :enough(as_sum(0))
  expect funding(bill_of(with_supply(no_coats, "Coat", stock: 89)), 3802)
    == :short_with_missing(as_sum(8), none)
  expect funding(bill_of(with_supply(no_coats, "Coat", bale: 100)), 4522)
    == :short_with_missing(as_sum(80), none)
}
