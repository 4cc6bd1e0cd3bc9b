// What the number fields take and refuse. rules/numbers.tests has the ways to write a number.
import json
import test_tabs { css, open_blank_tab, open_tab, role, wait }
import ../rules/plan { Plan }
import ../rules/samples { coat, couple, small_plan, with_supply }
import ./browsing { Field, enter, open_with, ticker }

with test_tabs

test "in French, a rate, a packing cost and the budget take a decimal comma, and the reserve none" {
  tab = open_blank_tab()
  tab.set_language("fr")
  tab.visit("/?screen=needs")
  enter(tab, "Mattress per person", "0,75")
  expect ticker(tab)[0] == "JD 469,563.000"
  tab.click(role(:tab, "Kits"))
  enter(tab, "Packing for Fuel pack", "0,125")
  expect ticker(tab)[0] == "JD 469,417.875"
  tab.click(role(:tab, "Order"))
  enter(tab, "Budget", "400000,5")
  expect tab.value("Budget") == "400,000.500" and ticker(tab)[1] == "JD 69,417.375 short"
  enter(tab, "Reserve, in percent", "2,5")
  expect tab.is_visible("Enter a whole number from 0 to 50.")
}

test "spaces are a blank, which clears the budget and the reserve, and refuses a price" {
  tab = open_tab("/")
  enter(tab, "Budget", "  ")
  expect ticker(tab) == ["JD 395,280.000", "All covered"]
  enter(tab, "Reserve, in percent", "٥")
  expect ticker(tab)[0] == "JD 415,423.750"
  enter(tab, "Reserve, in percent", " ")
  expect ticker(tab)[0] == "JD 395,280.000"
  tab.click(role(:tab, "Needs"))
  enter(tab, "Mattress price", " ")
  expect tab.is_visible("Enter a price from 0 to 999.999, with up to three decimals.")
}

const allowed: List<(Field, Text, List<Text>)> = [
  (:budget, "a budget from 0 to 999,999,999, with up to three decimals", ["1000000000", "7.1255"]),
  (:reserve, "a whole number from 0 to 50", ["51", "2.5"]),
  (:limit, "a whole number from 1 to 20", ["0", "21", "2.5"]),
  (:count, "a whole number from 0 to 1,000,000", ["1000001", "2.5"]),
  (
    :price,
    "a price from 0 to 999.999, with up to three decimals",
    ["1000", "7.1255", "0.0001", ""],
  ),
  (:rate, "a number from 0 to 50, with up to two decimals", ["51", "1000", "0.125", "0.001"]),
  (:stock, "a whole number from 0 to 10,000,000", ["10,000,001", "2.5"]),
  (:bale, "a whole number from 1 to 1,000", ["0", "1,001", "2.5"]),
  (:quantity, "a whole number from 0 to 99", ["100", "2.5", "1.5", ""]),
  (:packing, "a price from 0 to 999.999, with up to three decimals", ["1000", "7.1255", ""]),
]

// Each of those fields holds a number here, so it would show if a refusal cleared one.
fn filled_plan() -> Plan {
  var filled = with_supply(small_plan(), "Coat", stock: 5, bale: 2)
  filled.kits[1].put(coat.id, 1)
  filled.sites[0].households[couple] = 3
  Plan { ..filled, reserve: 5, parcel_limit: 4 }
}

test "a number that's refused changes nothing, and the page says what its field allows" {
  set_time_limit(120s)
  (field, range, wrong) = each(allowed)
  start = each(small_plan(), filled_plan())
  tab = open_with(start, screen: field.screen)
  before = (tab.value(field.label), ticker(tab))
  for typed in wrong + ["-1", "1,2", "many", "two"] {
    enter(tab, field.label, typed)
    expect tab.count(css(".toast")) == 1 and tab.is_visible("Enter {range}.")
    expect (tab.value(field.label), ticker(tab)) == before and tab.is_disabled("Undo")
    expect tab.stored(:local, "winter-kits") == json.encode(start)
    wait(10s)
  }
}

test "a decimal comma is read just where the browser's language has one" {
  (language, expected) =
    each(("fr", "7.250"), ("de", "7.250"), ("en", "14.000"), ("ar-JO", "14.000"))
  tab = open_blank_tab()
  tab.set_language(language)
  tab.visit("/?screen=needs")
  enter(tab, "Mattress price", "7,25")
  expect tab.value("Mattress price") == expected
}
