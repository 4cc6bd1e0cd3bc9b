// What the number fields take and refuse. rules/numbers.tests has the ways to write a number.
import test_tabs { open_blank_tab, open_tab, role }
import ./browsing { enter, ticker }

with test_tabs

test "in French, a rate, a packing cost and the budget take a decimal comma, and the reserve none" {
  tab = open_blank_tab()
  tab.set_language("fr")
  tab.visit("/?screen=needs")
  enter(tab, "Mattress per person", "0,75")
  expect ticker(tab)[0] == "JD 469,563.000"
  tab.click(role(:tab, "Kits"))
  enter(tab, "Packing for Fuel pack", "0,125")
  expect ticker(tab)[0] == "JD 469,417.875"
  tab.click(role(:tab, "Order"))
  enter(tab, "Budget", "400000,5")
  expect tab.value("Budget") == "400,000.500" and ticker(tab)[1] == "JD 69,417.375 short"
  enter(tab, "Reserve, in percent", "2,5")
  expect tab.is_visible("Enter a whole number from 0 to 50.")
}

test "spaces are a blank, which clears the budget and the reserve, and refuses a price" {
  tab = open_tab("/")
  enter(tab, "Budget", "  ")
  expect ticker(tab) == ["JD 395,280.000", "All covered"]
  enter(tab, "Reserve, in percent", "٥")
  expect ticker(tab)[0] == "JD 415,423.750"
  enter(tab, "Reserve, in percent", " ")
  expect ticker(tab)[0] == "JD 395,280.000"
  tab.click(role(:tab, "Needs"))
  enter(tab, "Mattress price", " ")
  expect tab.is_visible("Enter a price from 0 to 999.999, with up to three decimals.")
}
