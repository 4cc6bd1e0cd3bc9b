import test_tabs { BrowserTab, css, open_tab }
import ../rules/samples { stocked_example }
import ./browsing { enter, open_with }

with test_tabs

fn steps(tab: BrowserTab) -> List<Text> { tab.texts(css(".to-pay-steps dt + dd")) }

test "the order shows each step from the cost to what's to pay" {
  tab = open_with(stocked_example())
  expect tab.texts(css(".to-pay-steps > div")) == [
    "Cost JD 395,280.000 4,954 parcels at listed prices",
    "Reserve % + JD 20,143.750 251 parcels for late arrivals",
    "Stock used − JD 41,700.000 already in store",
    "Rounding up to bales + JD 120.000 will be left in store",
    "To pay = JD 373,843.750 goods to buy, and packing",
  ]
  expect tab.texts(css(".figures > div"))[0] == "To pay JD 373,843.750 for 5,205 parcels"
  expect tab.texts(css(".figures > div"))[2..] == [
    "Surplus 5,656 items worth JD 22,132.500",
    "Households covered 1,861 of 1,861 every listed need is met",
  ]
}

test "the reserve starts blank, and can be entered, cleared and brought back" {
  tab = open_tab("/")
  bare: List<Text> = [
    "JD 395,280.000", "+ JD 0.000", "− JD 0.000", "+ JD 0.000", "= JD 395,280.000",
  ]
  expect tab.value("Reserve, in percent") == "" and steps(tab) == bare
  enter(tab, "Reserve, in percent", "5")
  expect steps(tab).last() == "= JD 415,423.750"
  enter(tab, "Reserve, in percent", "")
  expect steps(tab) == bare
  tab.click("Undo")
  expect tab.value("Reserve, in percent") == "5"
}
