// The page as a whole. Each screen and each rule has its own tests beside it.
import test_tabs { css, open_tab, role }
import ./rules/samples { small_plan }
import ./screens { Screen }
import ./views/browsing { enter, open_with, rows, ticker }

with test_tabs

test "a planner makes an order from nothing, by following the steps" {
  tab = open_tab("/")
  tab.click("start your own plan")
  tab.click("Replace")
  expect tab.texts(css("h1")) == ["Start an order"]

  tab.click("Count the households")
  tab.click("Add a site")
  enter(tab, "3 adults, 4 children", "10")
  expect ticker(tab) == ["JD 0.000", "No needs listed"]
  tab.back()

  expect tab.is_visible("Count the households (done)") and tab.is_visible("no needs are listed yet")
  tab.click("List the needs")
  tab.click("Add an item")
  enter(tab, "Name of Item 1", "Blanket")
  enter(tab, "Blanket price", "6")
  enter(tab, "Blanket per person", "1")
  expect ticker(tab) == ["JD 0.000", "10 households not covered"]
  tab.back()

  tab.click("Add it to a kit")
  tab.click("Add a kit")
  enter(tab, "Blanket in Kit 1", "3")
  tab.click(role(:tab, "Order"))
  expect rows(tab, "#type-table") == ["3 adults, 4 children 10 3 × Kit 1 54.000 1 Covered"]
  expect ticker(tab) == ["JD 540.000", "All covered"] and tab.count(css(".steps")) == 0
}

test "the README's worked example goes from an empty plan to its packing list" {
  tab = open_tab("/")
  for button in ["New", "An empty plan", "Replace"] { tab.click(button) }

  tab.click(role(:tab, "Households"))
  tab.click("Add a site")
  enter(tab, "Name of the site", "Irbid")
  enter(tab, "2 adults", "4")
  enter(tab, "2 adults, 3 children", "10")

  tab.click(role(:tab, "Needs"))
  tab.click("Add an item")
  enter(tab, "Name of Item 1", "Blanket")
  enter(tab, "Blanket price", "6")
  enter(tab, "Blanket per person", "1")
  enter(tab, "Blanket per home", "")
  tab.click("Add an item")
  enter(tab, "Name of Item 1", "Heater")
  enter(tab, "Heater price", "40")

  tab.click(role(:tab, "Kits"))
  tab.click("Add a kit")
  enter(tab, "Name of Kit 1", "Home kit")
  enter(tab, "Blanket in Home kit", "2")
  enter(tab, "Heater in Home kit", "1")
  enter(tab, "Packing for Home kit", "2")
  tab.click("Add a pack")
  enter(tab, "Name of Pack 1", "Bedding")
  enter(tab, "Blanket in Bedding", "2")
  enter(tab, "Packing for Bedding", "1")

  tab.click(role(:tab, "Order"))
  enter(tab, "Budget", "1,000")
  expect ticker(tab) == ["JD 1,016.000", "JD 16.000 short", "All covered"]
  expect tab.is_visible("14 of 14") and rows(tab, "#item-table")[0].starts_with("Blanket 58 10 ")

  tab.click(role(:tab, "Packing lists"))
  expect tab.texts(css(".sheet h2")) == ["Irbid"] and tab.is_enabled("Print 1 list")
  expect rows(tab, ".load") == ["Home kit 14 2 × Blanket, 1 × Heater", "Bedding 20 2 × Blanket"]
  expect tab.is_visible("In all: 68 × Blanket, 14 × Heater.")
  expect rows(tab, ".handout")
    == ["2 adults 4 1 × Home kit", "2 adults, 3 children 10 1 × Home kit + 2 × Bedding"]
}

test "nothing that's clicked or typed breaks the page" {
  set_time_limit(5m)
  open_with(small_plan(), screen: each(Screen.all)).run_random_steps(60)
}
