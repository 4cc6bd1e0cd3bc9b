// The page as a whole. Each screen and each rule has its own tests beside it.
import test_tabs { css, open_tab, role }
import ./rules/samples { small_plan }
import ./screens { Screen }
import ./views/browsing { enter, open_with, rows, ticker }

with test_tabs

test "a planner makes an order from nothing, by following the steps" {
  tab = open_tab("/")
  tab.click("start your own plan")
  tab.click("Replace")
  expect tab.texts(css("h1")) == ["Start an order"]

  tab.click("Count the households")
  tab.click("Add a site")
  enter(tab, "3 adults, 4 children", "10")
  expect ticker(tab) == ["JD 0.000", "No needs listed"]
  tab.back()

  expect tab.is_visible("Count the households (done)") and tab.is_visible("no needs are listed yet")
  tab.click("List the needs")
  tab.click("Add an item")
  enter(tab, "Name of Item 1", "Blanket")
  enter(tab, "Blanket price", "6")
  enter(tab, "Blanket per person", "1")
  expect ticker(tab) == ["JD 0.000", "10 households not covered"]
  tab.back()

  tab.click("Add it to a kit")
  tab.click("Add a kit")
  enter(tab, "Blanket in Kit 1", "3")
  tab.click(role(:tab, "Order"))
  expect rows(tab, "#type-table") == ["3 adults, 4 children 10 3 × Kit 1 54.000 1 Covered"]
  expect ticker(tab) == ["JD 540.000", "All covered"] and tab.count(css(".steps")) == 0
}

test "nothing that's clicked or typed breaks the page" {
  set_time_limit(5m)
  open_with(small_plan(), screen: each(Screen.all)).run_random_steps(60)
}
