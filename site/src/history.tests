import test_tabs { open_tab }
import ./rules/samples { small_plan }
import ./views/browsing { enter, open_with }

with test_tabs

test "changes are undone and redone, by the buttons or the keys" {
  tab = open_with(small_plan())
  enter(tab, "Budget", "4600")
  enter(tab, "Budget", "4700")
  tab.click("Undo")
  expect tab.is_visible("JD 33.000 left over")
  tab.press("control+z")
  expect tab.is_visible("JD 433.000 left over") and tab.is_disabled("Undo")
  tab.press("control+shift+z")
  tab.click("Redo")
  expect tab.is_visible("JD 133.000 left over") and tab.is_disabled("Redo")
}

test "just the last 200 changes can be undone" {
  set_time_limit(5m)
  tab = open_tab("/")
  for budget in 1..=201 { enter(tab, "Budget", "{budget}") }
  for _ in 0..200 { tab.click("Undo") }
  expect tab.is_disabled("Undo") and tab.value("Budget") == "1.000"
}

test "a change that's refused says why, and leaves nothing to undo" {
  tab = open_with(small_plan())
  enter(tab, "Name of the order", "  ")
  expect tab.is_visible("A name can't be blank.")
  expect tab.value("Name of the order") == "Small plan" and tab.is_disabled("Undo")
}

test "two tabs share the plan, and one can't undo over the other's work" {
  first = open_with(small_plan())
  second = open_tab("/")
  first.type("Name of the order", "Half typed")
  enter(second, "Budget", "4600")
  first.press("enter")
  expect second.value("Name of the order") == "Half typed" and second.is_disabled("Undo")
  first.click("Undo")
  expect first.is_visible("JD 33.000 left over") and first.is_disabled("Undo")
}
