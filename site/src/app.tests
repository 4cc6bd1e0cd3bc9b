import test_tabs { css, open_tab }
import ./rules/samples { small_plan }
import ./views/browsing { enter, open_with }

with test_tabs

test "changes outlast a reload" {
  tab = open_with(small_plan)
  enter(tab, "Name of the order", " January ")
  enter(tab, "Budget", "4600")
  tab.reload()
  expect tab.value("Name of the order") == "January"
  expect tab.is_visible("JD 33.00 left over")
}

test "changes are undone and redone, by the buttons or the keys" {
  tab = open_with(small_plan)
  enter(tab, "Budget", "4600")
  enter(tab, "Budget", "4700")
  tab.click("Undo")
  expect tab.is_visible("JD 33.00 left over")
  tab.press("control+z")
  expect tab.is_visible("JD 433.00 left over") and tab.is_disabled("Undo")
  tab.press("control+shift+z")
  tab.click("Redo")
  expect tab.is_visible("JD 133.00 left over") and tab.is_disabled("Redo")
}

test "a change that's refused says why, and leaves nothing to undo" {
  tab = open_with(small_plan)
  enter(tab, "Name of the order", "  ")
  expect tab.is_visible("A name can't be blank.")
  expect tab.value("Name of the order") == "Small plan" and tab.is_disabled("Undo")
}

test "two tabs share the plan, and one can't undo over the other's work" {
  first = open_with(small_plan)
  second = open_tab("/")
  first.type("Name of the order", "Half typed")
  enter(second, "Budget", "4600")
  first.press("enter")
  expect second.value("Name of the order") == "Half typed" and second.is_disabled("Undo")
  first.click("Undo")
  expect first.is_visible("JD 33.00 left over") and first.is_disabled("Undo")
}

test "a saved plan that's damaged is reported" {
  tab = open_with(small_plan)
  expect tab.count(css(".screen > [role=alert]")) == 0
  tab.store(:local, "winter-kits", "\{")
  tab.reload()
  expect tab.count(css(".screen > [role=alert]")) == 1
}

test "when the browser can't save, the planner is told" {
  tab = open_with(small_plan)
  tab.set_storage_full(true)
  enter(tab, "Budget", "4600")
  expect tab.is_visible("JD 33.00 left over") and tab.screen().contains("be saved")
}
