// What's saved in the browser, and when.
import json
import test_tabs { css, open_blank_tab, open_tab, role }
import ./rules/samples { flawed_first_layout, small_plan }
import ./views/browsing { Field, enter, open_with, ticker }

with test_tabs

test "changes outlast a reload" {
  tab = open_with(small_plan())
  enter(tab, "Name of the order", " January ")
  enter(tab, "Budget", "4600")
  tab.reload()
  expect tab.value("Name of the order") == "January"
  expect tab.is_visible("JD 33.000 left over")
}

type Exit = enter | other_screen | back | forward | reload | close

// What's saved after typing in a field, and then leaving it in this way.
fn saved_after(field: Field, exit: Exit) -> Text? {
  tab = open_with(small_plan(), screen: :packing)
  tab.click(role(:tab, field.screen.label))
  tab.click(role(:tab, "Packing lists"))
  tab.back()
  tab.type(field.label, "17")
  match exit {
    :enter => tab.press("enter")
    :other_screen => tab.click(role(:tab, "Packing lists"))
    :back => tab.back()
    :forward => tab.forward()
    :reload => tab.reload()
    :close => {}
  }

  tab.close()
  reopened = open_tab("/")
  stored = reopened.stored(:local, "winter-kits")
  reopened.close()
  stored
}

test "whatever is typed is kept, however its field is left" {
  set_time_limit(5m)
  field = each(Field.all)
  entered = saved_after(field, :enter)
  expect entered != json.encode(small_plan())
  for exit in Exit.all[1..] { expect saved_after(field, exit) == entered }
}

test "a saved plan that's damaged is reported" {
  tab = open_with(small_plan())
  expect tab.count(css(".screen > [role=alert]")) == 0
  tab.store(:local, "winter-kits", "\{")
  tab.reload()
  expect tab.count(css(".screen > [role=alert]")) == 1
}

test "the example stands in for a plan that's cut short, which is set aside at the next edit" {
  cut_short = `{"title":"Cut`
  notice = "The plan that was saved in this browser couldn't be read, so this is the example."
  tab = open_blank_tab()
  tab.store(:local, "winter-kits", cut_short)
  tab.visit("/")
  expect ticker(tab)[0] == "JD 395,280.000" and tab.is_visible(notice)
  enter(tab, "Budget", "400000")
  expect not tab.is_visible(notice) and tab.stored(:local, "winter-kits.unread") == cut_short
}

test "a plan that an earlier page let in with shared names and an unlisted item is mended" {
  tab = open_with(small_plan(), screen: :kits)
  tab.store(:local, "winter-kits", flawed_first_layout)
  tab.reload()
  expect ticker(tab) == ["JD 4,567.000", "Within budget", "All covered"]
  expect tab.is_visible("Remove Home kit") and tab.is_visible("Remove Home kit 1")
  tab.click(role(:tab, "Needs"))
  tab.click("Add an item")
  expect tab.texts(css(".badge")) == ["In no kit"]
}

test "when the browser can't save, the planner is told" {
  tab = open_with(small_plan())
  tab.set_storage_full(true)
  enter(tab, "Budget", "4600")
  expect tab.is_visible("JD 33.000 left over") and tab.screen().contains("be saved")
}
