import json
import test_tabs { BrowserTab, css, open_blank_tab, open_tab, role, wait }
import ./rules/goods { Item, Kit }
import ./rules/plan { Plan, Site }
import ./rules/samples {
  example_without_boots, flawed_first_layout, small_plan, stocked_example, with_supply,
}
import ./screens { Screen }
import ./views/browsing { Field, enter, open_with, rows, ticker }

with test_tabs

test "changes outlast a reload" {
  tab = open_with(small_plan())
  enter(tab, "Name of the order", " January ")
  enter(tab, "Budget", "4600")
  tab.reload()
  expect tab.value("Name of the order") == "January"
  expect tab.is_visible("JD 33.000 left over")
}

type Exit = enter | other_screen | back | forward | reload | close

// What's saved after typing in a field, and then leaving it in this way.
fn saved_after(field: Field, exit: Exit) -> Text? {
  tab = open_with(small_plan(), screen: :packing)
  tab.click(role(:tab, field.screen.label))
  tab.click(role(:tab, "Packing lists"))
  tab.back()
  tab.type(field.label, "17")
  match exit {
    :enter => tab.press("enter")
    :other_screen => tab.click(role(:tab, "Packing lists"))
    :back => tab.back()
    :forward => tab.forward()
    :reload => tab.reload()
    :close => {}
  }

  tab.close()
  reopened = open_tab("/")
  saved = reopened.stored(:local, "winter-kits")
  reopened.close()
  saved
}

test "whatever is typed is kept, however its field is left" {
  set_time_limit(5m)
  field = each(Field.all)
  entered = saved_after(field, :enter)
  expect entered != json.encode(small_plan())
  for exit in Exit.all[1..] { expect saved_after(field, exit) == entered }
}

test "changes are undone and redone, by the buttons or the keys" {
  tab = open_with(small_plan())
  enter(tab, "Budget", "4600")
  enter(tab, "Budget", "4700")
  tab.click("Undo")
  expect tab.is_visible("JD 33.000 left over")
  tab.press("control+z")
  expect tab.is_visible("JD 433.000 left over") and tab.is_disabled("Undo")
  tab.press("control+shift+z")
  tab.click("Redo")
  expect tab.is_visible("JD 133.000 left over") and tab.is_disabled("Redo")
}

test "just the last 200 changes can be undone" {
  set_time_limit(5m)
  tab = open_tab("/")
  for budget in 1..=201 { enter(tab, "Budget", "{budget}") }
  for _ in 0..200 { tab.click("Undo") }
  expect tab.is_disabled("Undo") and tab.value("Budget") == "1.000"
}

test "a change that's refused says why, and leaves nothing to undo" {
  tab = open_with(small_plan())
  enter(tab, "Name of the order", "  ")
  expect tab.is_visible("A name can't be blank.")
  expect tab.value("Name of the order") == "Small plan" and tab.is_disabled("Undo")
}

const allowed: List<(Field, Text, List<Text>)> = [
  (:budget, "a budget from 0 to 999,999,999, with up to three decimals", ["1000000000", "7.1255"]),
  (:reserve, "a whole number from 0 to 50", ["51", "2.5"]),
  (:limit, "a whole number from 1 to 20", ["0", "21", "2.5"]),
  (:count, "a whole number from 0 to 1,000,000", ["1000001", "2.5"]),
  (:price, "a price from 0 to 999.999, with up to three decimals", ["1000", "7.1255", ""]),
  (:rate, "a number from 0 to 50, with up to two decimals", ["51", "0.125"]),
  (:stock, "a whole number from 0 to 10,000,000", ["10,000,001", "2.5"]),
  (:bale, "a whole number from 1 to 1,000", ["0", "1,001", "2.5"]),
  (:quantity, "a whole number from 0 to 99", ["100", "2.5", ""]),
  (:packing, "a price from 0 to 999.999, with up to three decimals", ["1000", "7.1255", ""]),
]

test "a number that's refused changes nothing, and the page says what its field allows" {
  (field, range, wrong) = each(allowed)
  tab = open_with(small_plan(), screen: field.screen)
  before = tab.value(field.label)
  for typed in wrong + ["-1", "1,2", "many"] {
    enter(tab, field.label, typed)
    expect tab.count(css(".toast")) == 1 and tab.is_visible("Enter {range}.")
    expect tab.value(field.label) == before and tab.is_disabled("Undo")
    wait(10s)
  }
}

test "a decimal comma is read just where the browser's language has one" {
  (language, expected) =
    each(("fr", "7.250"), ("de", "7.250"), ("en", "14.000"), ("ar-JO", "14.000"))
  tab = open_blank_tab()
  tab.set_language(language)
  tab.visit("/?screen=needs")
  enter(tab, "Mattress price", "7,25")
  expect tab.value("Mattress price") == expected
}

test "two tabs share the plan, and one can't undo over the other's work" {
  first = open_with(small_plan())
  second = open_tab("/")
  first.type("Name of the order", "Half typed")
  enter(second, "Budget", "4600")
  first.press("enter")
  expect second.value("Name of the order") == "Half typed" and second.is_disabled("Undo")
  first.click("Undo")
  expect first.is_visible("JD 33.000 left over") and first.is_disabled("Undo")
}

test "a saved plan that's damaged is reported" {
  tab = open_with(small_plan())
  expect tab.count(css(".screen > [role=alert]")) == 0
  tab.store(:local, "winter-kits", "\{")
  tab.reload()
  expect tab.count(css(".screen > [role=alert]")) == 1
}

test "the example stands in for a plan that's cut short, which is set aside at the next edit" {
  cut_short = `{"title":"Cut`
  notice = "The plan that was saved in this browser couldn't be read, so this is the example."
  tab = open_blank_tab()
  tab.store(:local, "winter-kits", cut_short)
  tab.visit("/")
  expect ticker(tab)[0] == "JD 395,280.000" and tab.is_visible(notice)
  enter(tab, "Budget", "400000")
  expect not tab.is_visible(notice) and tab.stored(:local, "winter-kits.unread") == cut_short
}

test "a plan that an earlier page let in with shared names and an unlisted item is mended" {
  tab = open_with(small_plan(), screen: :kits)
  tab.store(:local, "winter-kits", flawed_first_layout)
  tab.reload()
  expect ticker(tab) == ["JD 4,567.000", "Within budget", "All covered"]
  expect tab.is_visible("Remove Home kit") and tab.is_visible("Remove Home kit 1")
  tab.click(role(:tab, "Needs"))
  tab.click("Add an item")
  expect tab.texts(css(".badge")) == ["In no kit"]
}

test "when the browser can't save, the planner is told" {
  tab = open_with(small_plan())
  tab.set_storage_full(true)
  enter(tab, "Budget", "4600")
  expect tab.is_visible("JD 33.000 left over") and tab.screen().contains("be saved")
}

test "a planner makes an order from nothing, by following the steps" {
  tab = open_tab("/")
  tab.click("start your own plan")
  tab.click("Replace")
  expect tab.texts(css("h1")) == ["Start an order"]

  tab.click("Count the households")
  tab.click("Add a site")
  enter(tab, "3 adults, 4 children", "10")
  expect ticker(tab) == ["JD 0.000", "No needs listed"]
  tab.back()

  expect tab.is_visible("Count the households (done)") and tab.is_visible("no needs are listed yet")
  tab.click("List the needs")
  tab.click("Add an item")
  enter(tab, "Name of Item 1", "Blanket")
  enter(tab, "Blanket price", "6")
  enter(tab, "Blanket per person", "1")
  expect ticker(tab) == ["JD 0.000", "10 households not covered"]
  tab.back()

  tab.click("Add it to a kit")
  tab.click("Add a kit")
  enter(tab, "Blanket in Kit 1", "3")
  tab.click(role(:tab, "Order"))
  expect rows(tab, "#type-table") == ["3 adults, 4 children 10 3 × Kit 1 54.000 1 Covered"]
  expect ticker(tab) == ["JD 540.000", "All covered"] and tab.count(css(".steps")) == 0
}

test "nothing that's clicked or typed breaks the page" {
  set_time_limit(5m)
  open_with(small_plan(), screen: each(Screen.all)).run_random_steps(60)
}

test "every screen fits a phone" {
  set_time_limit(120s)
  tab = open_tab("/")
  tab.resize(360, 740)
  for screen in Screen.all {
    tab.click(role(:tab, screen.label))
    expect not tab.overflows_horizontally(css("html"))
  }
}

test "every column fits on a tablet, and the order's fit on paper" {
  set_time_limit(120s)
  full = with_supply(stocked_example(), "Mattress", stock: 10_000_000, bale: 1000)
  tab = open_with(full, screen: each(Screen.order, Screen.needs))
  for width in [820, 1024] {
    tab.resize(width, 1000)
    expect not tab.overflows_horizontally(css(".many-columns, input.figure"))
  }

  tab.click(role(:tab, "Order"))
  tab.resize(700, 1000)
  tab.set_printing(true)
  expect not tab.overflows_horizontally(css(".many-columns"))
}

test "a short screen's background reaches the bottom of the window" {
  set_time_limit(120s)
  tab = open_with(small_plan(), screen: :needs)
  tab.resize(1280, 1200)
  body = tab.bounding_box(css("body"))
  expect body.y == 0.0 and body.height == 1200.0
}

test "the budget's field shows all its decimals, on a phone or a wider screen" {
  set_time_limit(120s)
  tab = open_with(Plan { ..small_plan(), budget: 1_380_000.125 })
  for width in [360, 430, 768, 1024, 1280] {
    tab.resize(width, 740)
    expect not tab.overflows_horizontally("Budget")
  }
}

test "a kit's buttons stay where they are as the gap with the missing goods comes and goes" {
  set_time_limit(120s)
  tab = open_with(example_without_boots(380_000), screen: :kits)
  tab.resize(each(1024, 1280), 900)
  more = "One Winter boots more in Small kit"
  before = tab.bounding_box(more)
  tab.click(more)
  expect ticker(tab).last() == "All covered" and tab.bounding_box(more) == before
}

// Every name is as long as it may be, and a kit has been changed and leaves a need uncovered. The
// families are over the limit on parcels.
fn with_longest_names(filler: Str, endings: [Text]) -> Plan {
  name = "{filler.repeat(119).first_bytes(118)}-"
  short = small_plan()
  kits = short.kits.map(kit => Kit { ..kit, name: "{name}{endings[kit.id]}" })
  Plan {
    title: name,
    items: short.items.map(item => Item { ..item, name: "{name}{endings[item.id]}" }),
    kits: kits[..2],
    sites: short.sites.map(site => Site { ..site, name: "{name}{endings[site.id]}" }),
    reserve: 5,
    parcel_limit: 2,
    earlier_kits: kits,
  }
}

// On the other two screens, names are in fields, which scroll their own text.
test "no name covers a figure, or pushes one out of sight, on a screen or on paper" {
  set_time_limit(5m)
  endings = each("0 1 2 3 4 5 6", "a b c d e f g").words().list().map(word => "{word}")
  tab = open_with(
    with_longest_names(each("W", "Warm kit "), endings),
    screen: each(Screen.order, Screen.kits, Screen.packing),
  )

  for width in [360, 1280] {
    tab.resize(width, 800)
    expect not tab.overflows_horizontally(css("html, .panel, .sheet, .data-table, td, p"))
  }

  tab.resize(700, 800)
  tab.set_printing(true)
  expect not tab.overflows_horizontally(css(".panel, .data-table, td, p"))
}
