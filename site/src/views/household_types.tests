import test_tabs { css }
import ../rules/goods { Item, Kit }
import ../rules/plan { Plan }
import ../rules/samples { bedding, home_kit, north, small_plan }
import ./browsing { open_with, rows }

with test_tabs

test "each type of household is listed with its kits" {
  tab = open_with(small_plan())
  expect rows(tab, "#type-table") == [
    "1 adult 4 1 × Home kit 62.000 1 Covered",
    "2 adults 7 1 × Home kit 62.000 – Covered",
    "2 adults, 3 children 30 1 × Home kit + 2 × Bedding + 3 × Child pack 129.500 1 Covered",
  ]
  expect (tab.count(css("#type-table .adult")), tab.count(css("#type-table .child"))) == (5, 3)
}

test "sorting keeps each household with its own kits" {
  tab = open_with(small_plan())
  tab.click("How many")
  tab.click("How many")
  expect rows(tab, "#type-table")[0]
    == "2 adults, 3 children 30 1 × Home kit + 2 × Bedding + 3 × Child pack 129.500 1 Covered"
}

test "a household that lacks one item isn't covered, and unpacking shows why" {
  tab = open_with(Plan { ..small_plan(), kits: [home_kit, bedding] })
  expect tab.texts(css("#type-table .badge")) == ["Covered", "Covered", "Not covered"]
  tab.click("2 adults, 3 children")
  expect tab.texts(css("dialog .badge")) == ["Not covered"]
  expect tab.texts(css(".needs li"))
    == ["Blanket needs 5, gets 6", "Coat needs 3, gets 0", "Heater needs 1, gets 1"]
  expect ["met", "spare", "missing"].map(kind => tab.count(css(".dots .{kind}"))) == [6, 1, 3]
  expect tab.texts(css(".verdict")) == [
    "JD 104.000 each, and JD 3,120.000 for 30 households. No mix of these kits meets the same needs for less.",
  ]
  tab.press("escape")
  expect tab.count(css("dialog")) == 0
}

test "when the search is cut short, needs are still met, and it isn't called the cheapest" {
  set_time_limit(120s)
  expect open_with(small_plan()).count(css(".unsure")) == 0

  // The needs are odd and every kit is even, so no mix is exact and few can be ruled out.
  items = [Item { id: 1, name: "Candle", price: 1, per_person: 41 }]
  kits = List.filled_by(16, id => {
    var kit = Kit { id, name: "Box {id}" }
    kit.put(1, 2 + 2 * id)
    kit
  })

  tab = open_with(Plan { ..small_plan(), items, kits, sites: [north] })
  expect tab.texts(css("#type-table .badge")) == ["Covered", "Covered"]
  expect tab.has_text(css(".unsure"), "For 1 type of household")
  tab.click("2 adults, 3 children")
  expect tab.has_text(css(".verdict"), "a cheaper one may exist")
}
