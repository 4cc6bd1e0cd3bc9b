import json
import test_tabs { css, role }
import ../rules/goods { Item }
import ../rules/plan { Plan }
import ../rules/samples { small_plan }
import ./browsing { enter, open_with, rows, ticker }

with test_tabs

test "the sample household shows how the three amounts add up" {
  tab = open_with(small_plan(), screen: :needs)
  expect tab.texts(css(".sample-need")) == ["5", "3", "1"]
  enter(tab, "Blanket per person", "0.5")
  enter(tab, "Blanket per child", "2")
  enter(tab, "Blanket per home", "10")
  expect tab.texts(css(".sample-need")) == ["19", "3", "1"]
  tab.reload()
  expect ["person", "child", "home"].map(per => tab.value("Blanket per {per}"))
    == ["0.50", "2.00", "10.00"]
  tab.type("Sample household", "1 adult")
  expect tab.texts(css(".sample-need")) == ["11", "0", "1"]
}

test "a price or a need changes the order" {
  tab = open_with(small_plan(), screen: :needs)
  enter(tab, "Heater price", "41.5")
  expect ticker(tab)[0] == "JD 4,628.500"
  enter(tab, "Coat per child", "")
  expect ticker(tab)[0] == "JD 3,863.500"
}

test "stock is read in any digits, cleared by a blank, and brought back by Undo" {
  tab = open_with(small_plan(), screen: :needs)
  enter(tab, "Blanket in stock", each("3,000", "٣٠٠٠"))
  expect tab.value("Blanket in stock") == "3,000" and tab.value("Coat in stock") == ""
  enter(tab, "Blanket in stock", "")
  expect tab.stored(:local, "winter-kits") == json.encode(small_plan())
  tab.click("Undo")
  expect tab.value("Blanket in stock") == "3,000"
}

test "a blank bale is single pieces" {
  tab = open_with(small_plan(), screen: :needs)
  enter(tab, "Coat bale of", "12")
  expect tab.value("Coat bale of") == "12" and tab.value("Blanket bale of") == ""
  enter(tab, "Coat bale of", "")
  expect tab.stored(:local, "winter-kits") == json.encode(small_plan())
}

test "a new need leaves everyone uncovered, since it's in no kit" {
  tab = open_with(small_plan(), screen: :needs)
  tab.click("Add an item")
  expect tab.is_focused("Name of Item 1")
  enter(tab, "Name of Item 1", "Coat")
  expect tab.is_visible("“Coat” is already in use.")
  enter(tab, "Name of Item 1", "Lamp")
  expect tab.value("Lamp per home") == "1.00" and tab.texts(css(".badge")) == ["In no kit"]
  expect tab.value("Lamp in stock") == "" and tab.value("Lamp bale of") == ""
  expect ticker(tab)[2] == "41 households not covered"
}

test "an item that's added after one is removed doesn't take its place in the kits" {
  tab = open_with(small_plan(), screen: :needs)
  tab.click("Remove Heater")
  expect ticker(tab) == ["JD 2,886.000", "Within budget", "All covered"]
  tab.click("Add an item")
  tab.click(role(:tab, "Order"))
  expect rows(tab, "#item-table")[2] == "Item 1 41 – 41 – – – 0 0.000 –"
}

test "there can be twenty items" {
  items = List.filled_by(19, id => Item { id, name: "Thing {id}" })
  tab = open_with(Plan { ..small_plan(), items }, screen: :needs)
  tab.click("Add an item")
  tab.click("Add an item")
  expect tab.is_visible("A plan can have up to 20 items.") and rows(tab, "#needs-table").size == 20
}
