import json
import test_tabs { BrowserTab, css }
import ../rules/plan { Plan }
import ../rules/samples { bedding, blanket, heater, home_kit, small_plan }
import ./browsing { enter, open_with, ticker }

with test_tabs

fn footers(tab: BrowserTab) -> List<Text> { tab.texts(css(".kit footer > *")) }

test "each kit shows its contents, its price and how many to pack" {
  tab = open_with(small_plan(), screen: :kits)
  expect ["Blanket", "Coat", "Heater"].map(item => tab.value("{item} in Home kit"))
    == ["2", "0", "1"]
  expect footers(tab)
    == ["JD 62.000", "41 to pack", "JD 21.000", "60 to pack", "JD 8.500", "90 to pack"]
}

test "with one more blanket in the bedding, a family needs only one lot" {
  tab = open_with(small_plan(), screen: :kits)
  tab.click("One Blanket more in Bedding")
  expect footers(tab)[2..4] == ["JD 31.000", "30 to pack"]
  expect ticker(tab)[0] == "JD 4,237.000"
}

test "taking out the only heater leaves everyone uncovered" {
  tab = open_with(small_plan(), screen: :kits)
  tab.click("One Heater less in Home kit")
  expect ticker(tab)[2] == "41 households not covered"
  expect tab.is_disabled("One Heater less in Home kit")
}

test "a button that's pressed after typing counts from what was typed" {
  tab = open_with(small_plan(), screen: :kits)
  tab.type("Blanket in Bedding", "7")
  tab.click("One Blanket more in Bedding")
  tab.click("One Blanket more in Bedding")
  expect tab.value("Blanket in Bedding") == "9"
}

test "a new pack is used once it saves money, and can be removed" {
  tab = open_with(small_plan(), screen: :kits)
  tab.click("Add a pack")
  expect tab.is_focused("Name of Pack 1") and footers(tab)[6..] == ["JD 0.000", "Nobody gets this"]
  enter(tab, "Name of Pack 1", "Bedding")
  expect tab.is_visible("“Bedding” is already in use.")
  enter(tab, "Name of Pack 1", "Spare")
  enter(tab, "Packing for Spare", "0.75")
  tab.click("One Blanket more in Spare")
  expect footers(tab)[6..] == ["JD 10.750", "30 to pack"] and ticker(tab)[0] == "JD 4,259.500"
  tab.click("Remove Spare")
  expect ticker(tab)[0] == "JD 4,567.000"
}

test "an item that another tab has just removed can't be put in a kit" {
  tab = open_with(small_plan(), screen: :kits)
  without_coats = Plan { ..small_plan(), items: [blanket, heater], kits: [home_kit, bedding] }
  tab.store(:local, "winter-kits", json.encode(without_coats), is_heard: false)
  tab.click("One Coat more in Bedding")
  expect tab.is_visible("That has just been removed from the plan.")
  expect tab.stored(:local, "winter-kits") == json.encode(without_coats)
}

test "there can be sixteen kits and packs" {
  tab = open_with(small_plan(), screen: :kits)
  for _ in 0..14 { tab.click("Add a kit") }
  expect tab.is_visible("A plan can have up to 16 kits and packs.") and tab.count(css(".kit")) == 16
}
