import test_tabs { BrowserTab, css, role }
import ../rules/samples { small_plan }
import ./browsing { enter, open_with, ticker }

with test_tabs

fn open_households() -> BrowserTab {
  tab = open_with(small_plan())
  tab.click(role(:tab, "Households"))
  tab
}

fn sites(tab: BrowserTab) -> List<Text> { tab.texts(css(".sites [role=tab] > *")) }

test "each site shows its own counts, with a field for every makeup" {
  tab = open_households()
  expect sites(tab) == ["North", "14", "South", "27"]
  expect tab.count(css("#household-grid input")) == 90
  expect tab.is_visible("14 households, 54 people")
  expect ["1 adult", "2 adults", "2 adults, 3 children"].map(field => tab.value(field))
    == ["4", "", "10"]
  tab.click(css("bdi", text: "South"))
  expect ["1 adult", "2 adults", "2 adults, 3 children"].map(field => tab.value(field))
    == ["", "7", "20"]
}

test "a commoner makeup has a darker field" {
  tab = open_households()
  shades = ["2 adults", "1 adult", "2 adults, 3 children"].map(
    field => tab.attribute(field, "style") else ""
  )
  expect shades == ["--shade: 0%;", "--shade: 28%;", "--shade: 55%;"]
}

test "a count changes the order, and a blank is zero" {
  tab = open_households()
  expect ticker(tab) == ["JD 4,567.000", "Within budget", "All covered"]

  // Each of these gets a home kit, five lots of bedding and twelve child packs, for 269.
  enter(tab, "12 children", "2")
  expect ticker(tab) == ["JD 5,105.000", "JD 105.000 short", "All covered"]
  enter(tab, "1 adult", "")
  expect ticker(tab)[0] == "JD 4,857.000" and sites(tab)[1] == "12"
}

test "a count that's still being typed goes to its own site when another is chosen" {
  tab = open_households()
  tab.type("2 adults", "5")
  tab.click(css("bdi", text: "South"))
  expect sites(tab) == ["North", "19", "South", "27"]
}

test "the sites together can have a million households, and no more" {
  tab = open_households()
  enter(tab, "1 adult", "999964")
  expect tab.is_visible("A plan can have up to 1,000,000 households.")
    and tab.value("1 adult") == "4"
  enter(tab, "1 adult", "999963")
  expect sites(tab)[1] == "999,973"
}

test "a site is added, named, removed and returned by Undo" {
  tab = open_households()
  tab.click("Add a site")
  expect tab.is_focused("Name of the site") and tab.value("Name of the site") == "Site 1"
  enter(tab, "Name of the site", "north")
  expect tab.is_visible("“north” is already in use.")
  enter(tab, "Name of the site", "Irbid")
  enter(tab, "2 adults", "3")
  tab.click("Remove Irbid")
  expect sites(tab).size == 4 and ticker(tab)[0] == "JD 4,567.000"
  tab.click("Undo")
  expect sites(tab)[4..] == ["Irbid", "3"] and ticker(tab)[0] == "JD 4,753.000"
}

test "with no sites, nobody is said to be covered" {
  tab = open_households()
  tab.click("Remove North")
  tab.click("Remove South")
  expect tab.count(css(".empty")) == 1 and ticker(tab) == ["JD 0.000", "Within budget"]
}

test "a reload stays on the screen, and Back returns to the last one" {
  tab = open_households()
  tab.reload()
  expect tab.texts(css("h1")) == ["Households"]
  tab.back()
  expect tab.texts(css("h1")) == ["Winter supplies for 41 households"]
}

test "a count that's still being typed is kept when Back is pressed" {
  tab = open_households()
  tab.type("2 adults", "5")
  tab.back()
  expect tab.texts(css("h1")) == ["Winter supplies for 46 households"]
}
