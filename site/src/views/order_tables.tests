import test_tabs { BrowserTab, css, open_tab }
import ../rules/samples { small_plan }
import ./browsing { open_with }

with test_tabs

fn sorted_by(tab: BrowserTab, table: Str, heading: Str, clicks: Int = 1) -> List<Text> {
  for _ in 0..clicks { tab.click(css("{table} th button", text: heading)) }
  tab.texts(css("{table} td:first-child"))
}

test "the example's tables sort by a name, by a count and by the size of a household" {
  tab = open_tab("/")
  expect sorted_by(tab, "#kit-table", "Kit")
    == ["Bed pack", "Child pack", "Family kit", "Fuel pack", "Large kit", "Small kit"]
  expect sorted_by(tab, "#kit-table", "Parcels in all")
    == ["Large kit", "Small kit", "Fuel pack", "Bed pack", "Family kit", "Child pack"]
  expect sorted_by(tab, "#item-table", "Pieces to buy", clicks: 2)[..2]
    == ["Wool socks", "Thermal blanket"]
  expect sorted_by(tab, "#type-table", "Household", clicks: 2)[..2]
    == ["4 adults, 8 children", "4 adults, 6 children"]
}

test "a column of money sorts by its amounts" {
  tab = open_with(small_plan())
  (table, heading, cheapest_first) = each(
    ("#kit-table", "JD each", ["Child pack", "Bedding", "Home kit"]),
    ("#kit-table", "JD for households", ["Child pack", "Bedding", "Home kit"]),
    ("#item-table", "JD in all", ["Coat", "Heater", "Blanket"]),
    ("#type-table", "JD each", ["1 adult", "2 adults", "2 adults, 3 children"]),
  )
  expect sorted_by(tab, table, heading) == cheapest_first.map(name => "{name}")
}
