import test_tabs { BrowserTab, css, open_tab }

with test_tabs

fn sorted_by(tab: BrowserTab, table: Str, heading: Str, clicks: Int = 1) -> List<Text> {
  for _ in 0..clicks { tab.click(css("{table} th button", text: heading)) }
  tab.texts(css("{table} td:first-child"))
}

test "the example's tables sort by a name, by a count and by the size of a household" {
  tab = open_tab("/")
  expect sorted_by(tab, "#kit-table", "Kit")
    == ["Bed pack", "Child pack", "Family kit", "Fuel pack", "Large kit", "Small kit"]
  expect sorted_by(tab, "#kit-table", "Parcels in all")
    == ["Large kit", "Small kit", "Fuel pack", "Bed pack", "Family kit", "Child pack"]
  expect sorted_by(tab, "#item-table", "Pieces to buy", clicks: 2)[..2]
    == ["Wool socks", "Thermal blanket"]
  expect sorted_by(tab, "#type-table", "Household", clicks: 2)[..2]
    == ["4 adults, 8 children", "4 adults, 6 children"]
}
