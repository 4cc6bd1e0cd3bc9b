import test_tabs { BrowserTab, css, open_tab, role }
import ../rules/samples { limited_example }
import ./browsing { enter, open_with, rows, ticker }

with test_tabs

const field = "Most parcels per household"

fn row_of(tab: BrowserTab, makeup: Str) -> Text {
  rows(tab, "#type-table").first_where(row => row.starts_with(makeup)) else panic("it has no row")
}

test "a limit of 4 changes the mixes, the order, the budget's verdict and the lists" {
  tab = open_tab("/")
  kept = row_of(tab, "2 adults, 3 children")
  expect kept.contains("1 × Family kit + 1 × Bed pack + 1 × Child pack + 1 × Fuel pack")
  enter(tab, field, "4")
  expect row_of(tab, "2 adults, 3 children") == kept
  expect row_of(tab, "2 adults, 4 children")
    == "2 adults, 4 children 229 1 × Large kit 275.500 7 Covered"
  expect tab.texts(css("#kit-table td:nth-child(2)"))
    == ["578", "765", "564", "541", "1,042", "341"]
  expect tab.texts(css(".figures dd"))[..5]
    == ["JD 405,478.500", "for 3,831 parcels", "JD", "JD 25,478.500 short", "7,090 items"]
  expect ticker(tab) == ["JD 405,478.500", "JD 25,478.500 short", "All covered"]
  tab.click(role(:tab, "Packing lists"))
  expect tab.texts(css(".sheet h2, .sheet .size b")) == [
    "Zaatari camp", "1,732 parcels",
    "Azraq camp", "1,049 parcels",
    "Mafraq", "548 parcels",
    "East Amman", "502 parcels",
  ]
}

test "the limit starts blank, and can be entered in any digits, cleared and brought back" {
  tab = open_tab("/")
  expect tab.value(field) == ""
  enter(tab, field, "٤")
  expect tab.value(field) == "4" and ticker(tab)[0] == "JD 405,478.500"
  enter(tab, field, "")
  expect tab.value(field) == "" and ticker(tab)[0] == "JD 395,280.000"
  tab.click("Undo")
  expect tab.value(field) == "4" and ticker(tab)[0] == "JD 405,478.500"
}

test "with a limit, a mix is only called the cheapest within it" {
  tab = open_with(limited_example(7))
  tab.click("4 adults, 8 children")
  expect tab.texts(css("dialog .parcels")) == ["1 × Family kit + 1 × Large kit + 2 × Child pack"]
  expect tab.texts(css(".verdict")) == [
    "JD 488.500 each, and JD 3,419.500 for 7 households. No mix within the limit of 7 parcels meets the same needs for less.",
  ]
}
