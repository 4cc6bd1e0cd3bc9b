import test_tabs { BrowserTab, css, open_tab, role }
import ../rules/plan { Plan }
import ../rules/samples { limited_example, small_plan, tangled_plan }
import ./browsing { enter, open_with, rows, ticker }

with test_tabs

const field = "Most parcels per household"

fn row_of(tab: BrowserTab, makeup: Str) -> Text {
  rows(tab, "#type-table").first_where(row => row.starts_with(makeup)) else panic("it has no row")
}

test "a limit of 4 changes the mixes, the order, the budget's verdict and the lists" {
  tab = open_tab("/")
  kept = row_of(tab, "2 adults, 3 children")
  expect kept.contains("1 × Family kit + 1 × Bed pack + 1 × Child pack + 1 × Fuel pack")
  enter(tab, field, "4")
  expect row_of(tab, "2 adults, 3 children") == kept
  expect row_of(tab, "2 adults, 4 children")
    == "2 adults, 4 children 229 1 × Large kit 275.500 7 Covered"
  expect tab.texts(css("#kit-table td:nth-child(2)"))
    == ["578", "765", "564", "541", "1,042", "341"]
  expect tab.texts(css(".figures dd"))[..5]
    == ["JD 405,478.500", "for 3,831 parcels", "JD", "JD 25,478.500 short", "7,090 items"]
  expect ticker(tab) == ["JD 405,478.500", "JD 25,478.500 short", "All covered"]
  expect tab.count(css(".over-limit, .parcels .warning")) == 0
  tab.click(role(:tab, "Packing lists"))
  expect tab.texts(css(".sheet h2, .sheet .size b")) == [
    "Zaatari camp", "1,732 parcels",
    "Azraq camp", "1,049 parcels",
    "Mafraq", "548 parcels",
    "East Amman", "502 parcels",
  ]
}

test "the limit starts blank, and can be entered in any digits, cleared and brought back" {
  tab = open_tab("/")
  expect tab.value(field) == ""
  enter(tab, field, "٤")
  expect tab.value(field) == "4" and ticker(tab)[0] == "JD 405,478.500"
  enter(tab, field, "")
  expect tab.value(field) == "" and ticker(tab)[0] == "JD 395,280.000"
  tab.click("Undo")
  expect tab.value(field) == "4" and ticker(tab)[0] == "JD 405,478.500"
}

test "with a limit, a mix is only called the cheapest within it" {
  tab = open_with(limited_example(7))
  tab.click("4 adults, 8 children")
  expect tab.texts(css("dialog .parcels")) == ["1 × Family kit + 1 × Large kit + 2 × Child pack"]
  expect tab.texts(css(".verdict")) == [
    "JD 488.500 each, and JD 3,419.500 for 7 households. No mix within the limit of 7 parcels meets the same needs for less.",
  ]
}

test "households that can't be kept within the limit stay covered, and are marked as over it" {
  tab = open_with(small_plan())
  enter(tab, field, "2")
  expect tab.texts(css(".over-limit")) == [
    "30 households will get more than 2 parcels."
      + " No mix within the limit meets their needs, so they get the fewest parcels that do."
      + " Nobody's allowance has been reduced to fit it.",
  ]
  mix = "1 × Home kit + 2 × Bedding + 3 × Child pack (4 over the limit)"
  expect tab.texts(css("#type-table .parcels")) == ["1 × Home kit", "1 × Home kit", mix]
  expect ticker(tab)
    == ["JD 4,567.000", "Within budget", "All covered", "30 households over the parcel limit"]
  tab.click(role(:tab, "Packing lists"))
  expect rows(tab, ".handout")[..2] == ["1 adult 4 1 × Home kit", "2 adults, 3 children 10 {mix}"]
}

test "with a limit of 1, a family of twelve gets two parcels, and not its usual eight" {
  tab = open_with(limited_example(1))
  tab.click("4 adults, 8 children")
  expect tab.texts(css("dialog .parcels")) == ["2 × Large kit (1 over the limit)"]
  expect tab.texts(css(".verdict")) == [
    "JD 551.000 each, and JD 3,857.000 for 7 households. No mix meets the same needs with fewer parcels, or with as few for less.",
  ]
}

test "a search that's cut short says so, and doesn't say that the limit can't be kept" {
  tab = open_with(Plan { ..tangled_plan(1, 16), parcel_limit: 10 })
  expect tab.has_text(css(".unsure"), "For 1 type of household")
  expect tab.has_text(css(".over-limit"), "so one within the limit may exist.")
  expect not tab.has_text(css(".over-limit"), "No mix within the limit")
  tab.click("2 adults, 3 children")
  expect tab.has_text(css(".verdict"), "a cheaper one may exist, or one with fewer parcels.")
}
