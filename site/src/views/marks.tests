import test_tabs { css, role }
import ../rules/example { example_plan }
import ./browsing { enter, open_with }

with test_tabs

test "a name with a digit is framed apart from its count, on the order and the lists" {
  set_time_limit(120s)
  tab = open_with(example_plan(), screen: :kits)
  enter(tab, "Name of Large kit", "طرد 3")
  enter(tab, "Name of Child pack", "حزمة 5")
  enter(tab, "Name of Small kit", "2 person kit")
  tab.click(role(:tab, "Needs"))
  enter(tab, "Name of Thermal blanket", "بطانية 2")

  tab.click(role(:tab, "Order"))
  expect tab.texts(css("#kit-table .framed")) == ["2 person kit", "طرد 3", "حزمة 5"]
  expect tab.texts(css("#item-table .framed")) == ["بطانية 2"]
  expect tab.texts(css("#type-table tr:first-child .framed")) == ["2 person kit"]
  expect tab.is_visible(css(".kit-name:not(:has(.framed))", text: "1 × Family kit"))

  tab.click("2 adults, 6 children")
  expect tab.texts(css("dialog .parcels")) == ["1 × طرد 3 + 2 × حزمة 5"]
  expect tab.texts(css("dialog .framed")) == ["طرد 3", "حزمة 5", "بطانية 2"]
  tab.press("escape")

  tab.click(role(:tab, "Packing lists"))
  for is_printing in [false, true] {
    tab.set_printing(is_printing)
    expect tab.is_visible(css(".quantity:has(.framed)", text: "9 × بطانية 2,"))
    expect Set.of(tab.texts(css(".handout .framed"))) == Set.of(["2 person kit", "طرد 3", "حزمة 5"])
  }
}
