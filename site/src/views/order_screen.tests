import test_tabs { BrowserTab, css, open_blank_tab, open_tab, role }
import ../rules/goods { Stock }
import ../rules/plan { Plan }
import ../rules/samples {
  bedding, dearest_plan, example_without_boots, home_kit, small_plan, stocked_example, tangled_plan,
  with_supply,
}
import ../screens { Screen }
import ./browsing { enter, open_with, rows, ticker }

with test_tabs

test "a first visit shows the example" {
  expect open_tab("/").texts(css("h1")) == ["Winter supplies for 1,861 households"]
}

test "the order shows its totals, its kits and its goods" {
  tab = open_with(small_plan())
  expect tab.is_visible(
    "168 people at 2 sites. Each type of household gets a low-cost mix of kits."
  )
  expect tab.texts(css(".figures dd")) == [
    "JD 4,567.000", "for 191 parcels",
    "JD", "JD 433.000 left over",
    "34 items", "worth JD 340.000",
    "41 of 41", "every listed need is met",
  ]
  expect rows(tab, "#kit-table") == [
    "Home kit 41 – 41 62.000 2,542.000",
    "Bedding 60 – 60 21.000 1,260.000",
    "Child pack 90 – 90 8.500 765.000",
  ]
  expect rows(tab, "#item-table") == [
    "Blanket 168 34 – – – 202 × 1 202 2,020.000 –",
    "Coat 90 – – – – 90 × 1 90 720.000 –",
    "Heater 41 – – – – 41 × 1 41 1,640.000 –",
  ]
  expect tab.texts(css(".alert b")) == ["The budget is enough."]
}

test "the tables give the reserve, the stock, the bales and what's left in store" {
  tab = open_with(stocked_example())
  expect tab.texts(css("#kit-table th")) == [
    "Kit", "For households", "For the reserve", "Parcels in all", "JD each", "JD for households",
  ]
  expect rows(tab, "#kit-table") == [
    "Small kit 563 29 592 127.500 71,782.500",
    "Family kit 986 50 1,036 184.500 181,917.000",
    "Large kit 312 16 328 275.500 85,956.000",
    "Bed pack 846 43 889 33.000 27,918.000",
    "Child pack 1,608 81 1,689 14.250 22,914.000",
    "Fuel pack 639 32 671 7.500 4,792.500",
  ]
  expect tab.texts(css("#item-table th")) == [
    "Item", "Needed", "Surplus", "Missing", "For the reserve",
    "From stock", "Bales", "Pieces to buy", "JD in all", "Left in store",
  ]
  expect rows(tab, "#item-table") == [
    "Thermal blanket 10,258 2,410 – 646 3,000 516 × 20 10,320 77,400.000 6",
    "Mattress 4,629 – – 236 – 4,865 × 1 4,865 68,110.000 –",
    "Child's coat 4,828 – – 245 – 5,073 × 1 5,073 55,803.000 –",
    "Wool socks 16,794 3,246 – 1,020 – 176 × 120 21,120 26,400.000 60",
    "Gas heater 1,861 – – 95 400 1,556 × 1 1,556 74,688.000 –",
    "Gas refill 6,534 – – 333 – 6,867 × 1 6,867 48,069.000 –",
    "Plastic sheet 1,861 – – 95 – 1,956 × 1 1,956 12,714.000 –",
  ]
  tab.click(role(:tab, "Kits"))
  expect tab.texts(css(".kit footer .muted"))[..2] == ["592 to pack", "1,036 to pack"]
}

test "the dearest order is shown to the fils" {
  set_time_limit(120s)
  tab = open_with(dearest_plan())
  enter(tab, "Budget", "0.001")
  expect ticker(tab)[..2]
    == ["JD 12,399,987,600,000,000.000", "JD 12,399,987,599,999,999.999 short"]
}

test "the bar draws each part of the cost against the budget" {
  tab = open_with(small_plan())
  expect tab.texts(css(".legend li"))
    == ["Needed goods JD 4,040.000", "Surplus JD 340.000", "Packing JD 187.000"]
  expect tab.attribute(css(".part.needed"), "style") == "width: 80.8%;"
  expect tab.attribute(css(".part.spare"), "style") == "width: 6.8%;"
  expect tab.attribute(css(".part.packing"), "style") == "width: 3.74%;"
  expect tab.attribute(css(".beyond-budget"), "style") == "left: 100%;"
}

test "the bar draws what's to pay, and leaves out the stock" {
  tab = open_with(stocked_example())
  expect tab.texts(css(".legend li")) == [
    "Needed goods to buy JD 321,304.000",
    "Surplus to buy JD 22,132.500",
    "Reserve goods to buy JD 19,627.500",
    "Rounding up to bales JD 120.000",
    "Packing JD 10,659.750",
  ]
  expect tab.attribute(css(".part.needed"), "style") == "width: 84.55%;"
  expect tab.attribute(css(".part.reserve"), "style") == "width: 5.17%;"
  expect tab.attribute(css(".beyond-budget"), "style") == "left: 100%;"
  enter(tab, "Budget", "186,921.875")
  expect tab.attribute(css(".beyond-budget"), "style") == "left: 50%;"
}

test "a need that no kit meets is shown, and its households aren't counted as covered" {
  tab = open_with(Plan { ..small_plan(), kits: [home_kit, bedding] })
  expect tab.texts(css(".figures dd"))[7..]
    == ["11 of 41", "90 items missing", "worth JD 720.000 at their listed prices"]
  expect rows(tab, "#item-table")[1] == "Coat 90 – 90 – – – 0 0.000 –"
  expect tab.texts(css(".alert.danger > span")) == [
    "Coat isn't in any kit. That leaves 30 households short of 90 in all, which the cost doesn't include. Buying them would take 90 pieces, for JD 720.000.",
  ]
}

test "a short budget shows its gap, and changes nobody's kits" {
  tab = open_with(small_plan())
  before = rows(tab, "table")
  enter(tab, "Budget", "2283.50")
  expect tab.is_visible("JD 2,283.500 short")
  expect tab.texts(css(".alert b")) == ["The budget is JD 2,283.500 short."]
  expect tab.attribute(css(".beyond-budget"), "style") == "left: 50%;"
  expect rows(tab, "table") == before and before.size == 9
}

test "a budget that pays for the parcels, but not for what's missing, isn't called enough" {
  tab = open_with(example_without_boots(400_000))
  expect budget_lines(tab) == ["JD 70,853.000 short with the missing goods"]
  expect tab.is_visible("The budget is JD 70,853.000 short with the missing goods.")
  expect tab.is_visible("worth JD 75,573.000 at their listed prices")
  for screen in Screen.all {
    tab.click(role(:tab, screen.label))
    expect ticker(tab) == [
      "JD 395,280.000",
      "JD 70,853.000 short with the missing goods",
      "1,861 households not covered",
    ]
    expect not ["Within budget", "enough", "left over"].any(words => tab.screen().contains(words))
  }
}

fn budget_lines(tab: BrowserTab) -> List<Text> { tab.texts(css(".budget ~ dd")) }

test "the order's own gap is shown beside the gap with the missing goods" {
  tab = open_with(example_without_boots(380_000))
  gaps: List<Text> = ["JD 15,280.000 short", "JD 90,853.000 short with the missing goods"]
  expect budget_lines(tab) == gaps and ticker(tab)[1..3] == gaps
  tab.click(role(:tab, "Packing lists"))
  expect tab.texts(css(".note:not(.danger)"))[0]
    == "The whole order is JD 15,280.000 over its budget. This list hasn't been reduced."
}

test "a budget that pays for the missing goods too is enough, though nobody is covered" {
  tab = open_with(example_without_boots(470_853))
  expect ticker(tab) == ["JD 395,280.000", "Within budget", "1,861 households not covered"]
  expect budget_lines(tab)
    == ["JD 75,573.000 left over", "JD 0.000 once the missing goods are bought"]
  expect tab.texts(css(".alert > span"))[0]
    == "The budget is enough. It pays for every parcel in this order, and for the missing goods."
      + " Buying the missing goods would take JD 75,573.000."
}

fn with_boots_in_stock(stock: Stock) -> BrowserTab {
  open_with(with_supply(example_without_boots(400_000), "Winter boots", stock: stock, bale: 12))
}

test "the verdict counts only the bales that the missing goods would take, after their stock" {
  tab = with_boots_in_stock(7000)
  expect ticker(tab) == [
    "JD 395,280.000",
    "JD 7,916.000 short with the missing goods",
    "1,861 households not covered",
  ]
  expect tab.texts(css(".figures dd"))[7..]
    == ["8,397 items missing", "worth JD 75,573.000 at their listed prices"]
  expect tab.has_text(css(".alert.warning"), "would take JD 12,636.000.")
  expect tab.has_text(
    css(".alert.danger"),
    "Buying them would take 117 bales of 12, for JD 12,636.000, after the 7,000 in stock.",
  )
  expect rows(tab, "#item-table")[7] == "Winter boots 8,397 – 8,397 – – – 0 0.000 7,000"
  enter(tab, "Budget", "410,000")
  expect budget_lines(tab)
    == ["JD 14,720.000 left over", "JD 2,084.000 once the missing goods are bought"]
}

test "one piece that's missing beyond the stock takes a piece, or a whole bale" {
  tab = open_tab("/?screen=needs")
  tab.click("Add an item")
  enter(tab, "Name of Item 1", "Lamp")
  enter(tab, "Lamp price", "10")
  enter(tab, "Lamp in stock", "1,860")
  tab.click(role(:tab, "Order"))
  expect tab.has_text(
    css(".alert.danger"),
    "Buying them would take 1 piece, for JD 10.000, after the 1,860 in stock.",
  )
  tab.click(role(:tab, "Needs"))
  enter(tab, "Lamp bale of", "12")
  tab.click(role(:tab, "Order"))
  expect tab.has_text(css(".alert.danger"), "would take 1 bale of 12, for JD 120.000")
  gaps: List<Text> = ["JD 15,280.000 short", "JD 15,400.000 short with the missing goods"]
  expect budget_lines(tab) == gaps and ticker(tab)[1..3] == gaps
}

test "stock that's in no kit covers nobody, though the budget needn't buy it" {
  tab = with_boots_in_stock(9000)
  expect ticker(tab) == ["JD 395,280.000", "Within budget", "1,861 households not covered"]
  expect tab.has_text(css(".alert.danger"), "enough in stock, so none would have to be bought.")
}

test "stock brings the example within its budget, on every screen and list" {
  tab = open_tab("/?screen=needs")
  enter(tab, "Thermal blanket in stock", "3000")
  expect tab.texts(css(".ticker > *")) == ["To pay JD 372,780.000", "Within budget", "All covered"]
  tab.click(role(:tab, "Order"))
  expect budget_lines(tab) == ["JD 7,220.000 left over"] and tab.is_visible("The budget is enough.")
  tab.click(role(:tab, "Packing lists"))
  expect tab.count(css(".sheet")) == 4 and tab.count(css(".note")) == 0
}

test "a reserve widens the gap, on every screen and list" {
  tab = open_tab("/")
  enter(tab, "Reserve, in percent", "5")
  expect ticker(tab) == ["JD 415,423.750", "JD 35,423.750 short", "All covered"]
  expect budget_lines(tab) == ["JD 35,423.750 short"]
  tab.click(role(:tab, "Packing lists"))
  expect tab.texts(css(".note"))[0]
    == "The whole order is JD 35,423.750 over its budget. This list hasn't been reduced."
}

test "a budget that's typed with commas isn't misread" {
  tab = open_with(small_plan())
  enter(tab, "Budget", "4,000")
  expect tab.is_visible("JD 567.000 short")
  enter(tab, "Budget", "400,000")
  expect tab.value("Budget") == "400,000.000" and tab.is_visible("JD 395,433.000 left over")
}

test "the budget's field has its commas, and reads them back in any language" {
  tab = open_blank_tab()
  tab.set_language(each("en", "de"))
  tab.visit("/")
  expect tab.value("Budget") == "380,000.000"
  enter(tab, "Budget", "390,000.000")
  expect tab.value("Budget") == "390,000.000" and budget_lines(tab) == ["JD 5,280.000 short"]
}

test "the budget can be left blank, but can't be negative" {
  tab = open_with(small_plan())
  enter(tab, "Budget", "-5")
  expect tab.is_visible("JD 433.000 left over")
  enter(tab, "Budget", "")
  expect tab.is_visible("enter one to see any gap") and tab.count(css(".beyond-budget")) == 0
}

test "the order says how many types of household may have a cheaper mix" {
  expect open_with(small_plan()).count(css(".unsure")) == 0
  expect open_with(tangled_plan(1, 9)).texts(css(".unsure")) == [
    "For 1 type of household, there were too many mixes to try them all, so a cheaper one may exist.",
  ]
}

test "the example's note is below the line above it, on a screen or on paper" {
  set_time_limit(120s)
  tab = open_tab("/")
  tab.set_printing(each(false, true))
  above = tab.bounding_box(css("h1 + p"))
  expect tab.bounding_box(css(".example-note")).y >= above.y + above.height
}
