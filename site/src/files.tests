import test_tabs { BrowserTab, css, open_tab, role }
import ./rules/example { example_plan }
import ./rules/money { Dinars }
import ./rules/plan { Plan }
import ./rules/samples {
  bedding, example_before_fils, example_before_limit, example_before_stock, example_without_boots,
  home_kit, small_plan, stocked_example, with_supply,
}
import ./views/browsing { choose, enter, open_with, ticker }

with test_tabs

const one_to_a_row = "None. Each row is one household"
const survey = "name,site,adults,children\nHaddad,Irbid,2,3\nKhalil,Irbid,1,0\nSaleh,Karak,2,3\n"

test "imported households replace the others, and no name is kept" {
  tab = open_with(small_plan(), screen: :households)
  choose(tab, "main", survey)
  tab.click(one_to_a_row)
  expect tab.has_text(css("dialog"), "The file has 3 households at 2 sites.")
  tab.click("Replace")
  expect tab.texts(css(".sites [role=tab] > *")) == ["Irbid", "2", "Karak", "1"]
  expect ticker(tab)[0] == "JD 321.000"
  stored = tab.stored(:local, "winter-kits") else ""
  expect stored.contains("Irbid") and not stored.contains("Haddad")
  tab.click("Undo")
  expect ticker(tab)[0] == "JD 4,567.000"
}

test "an import that's called off changes nothing, and can be tried again" {
  tab = open_with(small_plan(), screen: :households)
  choose(tab, "main", survey)
  tab.click("Cancel")
  expect tab.is_disabled("Undo")
  choose(tab, "main", survey)
  tab.click(one_to_a_row)
  tab.click("Replace")
  expect ticker(tab)[0] == "JD 321.000"
}

const numbered = "site,adults,children,Number of households\nZaatari,2,3,500\nAzraq,1,0,70\n"

test "counts under another heading aren't imported as one household to a row" {
  tab = open_tab("/?screen=households")
  choose(tab, "main", numbered)
  expect tab.is_disabled("Replace")
  tab.click("Number of households")
  expect tab.has_text(css("dialog"), "The file has 570 households at 2 sites.")
  tab.click("Replace")
  expect tab.texts(css(".sites [role=tab] > *")) == ["Zaatari", "500", "Azraq", "70"]
}

test "nothing is chosen in advance, each choice shows what it gives, and Cancel changes nothing" {
  tab = open_tab("/?screen=households")
  for _ in 0..2 {
    choose(tab, "main", numbered)
    expect tab.texts(css("dialog label")) == ["Number of households", one_to_a_row]
    expect not tab.is_checked("Number of households") and not tab.is_checked(one_to_a_row)
    expect tab.is_disabled("Replace")
    tab.click(one_to_a_row)
    expect tab.has_text(css("dialog"), "The file has 2 households at 2 sites.")
    tab.click("Number of households")
    expect tab.has_text(css("dialog"), "The file has 570 households at 2 sites.")
    tab.click("Cancel")
  }

  tab.click(role(:tab, "Order"))
  expect tab.texts(css("h1")) == ["Winter supplies for 1,861 households"]
  expect tab.is_disabled("Undo")
}

test "a bad count in the chosen column refuses the file, until another choice is made" {
  tab = open_tab("/?screen=households")
  choose(tab, "main", "site,adults,children,case\nZaatari,2,3,A-17\nZaatari,2,3,A-18\n")
  tab.click(one_to_a_row)
  tab.click("case")
  expect tab.texts(css(".outcome"))
    == ["Nothing was imported. Line 2: “case” has to be a whole number from 0 to 1,000,000."]
  expect tab.is_disabled("Replace") and tab.is_disabled("Undo")
  tab.click(one_to_a_row)
  expect tab.has_text(css("dialog"), "The file has 2 households at 1 site.")
  tab.click("Replace")
  expect tab.texts(css(".sites [role=tab] > *")) == ["Zaatari", "2"]
}

test "there's no column to choose if the file has no others, or has one called households" {
  tab = open_tab("/?screen=households")
  choose(
    tab,
    "main",
    each(
      "site,adults,children\nZaatari,2,3\nZaatari,2,3\n",
      "site,adults,children,case,households\nZaatari,2,3,17,2\n",
    ),
  )
  expect tab.has_text(css("dialog"), "The file has 2 households at 1 site.")
  expect tab.count(css("dialog input")) == 0 and tab.is_enabled("Replace")
}

test "a file's numbers may have Arabic digits and commas between thousands, and no other marks" {
  tab = open_tab("/?screen=households")
  start = "site,adults,children,households\nZaatari,٢,٣,"
  choose(tab, "main", start + each(`"1,2"`, "1.200"))
  expect tab.is_visible(
    "Nothing was imported. Line 2: “households” has to be a whole number from 0 to 1,000,000."
  )
  choose(tab, "main", start + `"1,200"`)
  tab.click("Replace")
  expect tab.value("2 adults, 3 children") == "1200"
}

test "a household of thirteen stops the import, and isn't dropped" {
  tab = open_with(small_plan(), screen: :households)
  choose(tab, "main", survey + "Omar,Karak,4,9\n")
  expect tab.is_visible(
    "Nothing was imported. Line 5: A household has from 1 to 12 people, and this has 13."
  )
  expect tab.is_disabled("Undo")
}

test "a file that isn't text is refused" {
  tab = open_with(small_plan(), screen: :households)
  choose(tab, "main", [0xff, 0xc0, 0x00])
  expect tab.screen().contains("couldn't be read as UTF-8") and tab.is_disabled("Undo")
}

test "the counts can be downloaded" {
  tab = open_with(small_plan(), screen: :households)
  tab.click("Download CSV")
  expect tab.downloads()[0].name == "households.csv"
  expect tab.downloads()[0].body
    == "\u{feff}site,adults,children,households\r\nNorth,1,0,4\r\nNorth,2,3,10\r\nSouth,2,0,7\r\nSouth,2,3,20\r\n".bytes
}

test "a site whose counts are cleared is downloaded, and is still there after an import" {
  tab = open_tab("/?screen=households")
  tab.click(css("bdi", text: "East Amman"))
  for makeup, _ in example_plan().sites[3].households { enter(tab, makeup.label(), "") }
  tab.click("Download CSV")
  expect tab.downloads()[0].text().lines().filter(line => line.starts_with("East Amman"))
    == ["East Amman,1,0,0"]
  choose(tab, "main", tab.downloads()[0].body)
  expect tab.has_text(css("dialog"), "The file has 1,584 households at 4 sites.")
  tab.click("Replace")
  expect tab.texts(css(".sites [role=tab] > *"))
    == ["Zaatari camp", "818", "Azraq camp", "504", "Mafraq", "262", "East Amman", "0"]
}

test "the order's spreadsheet has the goods, the packing, what's missing and the gap" {
  tab = open_with(Plan { ..small_plan(), kits: [home_kit, bedding], budget: 3000 })
  tab.click("Download the order")
  expect tab.downloads()[0].body.utf8_lossy().lines()[1..] == [
    "Blanket,168,34,0,202,0,202,0,1,202,202,0,10.000,2020.000",
    "Coat,90,0,90,0,0,0,0,1,0,0,0,8.000,0.000",
    "Heater,41,0,0,41,0,41,0,1,41,41,0,40.000,1640.000",
    "Packing: Home kit,,,,41,0,41,,,,41,,2.000,82.000",
    "Packing: Bedding,,,,60,0,60,,,,60,,1.000,60.000",
    "Total to pay,,,,,,,,,,,,,3802.000",
    "Budget,,,,,,,,,,,,,3000.000",
    "Gap,,,,,,,,,,,,,802.000",
    "Missing goods at their listed prices,,,,,,,,,,,,,720.000",
    "Buying the missing goods would take,,,,,,,,,,,,,720.000",
    "Short with the missing goods,,,,,,,,,,,,,1522.000",
  ]
}

// The downloads of earlier tabs come first.
fn last_download(tab: BrowserTab) -> Text {
  tab.downloads().last()?.text() else panic("nothing was downloaded")
}

fn downloaded_order(tab: BrowserTab) -> List<Text> {
  tab.click(role(:tab, "Order"))
  tab.click("Download the order")
  last_download(tab).lines().map(line => "{line}")
}

fn last_column(lines: [Text]) -> Dinars {
  lines.sum(line => Dinars.read(line.cut_last(',').1 else "") else panic("that isn't an amount"))
}

test "the order's spreadsheet has the reserve, the stock and the bales, and adds up" {
  lines = downloaded_order(open_with(stocked_example()))
  expect lines[0].ends_with(
    "Item,Needed,Surplus,Missing,For households,For the reserve,To pack,"
      + "From stock,Bale of,Bales,To buy,Left in store,JD each,JD in all"
  )
  expect [lines[1], lines[4], lines[5], lines[8]] == [
    "Thermal blanket,10258,2410,0,12668,646,13314,3000,20,516,10320,6,7.500,77400.000",
    "Wool socks,16794,3246,0,20040,1020,21060,0,120,176,21120,60,1.250,26400.000",
    "Gas heater,1861,0,0,1861,95,1956,400,1,1556,1556,0,48.000,74688.000",
    "Packing: Small kit,,,,563,29,592,,,,592,,3.000,1776.000",
  ]
  expect (last_column(lines[1..14]), last_column(lines[8..14])) == (373_843.75, 10_659.75)
  expect lines[14..] == ["Total to pay,,,,,,,,,,,,,373843.750", "Budget,,,,,,,,,,,,,380000.000"]
}

// The order is the same after a reload, after a saved copy is opened, and after an import.
fn check_order_lasts(tab: BrowserTab, expected: [Text]) {
  tab.reload()
  expect downloaded_order(tab) == expected

  tab.click("Save a copy")
  tab.click("New")
  tab.click("An empty plan")
  tab.click("Replace")
  choose(tab, ".masthead", last_download(tab))
  tab.click("Replace")
  expect downloaded_order(tab) == expected

  tab.click(role(:tab, "Households"))
  tab.click("Download CSV")
  choose(tab, "main", last_download(tab))
  tab.click("Replace")
  expect downloaded_order(tab) == expected
}

test "stock, bales and the reserve outlast a reload, a saved copy and an import" {
  expected = downloaded_order(open_with(stocked_example()))
  tab = open_with(example_plan())
  enter(tab, "Reserve, in percent", "5")
  tab.click(role(:tab, "Needs"))
  enter(tab, "Thermal blanket in stock", "3,000")
  enter(tab, "Thermal blanket bale of", "20")
  enter(tab, "Wool socks bale of", "120")
  enter(tab, "Gas heater in stock", "400")
  check_order_lasts(tab, expected)
  expect ticker(tab) == ["JD 373,843.750", "Within budget", "All covered"]
}

test "the reserve and the goods follow the limit, which outlasts a reload, a copy and an import" {
  stocked = with_supply(example_plan(), "Thermal blanket", stock: 3000, bale: 20)
  tab = open_with(Plan { ..stocked, reserve: 5 })
  enter(tab, "Most parcels per household", "3")
  expect tab.texts(css(".to-pay-steps > div"))[0]
    == "Cost JD 418,704.750 2,764 parcels at listed prices"
  expect tab.is_visible("140 parcels for late arrivals")

  lines = downloaded_order(tab)
  expect lines[1].ends_with(",3000,20,557,11140,6,7.500,83550.000")
  expect lines[12].starts_with("Packing: Child pack")
    and not lines.any(line => line.contains("Fuel pack"))
  expect last_column(lines[1..13]) == 417_479.5
  expect lines[13] == "Total to pay,,,,,,,,,,,,,417479.500"
  check_order_lasts(tab, lines)
  expect tab.value("Most parcels per household") == "3" and ticker(tab)[0] == "JD 417,479.500"
}

test "imported households can be held to one parcel each" {
  tab = open_tab("/?screen=households")
  choose(tab, "main", "site,adults,children,households\nIrbid,1,1,10\nIrbid,2,3,5\n")
  tab.click("Replace")
  tab.click(role(:tab, "Order"))
  expect tab.texts(css(".figures dd"))[..2] == ["JD 2,613.750", "for 40 parcels"]
  enter(tab, "Most parcels per household", "1")
  expect tab.texts(css("#kit-table td:first-child, #kit-table td:nth-child(2)"))
    == ["Family kit", "10", "Large kit", "5"]
  expect ticker(tab) == ["JD 3,222.500", "Within budget", "All covered"]
  expect tab.texts(css(".figures dd"))[4] == "145 items"
}

fn rows_from_total(start: Plan) -> List<Text> {
  tab = open_with(start)
  lines = downloaded_order(tab).map(line => line.replace(",".repeat(13), " "))
  tab.close()
  lines[lines.find_where(line => line.starts_with("Total")) else 0..]
}

test "the order's spreadsheet gives the missing goods and a gap with them only when there are any" {
  total = "Total to pay 395280.000"
  missing = "Missing goods at their listed prices 75573.000"
  buying = "Buying the missing goods would take 75573.000"
  expect rows_from_total(example_without_boots(400_000))
    == [total, "Budget 400000.000", missing, buying, "Short with the missing goods 70853.000"]
  expect rows_from_total(example_without_boots(470_853))
    == [total, "Budget 470853.000", missing, buying]
  expect rows_from_total(example_without_boots(none)) == [total, missing, buying]
  expect rows_from_total(example_plan()) == [total, "Budget 380000.000", "Gap 15280.000"]
  expect rows_from_total(Plan { ..example_plan(), reserve: 5 })
    == ["Total to pay 415423.750", "Budget 380000.000", "Gap 35423.750"]

  boots = with_supply(example_without_boots(400_000), "Winter boots", stock: 7000, bale: 12)
  expect rows_from_total(boots)[2..] == [
    missing,
    "Buying the missing goods would take 12636.000",
    "Short with the missing goods 7916.000",
  ]
}

test "a saved copy opens as it was" {
  tab = open_with(small_plan())
  enter(tab, "Budget", "4000")
  tab.click("Save a copy")
  tab.click("New")
  tab.click("An empty plan")
  tab.click("Replace")
  expect ticker(tab)[0] == "JD 0.000"
  choose(tab, ".masthead", tab.downloads()[0].body)
  expect tab.has_text(css("dialog"), "“Small plan”, with 41 households at 2 sites")
  tab.click("Replace")
  expect ticker(tab) == ["JD 4,567.000", "JD 567.000 short", "All covered"]
}

test "a saved copy is named after the order, and the order's spreadsheet isn't" {
  tab = open_tab("/")
  enter(tab, "Name of the order", "January")
  tab.click("Save a copy")
  tab.click("Download the order")
  expect tab.downloads().map(file => file.name) == ["January.json", "order.csv"]
}

test "the example replaces a plan once the planner agrees, and Undo gives that plan back" {
  tab = open_tab("/")
  enter(tab, "Reserve, in percent", "5")
  tab.click("New")
  tab.click("The example")
  expect tab.has_text(css("dialog"), "“Example winter order”, with 1,861 households at 4 sites")
  tab.click("Replace")
  expect ticker(tab)[0] == "JD 395,280.000"
  tab.click("Undo")
  expect ticker(tab)[0] == "JD 415,423.750"
}

test "prices go to the fils, and outlast a reload and a saved copy" {
  tab = open_tab("/?screen=needs")
  enter(tab, "Wool socks price", "0.875")
  expect ticker(tab)[..2] == ["JD 387,765.000", "JD 7,765.000 short"]
  tab.click(role(:tab, "Kits"))
  enter(tab, "Packing for Fuel pack", "0.125")
  expect ticker(tab)[0] == "JD 387,525.375"
  tab.reload()
  expect ticker(tab)[0] == "JD 387,525.375"
  tab.click("Save a copy")
  enter(tab, "Packing for Fuel pack", "1")
  choose(tab, ".masthead", tab.downloads()[0].body)
  tab.click("Replace")
  expect ticker(tab)[0] == "JD 387,525.375"
  tab.click(role(:tab, "Order"))
  tab.click("Download the order")
  lines = tab.downloads()[1].text().lines()
  expect lines.has("Wool socks,16794,3246,0,20040,0,20040,0,1,20040,20040,0,0.875,17535.000")
  expect lines.has("Total to pay,,,,,,,,,,,,,387525.375")
}

test "a plan that an earlier page saved costs the same, from a file or from the browser" {
  saved = each(example_before_fils, example_before_stock, example_before_limit)
  tab = open_with(small_plan())
  if each(true, false) {
    choose(tab, ".masthead", saved)
    tab.click("Replace")
  } else {
    tab.store(:local, "winter-kits", saved)
    tab.reload()
  }

  expect tab.texts(css(".figures dd"))[..4]
    == ["JD 395,280.000", "for 4,954 parcels", "JD", "JD 15,280.000 short"]
  expect tab.value("Most parcels per household") == ""
}

test "a file that breaks the plan's rules isn't opened" {
  tab = open_with(small_plan())
  (good, bad) = each(
    (`"adults":2`, `"adults":10`),
    (`"id":5`, `"id":4`),
    (`"price":8`, `"price":-8`),
    (`"stock":0`, `"stock":-1`),
    (`"bale":1`, `"bale":0`),
    (`"reserve":0`, `"reserve":51`),
    (`"reserve":0`, `"reserve":0,"parcel_limit":0`),
    (`"reserve":0`, `"reserve":0,"parcel_limit":21`),
    (`"sites"`, `"places"`),
    (`"adults":1,"children":0`, `"adults":2,"children":3`),
  )
  choose(tab, ".masthead", json.encode(small_plan()).replace(good, bad))
  expect tab.is_visible("That file isn't a plan that was saved from this page.")
}

test "a file with a shared name, or an unlisted item in a kit, isn't opened, and the page says why" {
  tab = open_with(small_plan())
  (good, bad, why) = each(
    (`"Bedding"`, `"Home kit"`, "kits. Two are called “Home kit”."),
    (`[[2,1]]`, `[[2,1],[4,5]]`, "kits. “Child pack” holds an item that isn't listed."),
  )
  choose(tab, ".masthead", json.encode(small_plan()).replace(good, bad))
  expect tab.is_visible("Nothing was opened, because of that plan's {why}")
  expect tab.count(css("dialog")) == 0 and tab.is_disabled("Undo")
}
