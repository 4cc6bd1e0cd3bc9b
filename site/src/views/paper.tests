// How the screens print. site/test/printing.py checks how that falls on sheets.
import test_tabs { BrowserTab, css }
import ../rules/goods { Kit }
import ../rules/makeup { all_makeups }
import ../rules/plan { Count, ParcelLimit, Plan, Site }
import ../rules/samples {
  example_without_boots, home_kit, limited_example, longest_names, small_plan, widest_supply,
}
import ../screens { Screen }
import ./browsing { open_with, rows }

with test_tabs

// Upright A4 has 703 pixels between its margins, so what fits in this has a little to spare.
const a4_width = 700

fn print_on_a4(tab: BrowserTab) {
  tab.resize(a4_width, 1000)
  tab.set_printing(true)
}

fn expect_to_fit_on_a4(tab: BrowserTab) {
  print_on_a4(tab)
  expect not tab.overflows_horizontally(css(".panel, .data-table, td"))
  for box in tab.bounding_boxes(css("table")) {
    expect box.x >= 0.0 and box.x + box.width <= F64(a4_width)
  }

  // Two lines of the print's 12px text would be higher than this.
  for part in tab.bounding_boxes(css(".parcels > *, td .badge")) { expect part.height < 24.0 }
}

test "on A4, “Who gets what” is within the margins, and each kit and mark is on one line" {
  set_time_limit(120s)
  (limit, over) = each((ParcelLimit.of(0), 0), (ParcelLimit.of(1), 6))
  tab = open_with(limited_example(limit))
  on_screen = rows(tab, "#type-table")
  expect_to_fit_on_a4(tab)
  expect rows(tab, "#type-table") == on_screen
  expect tab.texts(css("#type-table .badge")) == List.filled(19, "Covered")
  expect tab.texts(css("#type-table .parcels .warning")).size == over
}

test "every table fits on A4 with the widest households, figures and marks, and longer names" {
  set_time_limit(120s)
  start = example_without_boots(none)
  ending = each("", " for winter", " 2027")
  kits = start.kits.map(kit => Kit { ..kit, name: "{kit.name}{ending}", packing: 999.999 })
  households = Map.of(all_makeups, makeup => (makeup, Count(11_111)))
  widest = Plan { ..start, kits, sites: [Site { id: 1, name: "All", households }], parcel_limit: 1 }
  expect_to_fit_on_a4(open_with(widest, screen: each(Screen.order, Screen.packing)))
}

test "every column of the kits to pack and the goods to buy fits on A4" {
  set_time_limit(120s)
  tab = open_with(widest_supply())
  print_on_a4(tab)
  expect not tab.overflows_horizontally(css(".many-columns"))
}

test "on A4, no name covers a figure, or pushes one off the sheet" {
  set_time_limit(5m)
  tab = open_with(
    longest_names(each("W", "Warm kit "), each(true, false)),
    screen: each(Screen.order, Screen.kits, Screen.packing),
  )

  print_on_a4(tab)
  expect not tab.overflows_horizontally(css(".panel, .data-table, td, p"))
}

test "a kit's name isn't printed over its number of parcels" {
  coded = Kit { ..home_kit, name: "KIT_WINTER_SMALL_27" }
  tab = open_with(Plan { ..small_plan(), kits: [coded] }, screen: :packing)
  tab.set_printing(true)
  expect not tab.overflows_horizontally(css(".load td"))
}

test "only the lists are printed" {
  tab = open_with(small_plan(), screen: :packing)
  expect tab.is_visible("Undo") and tab.is_visible("Print 2 lists")
  tab.set_printing(true)
  expect not tab.is_visible("Undo") and not tab.is_visible("Print 2 lists")
  expect tab.is_visible(css("h2", text: "North")) and tab.is_visible(css("h2", text: "South"))
}
