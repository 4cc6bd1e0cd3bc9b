import test_tabs { BrowserTab, css, role }
import ../rules/example { example_plan }
import ../rules/samples { limited_example, small_plan, tangled_plan, with_supply }
import ./browsing { enter, kit_changes, open_with, ticker }

with test_tabs

fn effects(tab: BrowserTab) -> List<Text> { tab.texts(css(".effects > div")) }

fn last_change(tab: BrowserTab) -> List<Text> { tab.texts(css(".last-change b")) }

test "one more blanket shows its effect on the cost and the surplus" {
  tab = open_with(small_plan(), screen: :kits)
  tab.click("One Blanket more in Bedding")
  expect effects(tab) == [
    "To pay, in JD 4,567.000 → 4,237.000 −330.000",
    "Cost, in JD 4,567.000 → 4,237.000 −330.000",
    "Surplus items 34 → 4 −30",
    "Surplus, in JD 340.000 → 40.000 −300.000",
    "Households not covered 0 → 0 0",
  ]
  expect tab.texts(css(".shift.success")) == ["−330.000", "−330.000", "−30", "−300.000"]
  expect tab.count(css(".shift.danger")) == 0
  expect tab.is_visible("The mix of kits changes for 30 households.")
  expect kit_changes(tab) == ["Blanket in Bedding: was 2, now 3"]
    and tab.count(css(".is-changed")) == 1
}

test "one blanket less is marked, and so is a cost that goes up" {
  tab = open_with(small_plan(), screen: :kits)
  tab.click("One Blanket less in Bedding")
  expect tab.texts(css(".is-changed bdi")) == ["Blanket"]
  enter(tab, "Packing for Home kit", "12")
  expect tab.texts(css(".shift.danger")) == ["+140.000", "+140.000"]
  tab.click("Put them back")
  enter(tab, "Packing for Home kit", "3")
  expect tab.texts(css(".shift.danger")) == ["+41.000", "+41.000"]
}

test "changes add up, and the last is also shown by itself" {
  tab = open_with(small_plan(), screen: :kits)
  tab.click("One Blanket more in Bedding")
  tab.click("One Blanket more in Bedding")
  expect effects(tab)[1] == "Cost, in JD 4,567.000 → 4,537.000 −30.000"
  expect last_change(tab) == ["JD +300.000", "JD +300.000", "+30"]
  tab.click("Undo")
  expect kit_changes(tab) == ["Blanket in Bedding: was 2, now 3"] and last_change(tab).is_empty()
}

test "a change that lowers the cost but leaves more to pay shows both" {
  tab = open_with(with_supply(example_plan(), "Thermal blanket", stock: 20_000), screen: :kits)
  tab.click("One Thermal blanket less in Bed pack")
  expect effects(tab)[..2] == [
    "To pay, in JD 300,270.000 → 304,418.500 +4,148.500",
    "Cost, in JD 395,280.000 → 387,023.500 −8,256.500",
  ]
  expect tab.has_text(css(".last-change"), "to pay JD +4,148.500, cost JD −8,256.500")
}

test "a new reserve isn't counted as an effect of the kits" {
  tab = open_with(small_plan(), screen: :kits)
  tab.click("One Blanket more in Bedding")
  tab.click(role(:tab, "Order"))
  enter(tab, "Reserve, in percent", "10")
  tab.click(role(:tab, "Kits"))
  expect effects(tab)[0] == "To pay, in JD 5,079.500 → 4,716.500 −363.000"
    and last_change(tab).is_empty()
}

test "a saving that leaves needs uncovered says so" {
  tab = open_with(small_plan(), screen: :kits)
  tab.click("Remove Child pack")
  expect effects(tab)[4..] == ["Households not covered 0 → 30 +30", "Items missing 0 → 90 +90"]
  expect last_change(tab) == ["JD −765.000", "JD −765.000", "0", "+90"]
}

test "a new price isn't counted as an effect of the kits" {
  tab = open_with(small_plan(), screen: :kits)
  tab.click("One Blanket more in Bedding")
  tab.click(role(:tab, "Needs"))
  enter(tab, "Heater price", "50")
  tab.click(role(:tab, "Kits"))
  expect effects(tab)[1] == "Cost, in JD 4,977.000 → 4,647.000 −330.000"
    and last_change(tab).is_empty()
}

test "every kind of change is listed, and put back, even after a reload" {
  tab = open_with(small_plan(), screen: :kits)
  tab.click("Remove Bedding")
  tab.click("Add a kit")
  enter(tab, "Name of Home kit", "Base")
  enter(tab, "Packing for Base", "3")
  tab.reload()
  expect kit_changes(tab) == [
    "Renamed Home kit to Base",
    "Packing for Base: was 2.000, now 3.000",
    "Added Kit 1",
    "Removed Bedding",
  ]
  tab.click("Put them back")
  expect kit_changes(tab).is_empty() and ticker(tab)[0] == "JD 4,567.000"
}

test "kits that are kept are what the next change is compared with" {
  tab = open_with(small_plan(), screen: :kits)
  tab.click("One Blanket more in Bedding")
  tab.click("Keep these kits")
  expect effects(tab).is_empty() and ticker(tab)[0] == "JD 4,237.000"
  tab.click("One Blanket more in Bedding")
  expect effects(tab)[1] == "Cost, in JD 4,237.000 → 4,537.000 +300.000"
  expect tab.is_visible("Nobody's mix of kits changes.")
}

test "putting the kits back doesn't fill them with an item that has replaced another" {
  tab = open_with(small_plan(), screen: :kits)
  tab.click("One Blanket more in Bedding")
  tab.click(role(:tab, "Needs"))
  tab.click("Remove Heater")
  tab.click("Add an item")
  tab.click(role(:tab, "Kits"))
  tab.click("Put them back")
  expect tab.value("Item 1 in Home kit") == "0"
}

fn warns_of_cheaper_mixes(tab: BrowserTab) -> Bool {
  tab.has_text(css("main"), "too many mixes to try them all")
}

test "a saving that only comes from a search being cut short has a warning" {
  tab = open_with(tangled_plan(0, 7), screen: :kits)
  tab.click("Remove Pack 3")
  expect effects(tab)[1] == "Cost, in JD 2,256.000 → 2,246.000 −10.000"
  expect warns_of_cheaper_mixes(tab)
}

// The screen has figures from three orders: with the kits that were kept, with those before the
// last change, and with today's.
test "there's a warning just when a figure on the screen is from a search that was cut short" {
  is_cut_short = [each(false, true), each(false, true), each(false, true)]
  tab = open_with(tangled_plan(1, 9), screen: :kits)
  for step, should_be in is_cut_short {
    // The search can finish without this pack, and soon rules it out if it's dear.
    enter(tab, "Packing for Pack 8", "{if should_be { 1 } else { 900 }}.0{step + 1}")
    if step == 0 {
      tab.click("Keep these kits")
      expect warns_of_cheaper_mixes(tab) == should_be
    }
  }

  expect warns_of_cheaper_mixes(tab) == is_cut_short.has(true)
}

test "the effect uses the limit before and after, and putting the kits back leaves it" {
  tab = open_with(limited_example(4), screen: :kits)
  tab.click("One Thermal blanket less in Bed pack")
  expect effects(tab)[0] == "To pay, in JD 405,478.500 → 400,428.000 −5,050.500"
  tab.click("Put them back")
  tab.click(role(:tab, "Order"))
  expect tab.value("Most parcels per household") == "4" and ticker(tab)[0] == "JD 405,478.500"
}

test "a limit that's set after a kit was changed is on both sides of the effect too" {
  tab = open_with(example_plan(), screen: :kits)
  tab.click("One Thermal blanket less in Bed pack")
  tab.click(role(:tab, "Order"))
  enter(tab, "Most parcels per household", "4")
  tab.click(role(:tab, "Kits"))
  expect effects(tab)[0] == "To pay, in JD 405,478.500 → 400,428.000 −5,050.500"
  tab.click("Put them back")
  expect ticker(tab)[0] == "JD 405,478.500"
}

// Two Large kits then have coats for six children, and 31 households have more.
test "a change that takes households over the limit says so" {
  tab = open_with(limited_example(2), screen: :kits)
  tab.click("One Child's coat less in Large kit")
  expect effects(tab)[4..]
    == ["Households not covered 0 → 0 0", "Households over the parcel limit 0 → 31 +31"]
}
