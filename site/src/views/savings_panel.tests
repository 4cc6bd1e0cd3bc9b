import test_tabs { BrowserTab, css, wait }
import ../rules/example { example_plan }
import ../rules/plan { Plan }
import ../rules/samples { limited_example, small_plan, with_supply }
import ./browsing { open_with, ticker }

with test_tabs

fn look_for_savings(start: Plan) -> BrowserTab {
  tab = open_with(start, screen: :kits)
  tab.click("Look for savings")
  wait(1s)
  tab
}

test "the best savings come first, and one saves what it said" {
  tab = look_for_savings(small_plan())
  expect tab.texts(css(".savings li div > *")) == [
    "One Blanket more in Child pack", "Saves JD 360.000, surplus −30",
    "One Blanket more in Bedding", "Saves JD 330.000, surplus −30",
    "One Blanket less in Bedding", "Saves JD 270.000, surplus −30",
  ]
  tab.click("Try: One Blanket more in Child pack")
  expect ticker(tab) == ["JD 4,207.000", "Within budget", "All covered"]
  expect tab.texts(css(".changes li")) == ["Blanket in Child pack: was 0, now 1"]
}

test "with plenty of blankets in stock, the best saving is the one that leaves least to pay" {
  set_time_limit(120s)
  tab = look_for_savings(with_supply(example_plan(), "Thermal blanket", stock: 20_000))
  expect ticker(tab)[0] == "JD 300,270.000"
  expect tab.texts(css(".savings .success"))[0] == "Saves JD 1,806.750"
  expect tab.texts(css(".savings li b"))[0] == "One Child's coat more in Fuel pack"
  tab.click("Try: One Child's coat more in Fuel pack")
  expect ticker(tab)[0] == "JD 298,463.250"
}

test "with a limit on parcels, the savings are those within it" {
  set_time_limit(120s)
  tab = look_for_savings(limited_example(4))
  expect tab.texts(css(".savings li b"))[0] == "One Child's coat more in Bed pack"
  expect tab.texts(css(".savings .success"))[0] == "Saves JD 8,178.000"
  tab.click("Try: One Child's coat more in Bed pack")
  expect ticker(tab)[0] == "JD 397,300.500"
}

test "savings that were found for other kits are never offered" {
  tab = look_for_savings(small_plan())
  tab.click("One Blanket more in Bedding")
  expect tab.count(css(".savings li")) == 0 and tab.count(css(".savings progress")) == 1
  wait(15ms)
  tab.click("Undo")
  wait(1s)
  expect tab.texts(css(".savings .success"))
    == ["Saves JD 360.000", "Saves JD 330.000", "Saves JD 270.000"]
}

test "when there's nothing to save, the page says so" {
  tab = look_for_savings(
    each(Plan { ..small_plan(), sites: [] }, Plan { ..small_plan(), kits: [] })
  )
  expect tab.is_visible("No change of a single piece saves any money.")
}
