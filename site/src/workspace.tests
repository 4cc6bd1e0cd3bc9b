import test_tabs { css, open_tab, wait }
import ./rules/goods { Kit }
import ./rules/samples { small_plan }
import ./views/browsing { choose, open_with, ticker }

with test_tabs

test "a site comes back while a count is being typed, and the count is kept" {
  tab = open_with(example_plan(), screen: :households)
  tab.click("Remove Zaatari camp")
  tab.type("1 adult", "43")
  tab.click("Bring it back")
  for _ in 0..2 {
    expect tab.texts(css(".sites [role=tab]"))
      == ["Zaatari camp 818", "Azraq camp 514", "Mafraq 262", "East Amman 277"]
    expect ticker(tab)[0] == "JD 396,555.000"
    tab.reload()
  }
}

test "an item comes back while a price is being typed, and the price is kept" {
  tab = open_with(example_plan(), screen: :needs)
  tab.click("Remove Mattress")
  tab.type("Gas heater price", "55")
  tab.click("Bring it back")
  expect tab.value(css("tr:nth-child(2) .item-name input")) == "Mattress"
  expect ticker(tab)[0] == "JD 408,307.000"
  tab.visit("/?screen=kits")
  expect example_plan().kits.map(kit => tab.value("Mattress in {kit.name}"))
    == ["1", "2", "4", "1", "0", "0"]
}

test "a kit comes back while a packing cost is being typed, and the cost is kept" {
  tab = open_with(example_plan(), screen: :kits)
  tab.click("Remove Bed pack")
  tab.type("Packing for Small kit", "4")
  tab.click("Bring it back")
  expect tab.count(css(".kit")) == 6 and ticker(tab)[0] == "JD 395,843.000"
}

test "an item comes back though what's being typed can't be kept, and a notice refuses that" {
  (field, typed, kept, notice) = each(
    ("Name of Gas heater", "Mattress", "Gas heater", "“Mattress” is already in use."),
    (
      "Gas heater price",
      "abc",
      "48.000",
      "Enter a price from 0 to 999.999, with up to three decimals.",
    ),
  )

  tab = open_with(example_plan(), screen: :needs)
  tab.click("Remove Mattress")
  tab.type(field, typed)
  tab.click("Bring it back")
  expect tab.is_visible("Remove Mattress") and ticker(tab)[0] == "JD 395,280.000"
  expect tab.value(field) == kept and tab.is_visible(notice)
}

test "all that was typed since the removal is kept, and Undo then takes back only that" {
  tab = open_with(small_plan(), screen: :needs)
  before = tab.stored(:local, "winter-kits")
  tab.click("Remove Blanket")
  browsing.enter(tab, "Coat price", "9")
  browsing.enter(tab, "Name of Coat", "Blanket")
  tab.type("Heater price", "50")
  tab.click("Bring it back")
  expect ticker(tab)[0] == "JD 5,067.000" and tab.is_visible("“Blanket” is already in use.")
  tab.click("Undo")
  expect tab.stored(:local, "winter-kits") == before and tab.is_disabled("Undo")
}

test "with nothing typed, bringing something back undoes its removal" {
  tab = open_with(small_plan(), screen: :needs)
  tab.click("Remove Blanket")
  tab.click("Bring it back")
  expect ticker(tab)[0] == "JD 4,567.000" and tab.is_disabled("Undo") and tab.is_enabled("Redo")
}

test "what's typed after kits were put back is kept, unless it's for a kit that goes again" {
  (field, packing, refusals) = each(
    ("Packing for Home kit", "3.000", List<Text>()),
    ("Packing for Bedding", "2.000", ["That has just been removed from the plan."]),
  )

  tab = open_with(small_plan(), screen: :kits)
  for button in ["Remove Bedding", "Add a kit", "Put them back"] { tab.click(button) }
  tab.type(field, "3")
  tab.click("Bring it back")
  expect tab.is_visible("Remove Kit 1") and not tab.is_visible("Remove Bedding")
  expect tab.value("Packing for Home kit") == packing
  expect tab.count(css(".toast[data-kind=error]")) == refusals.size
  expect refusals.all(refusal => tab.is_visible(refusal))
}

test "the offer ends when another tab changes the plan, so it can't erase that tab's work" {
  first = open_with(small_plan(), screen: :needs)
  first.click("Remove Blanket")
  expect first.is_visible("Bring it back")
  browsing.enter(open_tab("/"), "Budget", "4600")
  expect not first.is_visible("Bring it back")
}

test "however many long names a notice has, its button is on a phone's screen" {
  set_time_limit(120s)
  kits = List.filled_by(16, id => Kit { id, name: "{"Warm kit ".repeat(13)}{id}" })
  start = Plan { ..small_plan(), kits, earlier_kits: [Kit { id: 16, name: "Old kit" }] }
  tab = open_with(start, screen: :kits)
  tab.resize(360, 640)
  tab.click("Put them back")
  wait(1s)
  button = tab.bounding_box("Bring it back")
  expect button.y >= 0.0 and button.y + button.height <= 640.0
  tab.click("Bring it back")
  expect tab.count(css(".kit")) == 16
}

test "the offer goes after a while, and Undo and Redo still work without bringing it up again" {
  tab = open_with(example_plan(), screen: :needs)
  tab.click("Remove Mattress")
  expect tab.is_visible("Removed Mattress from the needs and the kits.")
  expect ticker(tab)[0] == "JD 319,101.000"
  tab.hover(css("h1"))
  wait(15s)
  expect tab.count(css(".toast")) == 0
  tab.click("Undo")
  expect ticker(tab)[0] == "JD 395,280.000"
  tab.click("Redo")
  expect ticker(tab)[0] == "JD 319,101.000" and tab.count(css(".toast")) == 0
}

test "an import ends the offer, and it and the removal are each a step to undo" {
  tab = open_with(example_plan(), screen: :households)
  tab.click("Remove Zaatari camp")
  expect ticker(tab)[0] == "JD 213,253.000" and tab.is_visible("Bring it back")
  choose(tab, "main", "site,adults,children,households\nIrbid,2,3,10\n")
  tab.click("Replace")
  expect ticker(tab)[0] == "JD 2,392.500" and not tab.is_visible("Bring it back")
  tab.click("Undo")
  expect ticker(tab)[0] == "JD 213,253.000"
  tab.click("Undo")
  expect ticker(tab)[0] == "JD 395,280.000"
}
