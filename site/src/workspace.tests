import test_tabs { css }
import ./views/browsing { open_with, ticker }

with test_tabs

test "a site comes back while a count is being typed, and the count is kept" {
  tab = open_with(example_plan(), screen: :households)
  tab.click("Remove Zaatari camp")
  tab.type("1 adult", "43")
  tab.click("Bring it back")
  for _ in 0..2 {
    expect tab.texts(css(".sites [role=tab]"))
      == ["Zaatari camp 818", "Azraq camp 514", "Mafraq 262", "East Amman 277"]
    expect ticker(tab)[0] == "JD 396,555.000"
    tab.reload()
  }
}

test "an item comes back while a price is being typed, and the price is kept" {
  tab = open_with(example_plan(), screen: :needs)
  tab.click("Remove Mattress")
  tab.type("Gas heater price", "55")
  tab.click("Bring it back")
  expect tab.value(css("tr:nth-child(2) .item-name input")) == "Mattress"
  expect ticker(tab)[0] == "JD 408,307.000"
  tab.visit("/?screen=kits")
  expect example_plan().kits.map(kit => tab.value("Mattress in {kit.name}"))
    == ["1", "2", "4", "1", "0", "0"]
}

test "a kit comes back while a packing cost is being typed, and the cost is kept" {
  tab = open_with(example_plan(), screen: :kits)
  tab.click("Remove Bed pack")
  tab.type("Packing for Small kit", "4")
  tab.click("Bring it back")
  expect tab.count(css(".kit")) == 6 and ticker(tab)[0] == "JD 395,843.000"
}

test "an item comes back though what's being typed can't be kept, and a notice refuses that" {
  (field, typed, kept, notice) = each(
    ("Name of Gas heater", "Mattress", "Gas heater", "“Mattress” is already in use."),
    (
      "Gas heater price",
      "abc",
      "48.000",
      "Enter a price from 0 to 999.999, with up to three decimals.",
    ),
  )

  tab = open_with(example_plan(), screen: :needs)
  tab.click("Remove Mattress")
  tab.type(field, typed)
  tab.click("Bring it back")
  expect tab.is_visible("Remove Mattress") and ticker(tab)[0] == "JD 395,280.000"
  expect tab.value(field) == kept and tab.is_visible(notice)
}
