import json
import test_tabs { BrowserTab, css, open_blank_tab, open_tab, role, wait }
import ./rules/example { example_plan }
import ./rules/goods { Kit }
import ./rules/plan { Site }
import ./rules/samples { small_plan }
import ./screens { Screen }
import ./views/browsing { Field, choose, enter, kit_changes, open_with, ticker }

with test_tabs

test "a site comes back while a count is being typed, and the count is kept" {
  tab = open_with(example_plan(), screen: :households)
  tab.click("Remove Zaatari camp")
  tab.type("1 adult", "43")
  tab.click("Bring it back")
  for _ in 0..2 {
    expect tab.texts(css(".sites [role=tab]"))
      == ["Zaatari camp 818", "Azraq camp 514", "Mafraq 262", "East Amman 277"]
    expect ticker(tab)[0] == "JD 396,555.000"
    tab.reload()
  }
}

test "an item comes back while a price is being typed, and the price is kept" {
  tab = open_with(example_plan(), screen: :needs)
  tab.click("Remove Mattress")
  tab.type("Gas heater price", "55")
  tab.click("Bring it back")
  expect tab.value(css("tr:nth-child(2) .item-name input")) == "Mattress"
  expect ticker(tab)[0] == "JD 408,307.000"
  tab.visit("/?screen=kits")
  expect example_plan().kits.map(kit => tab.value("Mattress in {kit.name}"))
    == ["1", "2", "4", "1", "0", "0"]
}

test "a kit comes back while a packing cost is being typed, and the cost is kept" {
  tab = open_with(example_plan(), screen: :kits)
  tab.click("Remove Bed pack")
  tab.type("Packing for Small kit", "4")
  tab.click("Bring it back")
  expect tab.count(css(".kit")) == 6 and ticker(tab)[0] == "JD 395,843.000"
}

test "an item comes back though what's being typed can't be kept, and a notice refuses that" {
  (field, typed, kept, notice) = each(
    ("Name of Gas heater", "Mattress", "Gas heater", "“Mattress” is already in use."),
    (
      "Gas heater price",
      "abc",
      "48.000",
      "Enter a price from 0 to 999.999, with up to three decimals.",
    ),
  )

  tab = open_with(example_plan(), screen: :needs)
  tab.click("Remove Mattress")
  tab.type(field, typed)
  tab.click("Bring it back")
  expect tab.is_visible("Remove Mattress") and ticker(tab)[0] == "JD 395,280.000"
  expect tab.value(field) == kept and tab.is_visible(notice)
}

test "all that was typed since the removal is kept, and Undo then takes back only that" {
  tab = open_with(small_plan(), screen: :needs)
  before = tab.stored(:local, "winter-kits")
  tab.click("Remove Blanket")
  enter(tab, "Coat price", "9")
  enter(tab, "Name of Coat", "Blanket")
  tab.type("Heater price", "50")
  tab.click("Bring it back")
  expect ticker(tab)[0] == "JD 5,067.000" and tab.is_visible("“Blanket” is already in use.")
  tab.click("Undo")
  expect tab.stored(:local, "winter-kits") == before and tab.is_disabled("Undo")
}

test "with nothing typed, bringing something back undoes its removal" {
  tab = open_with(small_plan(), screen: :needs)
  tab.click("Remove Blanket")
  tab.click("Bring it back")
  expect ticker(tab)[0] == "JD 4,567.000" and tab.is_disabled("Undo") and tab.is_enabled("Redo")
}

test "what's typed after kits were put back is kept, unless it's for a kit that goes again" {
  (field, packing, refusals) = each(
    ("Packing for Home kit", "3.000", List<Text>()),
    ("Packing for Bedding", "2.000", ["That has just been removed from the plan."]),
  )

  tab = open_with(small_plan(), screen: :kits)
  for button in ["Remove Bedding", "Add a kit", "Put them back"] { tab.click(button) }
  tab.type(field, "3")
  tab.click("Bring it back")
  expect tab.is_visible("Remove Kit 1") and not tab.is_visible("Remove Bedding")
  expect tab.value("Packing for Home kit") == packing
  expect tab.count(css(".toast[data-kind=error]")) == refusals.size
  expect refusals.all(refusal => tab.is_visible(refusal))
}

test "the offer ends when another tab changes the plan, so it can't erase that tab's work" {
  first = open_with(small_plan(), screen: :needs)
  first.click("Remove Blanket")
  expect first.is_visible("Bring it back")
  enter(open_tab("/"), "Budget", "4600")
  expect not first.is_visible("Bring it back")
}

test "however many long names a notice has, its button is on a phone's screen" {
  set_time_limit(120s)
  kits = List.filled_by(16, id => Kit { id, name: "{"Warm kit ".repeat(13)}{id}" })
  start = Plan { ..small_plan(), kits, earlier_kits: [Kit { id: 16, name: "Old kit" }] }
  tab = open_with(start, screen: :kits)
  tab.resize(360, 640)
  tab.click("Put them back")
  wait(1s)
  button = tab.bounding_box("Bring it back")
  expect button.y >= 0.0 and button.y + button.height <= 640.0
  tab.click("Bring it back")
  expect tab.count(css(".kit")) == 16
}

test "the offer goes after a while, and Undo and Redo still work without bringing it up again" {
  tab = open_with(example_plan(), screen: :needs)
  tab.click("Remove Mattress")
  expect tab.is_visible("Removed Mattress from the needs and the kits.")
  expect ticker(tab)[0] == "JD 319,101.000"
  tab.hover(css("h1"))
  wait(15s)
  expect tab.count(css(".toast")) == 0
  tab.click("Undo")
  expect ticker(tab)[0] == "JD 395,280.000"
  tab.click("Redo")
  expect ticker(tab)[0] == "JD 319,101.000" and tab.count(css(".toast")) == 0
}

test "an import ends the offer, and it and the removal are each a step to undo" {
  tab = open_with(example_plan(), screen: :households)
  tab.click("Remove Zaatari camp")
  expect ticker(tab)[0] == "JD 213,253.000" and tab.is_visible("Bring it back")
  choose(tab, "main", "site,adults,children,households\nIrbid,2,3,10\n")
  tab.click("Replace")
  expect ticker(tab)[0] == "JD 2,392.500" and not tab.is_visible("Bring it back")
  tab.click("Undo")
  expect ticker(tab)[0] == "JD 213,253.000"
  tab.click("Undo")
  expect ticker(tab)[0] == "JD 395,280.000"
}

test "the offer to bring something back lasts only until a button makes another change" {
  tab = open_with(small_plan(), screen: :kits)
  tab.click("Remove Bedding")
  tab.click("Remove Child pack")
  expect tab.count(css(".toast")) == 1 and tab.is_visible("Removed Child pack.")
  tab.click("Bring it back")
  expect tab.is_visible("Remove Child pack") and not tab.is_visible("Remove Bedding")
  tab.click("Remove Child pack")
  tab.click("One Coat more in Home kit")
  expect not tab.is_visible("Bring it back")
  tab.click("One Coat less in Home kit")
  expect not tab.is_visible("Bring it back")
}

table Removal | screen: Screen | button: Str {
  site        | :households    | "Remove South"
  item        | :needs         | "Remove Blanket"
  kit         | :kits          | "Remove Home kit"
}

// Nothing that's removed is last in its list, so it would show if one came back in another place.
fn plan_to_remove_from() -> Plan {
  Plan { ..small_plan(), sites: small_plan().sites + [Site { id: 3, name: "West" }] }
}

type Press = click | slow_click | tap | keys | leaving_focus_alone

fn press_bring_it_back(tab: BrowserTab, press: Press) {
  match press {
    :click => tab.click("Bring it back")
    :slow_click => {
      wait(1s)
      tab.hover("Bring it back")
      notice = css(".toast", showing: "Bring it back")
      place = tab.bounding_box(notice)
      tab.pointer_down()
      wait(1s)
      expect tab.bounding_box(notice) == place
      tab.pointer_up()
    }
    :tap => tab.tap("Bring it back")
    :keys => {
      tab.press("f8")
      wait(1s)
      tab.press("enter")
    }
    :leaving_focus_alone => tab.fire_event("Bring it back", "click")
  }

  wait(100ms)
}

// What's saved, and the refusals that show, once the page has been used in this way.
fn outcome_of(press: Press, use: fn(BrowserTab)) -> (Text?, List<Text>) {
  tab = open_blank_tab()
  if press == :tap { tab.add_touch_screen() }
  tab.store(:local, "winter-kits", json.encode(plan_to_remove_from()))
  tab.visit("/")
  use(tab)
  outcome = (tab.stored(:local, "winter-kits"), tab.texts(css(".toast[data-kind=error]")))
  tab.close()
  outcome
}

fn type_in(tab: BrowserTab, field: Field, text: Str) {
  tab.click(role(:tab, field.screen.label))
  tab.type(field.label, text)
}

fn expect_nothing_lost(removal: Removal, field: Field, text: Str, press: Press) {
  never_removed = outcome_of(press, tab => {
    type_in(tab, field, text)
    tab.press("enter")
  })

  brought_back = outcome_of(press, tab => {
    tab.click(role(:tab, removal.screen.label))
    if removal == :site { tab.click(css(".sites [role=tab]", showing: "South")) }
    tab.click(removal.button)
    type_in(tab, field, text)
    press_bring_it_back(tab, press)
  })

  expect brought_back == never_removed
}

test "bringing something back in the middle of typing is as if it had never been removed" {
  set_time_limit(5m)
  expect_nothing_lost(each(Removal.all), each(Field.all), "17", :click)
}

test "something comes back however the button is pressed, even if what's typed has to be refused" {
  set_time_limit(5m)
  (removal, field, text) = each(
    (Removal.site, Field.count, "17"),
    (Removal.item, Field.price, "abc"),
    (Removal.kit, Field.kit_name, "home KIT"),
    (Removal.site, Field.site_name, "South"),
    (Removal.site, Field.count, "999,980"),
  )

  expect_nothing_lost(removal, field, text, each(Press.all))
}

const no_earlier_kits = "There are no earlier kits to put back. Keep these kits gives you some."

test "in a new plan, kits can't be put back until some are kept, and one that goes is offered" {
  tab = open_with(example_plan(), screen: :households)
  tab.click("New")
  tab.click("An empty plan")
  tab.click("Replace")
  tab.click("Add a site")
  enter(tab, "2 adults", "10")
  tab.click(role(:tab, "Needs"))
  tab.click("Add an item")
  enter(tab, "Name of Item 1", "Blanket")
  enter(tab, "Blanket price", "10")
  enter(tab, "Blanket per person", "1")
  enter(tab, "Blanket per home", "")
  tab.click(role(:tab, "Kits"))
  for (button, name, blankets) in [("Add a kit", "Kit 1", "2"), ("Add a pack", "Pack 1", "1")] {
    tab.click(button)
    enter(tab, "Blanket in {name}", blankets)
    enter(tab, "Packing for {name}", "1")
  }

  for _ in 0..2 {
    expect ticker(tab)[0] == "JD 210.000"
    expect tab.is_disabled("Put them back") and tab.is_visible(no_earlier_kits)
    tab.reload()
  }

  tab.click("Keep these kits")
  tab.click("One Blanket more in Kit 1")
  expect ticker(tab)[0] == "JD 220.000" and not tab.is_visible(no_earlier_kits)
  tab.click("Put them back")
  expect ticker(tab)[0] == "JD 210.000" and tab.count(css(".kit")) == 2
  expect tab.count(css(".toast")) == 0

  tab.click("Add a pack")
  tab.click("Put them back")
  expect tab.count(css(".kit")) == 2 and tab.is_visible("Removed Pack 2.")
  tab.click("Bring it back")
  expect tab.is_visible("Remove Pack 2") and kit_changes(tab) == ["Added Pack 2"]
}

test "putting the kits back names all that go, and bringing them back names any that goes again" {
  tab = open_with(small_plan(), screen: :kits)
  for button in ["Remove Bedding", "Add a kit", "Add a kit", "Add a pack"] { tab.click(button) }
  before = tab.stored(:local, "winter-kits")
  tab.click("Put them back")
  expect tab.is_visible("Removed Kit 1, Kit 2 and Pack 1.")
  tab.click("Bring it back")
  expect tab.stored(:local, "winter-kits") == before and tab.is_visible("Removed Bedding.")
  tab.click("Bring it back")
  expect kit_changes(tab).is_empty() and ticker(tab)[0] == "JD 4,567.000"
  tab.click("Undo")
  expect tab.stored(:local, "winter-kits") == before and not tab.is_visible("Bring it back")
}

// Which of the buttons on the screen is pressed next.
type Pick = Int where 0 <= it <= 6

fn saved_plan(tab: BrowserTab) -> Plan {
  json.decode<Plan>(tab.stored(:local, "winter-kits") else panic("the plan was saved"))
}

// Undo and Redo are in the masthead, with the buttons that ask first. The kits have dozens of
// buttons, so two of the first kit's stand for them all.
fn buttons_to_press(tab: BrowserTab) -> List<Text> {
  var buttons = tab.texts(css(".toast button, main button:not(.savings *)"))
  if saved_plan(tab).kits.first() is some(kit) {
    buttons += ["Remove {kit.name}", "One Coat more in {kit.name}"]
  }

  buttons.filter(label => label is not "" | "×" and tab.is_enabled(label))
}

test "whichever button takes a kit away, a notice names it, and can bring back all that there was" (
  starts_with_kits: Bool,
  presses: [Pick; 10],
) {
  set_time_limit(5m)
  start = if starts_with_kits { small_plan() } else { Plan { ..small_plan(), kits: [] } }
  tab = open_with(start, screen: :kits)
  var offered: Plan? = none
  for press in presses {
    buttons = buttons_to_press(tab)
    (button, before) = (buttons[press % buttons.size], saved_plan(tab))
    tab.click(button)
    after = saved_plan(tab)
    if button == "Bring it back" { expect after == offered }
    if button == "Put them back" { expect not after.kits.is_empty() }
    for kit in before.kits {
      if after.kits.any(other => other.id == kit.id) { continue }
      expect tab.has_text(css(".toast", showing: "Bring it back"), kit.name)
      offered = before
    }
  }
}
