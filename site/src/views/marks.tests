import test_tabs { BrowserTab, css, role, wait }
import ../rules/example { example_plan }
import ../rules/goods { Item }
import ../rules/plan { Plan, Site }
import ../rules/samples { small_plan }
import ../screens { Screen }
import ./browsing { enter, open_with }

with test_tabs

test "a name with a digit is framed apart from its count, on the order and the lists" {
  set_time_limit(120s)
  tab = open_with(example_plan(), screen: :kits)
  enter(tab, "Name of Large kit", "طرد 3")
  enter(tab, "Name of Child pack", "حزمة 5")
  enter(tab, "Name of Small kit", "2 person kit")
  tab.click(role(:tab, "Needs"))
  enter(tab, "Name of Thermal blanket", "بطانية 2")

  tab.click(role(:tab, "Order"))
  expect tab.texts(css("#kit-table .framed")) == ["2 person kit", "طرد 3", "حزمة 5"]
  expect tab.texts(css("#item-table .framed")) == ["بطانية 2"]
  expect tab.texts(css("#type-table tr:first-child .framed")) == ["2 person kit"]
  expect tab.is_visible(css(".kit-name:not(:has(.framed))", text: "1 × Family kit"))

  tab.click("2 adults, 6 children")
  expect tab.texts(css("dialog .parcels")) == ["1 × طرد 3 + 2 × حزمة 5"]
  expect tab.texts(css("dialog .framed")) == ["طرد 3", "حزمة 5", "بطانية 2"]
  tab.press("escape")

  tab.click(role(:tab, "Packing lists"))
  for is_printing in [false, true] {
    tab.set_printing(is_printing)
    expect tab.is_visible(css(".quantity:has(.framed)", text: "9 × بطانية 2,"))
    expect Set.of(tab.texts(css(".handout .framed"))) == Set.of(["2 person kit", "طرد 3", "حزمة 5"])
  }
}

// Every name begins with `stem`. There's a reserve, an item in no kit, and every kind of change to
// the kits.
fn with_names_from(stem: Str) -> Plan {
  letters = "abcdefgh"
  start = small_plan()
  listed = start.items + [Item { id: 7, name: "Lamp", per_home: 1 }]
  kits = start.kits.map(kit => Kit { ..kit, name: "{stem} {letters[kit.id..kit.id + 1]}" })
  Plan {
    ..start,
    items: listed.map(item => Item { ..item, name: "{stem} {letters[item.id..item.id + 1]}" }),
    kits,
    sites: start.sites.map(site => Site { ..site, name: "{stem} {letters[site.id..site.id + 1]}" }),
    reserve: 5,
    earlier_kits: [Kit { id: kits[0].id, name: "{stem} y" }, Kit { id: 9, name: "{stem} z" }],
  }
}

// This leaves out the menu of sites above the lists, whose options have no counts.
fn expect_framed(tab: BrowserTab, stem: Str, has_digit: Bool) {
  parts = tab.texts(css(".screen > :not(.screen-only)"))
  shown = parts.sum(text => text.split_text(stem).list().size - 1)
  framed = tab.texts(css(".screen .framed"))
  expect framed.size == if has_digit { shown } else { 0 }
  expect framed.all(name => name.starts_with(stem) and name.size == stem.size + 2)
}

test "wherever a name is written, it's framed whole just if it has a digit, in any script" {
  set_time_limit(120s)
  (stem, has_digit) = each(
    ("Box 2", true),
    ("2 person box", true),
    ("طرد ٣", true),
    ("किट ३", true),
    ("ሳጥን ፫", true),
    ("箱３", true),
    ("½ box", true),
    ("Box", false),
    ("طرد", false),
  )

  tab = open_with(with_names_from(stem))
  tab.click("2 adults, 3 children")
  expect_framed(tab, stem, has_digit)
  tab.press("escape")
  for screen in Screen.all {
    tab.click(role(:tab, screen.label))
    if screen == :kits {
      tab.click("Look for savings")
      wait(1s)
      expect tab.count(css(".savings li")) == 3
    }

    expect_framed(tab, stem, has_digit)
  }
}
