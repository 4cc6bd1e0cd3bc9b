// Steps that the page tests share.
import json
import test_tabs { BrowserTab, css, open_blank_tab, wait }
import ../rules/plan { Plan }
import ../screens { Screen }

pub fn open_with(start: Plan, screen: Screen = :order) -> BrowserTab {
  tab = open_blank_tab()
  tab.store(:local, "winter-kits", json.encode(start))
  tab.visit("/?screen={screen.name}")
  tab
}

pub fn rows(tab: BrowserTab, table: Str) -> List<Text> { tab.texts(css("{table} tbody tr")) }

pub fn enter(tab: BrowserTab, field: Str, text: Str) {
  tab.type(field, text)
  tab.press("enter")
}

// `picker` is the part of the page that has the file button.
pub fn choose(tab: BrowserTab, picker: Str, contents: [u8]) {
  tab.add_file("chosen", "text/plain", contents)
  tab.type(css("{picker} input[type=file]"), "chosen")
  wait(100ms)
}

// What's to pay, the state of the budget and who's covered, as every screen shows them.
pub fn ticker(tab: BrowserTab) -> List<Text> { tab.texts(css(".ticker b, .ticker .status")) }

// One field of each kind, in the small plan.
pub table Field | screen: Screen | label: Str {
  title         | :order         | "Name of the order"
  budget        | :order         | "Budget"
  reserve       | :order         | "Reserve, in percent"
  limit         | :order         | "Most parcels per household"
  site_name     | :households    | "Name of the site"
  count         | :households    | "2 adults"
  item_name     | :needs         | "Name of Coat"
  price         | :needs         | "Coat price"
  rate          | :needs         | "Coat per child"
  stock         | :needs         | "Coat in stock"
  bale          | :needs         | "Coat bale of"
  kit_name      | :kits          | "Name of Bedding"
  quantity      | :kits          | "Coat in Bedding"
  packing       | :kits          | "Packing for Bedding"
}

// What the Kits screen lists as changed since the kits were kept.
pub fn kit_changes(tab: BrowserTab) -> List<Text> { tab.texts(css(".changes li")) }
