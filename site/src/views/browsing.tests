// Steps that the page tests share.
import json
import test_tabs { BrowserTab, css, open_blank_tab, wait }
import ../rules/plan { Plan }
import ../screens { Screen }

pub fn open_with(start: Plan, screen: Screen = :order) -> BrowserTab {
  tab = open_blank_tab()
  tab.store(:local, "winter-kits", json.encode(start))
  tab.visit("/?screen={screen.name}")
  tab
}

pub fn rows(tab: BrowserTab, table: Str) -> List<Text> { tab.texts(css("{table} tbody tr")) }

pub fn enter(tab: BrowserTab, field: Str, text: Str) {
  tab.type(field, text)
  tab.press("enter")
}

// `picker` is the part of the page that has the file button.
pub fn choose(tab: BrowserTab, picker: Str, contents: [u8]) {
  tab.add_file("chosen", "text/plain", contents)
  tab.type(css("{picker} input[type=file]"), "chosen")
  wait(100ms)
}

// What's to pay, the state of the budget and who's covered, as every screen shows them.
pub fn ticker(tab: BrowserTab) -> List<Text> { tab.texts(css(".ticker b, .ticker .status")) }
