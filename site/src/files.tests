import test_tabs { BrowserTab, css, wait }
import ./rules/samples { small_plan }
import ./views/browsing { open_with, ticker }

with test_tabs

fn choose(tab: BrowserTab, picker: Str, contents: [u8]) {
  tab.add_file("chosen", "text/plain", contents)
  tab.type(css("{picker} input[type=file]"), "chosen")
  wait(100ms)
}

const survey = "name,site,adults,children\nHaddad,Irbid,2,3\nKhalil,Irbid,1,0\nSaleh,Karak,2,3\n"

test "imported households replace the others, and no name is kept" {
  tab = open_with(small_plan, screen: :households)
  choose(tab, "main", survey)
  expect tab.has_text(css("dialog"), "The file has 3 households at 2 sites.")
  tab.click("Replace")
  expect tab.texts(css(".sites [role=tab] > *")) == ["Irbid", "2", "Karak", "1"]
  expect ticker(tab)[0] == "JD 321.00"
  stored = tab.stored(:local, "winter-kits") else ""
  expect stored.contains("Irbid") and not stored.contains("Haddad")
  tab.click("Undo")
  expect ticker(tab)[0] == "JD 4,567.00"
}

test "an import that's called off changes nothing, and can be tried again" {
  tab = open_with(small_plan, screen: :households)
  choose(tab, "main", survey)
  tab.click("Cancel")
  expect tab.is_disabled("Undo")
  choose(tab, "main", survey)
  tab.click("Replace")
  expect ticker(tab)[0] == "JD 321.00"
}

test "a household of thirteen stops the import, and isn't dropped" {
  tab = open_with(small_plan, screen: :households)
  choose(tab, "main", survey + "Omar,Karak,4,9\n")
  expect tab.is_visible(
    "Nothing was imported. Line 5: A household has from 1 to 12 people, and this has 13."
  )
  expect tab.is_disabled("Undo")
}

test "a file that isn't text is refused" {
  tab = open_with(small_plan, screen: :households)
  choose(tab, "main", [0xff, 0xc0, 0x00])
  expect tab.screen().contains("couldn't be read as UTF-8") and tab.is_disabled("Undo")
}

test "the counts can be downloaded" {
  tab = open_with(small_plan, screen: :households)
  tab.click("Download CSV")
  expect tab.downloads()[0].name == "households.csv"
  expect tab.downloads()[0].body
    == "\u{feff}site,adults,children,households\r\nNorth,1,0,4\r\nNorth,2,3,10\r\nSouth,2,0,7\r\nSouth,2,3,20\r\n".bytes
}
