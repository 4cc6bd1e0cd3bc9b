// Reads a file that "Save a copy" wrote, and that anyone may have changed since.
import json { Json, RawJson }
import ./goods { Item, Kit, Name }
import ./names { name_key }
import ./plan { Plan, Site, hold_only }

pub data BadFile { problem: Text }

// A file in the first layout would be mended as it's read. It's refused instead, since the planner
// still has the file, and knows better what it should say.
pub fn read(text: Str) -> Plan fails BadFile {
  if json.try_decode<Map<Text, RawJson>>(text) is some(fields) { check_lists(fields) }
  json.try_decode<Plan>(text)
    else fail BadFile { problem: "That file isn't a plan that was saved from this page." }
}

// This reads the lists without their rules, so that the planner can be told which rule is broken.
fn check_lists(fields: Map<Text, RawJson>) {
  items = list_in<Item>(fields, "items") else return
  check_names("items", items.map(item => item.name))
  check_kits("kits", list_in<Kit>(fields, "kits") else [], items)
  check_kits("earlier kits", list_in<Kit>(fields, "earlier_kits") else [], items)
  check_names("sites", (list_in<Site>(fields, "sites") else []).map(site => site.name))
}

fn list_in<T: Json + Owned>(fields: Map<Text, RawJson>, name: Str) -> List<T>? {
  json.try_decode<List<T>>((try fields.get(name)).text())
}

fn check_kits(things: Str, kits: [Kit], items: [Item]) {
  check_names(things, kits.map(kit => kit.name))
  if kits.first_where(kit => not hold_only([kit], items)) is some(kit) {
    fail refused(things, "“{kit.name}” holds an item that isn't listed.")
  }
}

fn check_names(things: Str, names: [Name]) {
  var keys = Set<Text>()
  for name in names {
    key = name_key(name)
    if key.is_empty() { fail refused(things, "One has a blank name.") }
    if not keys.add(key) { fail refused(things, "Two are called “{name}”.") }
  }
}

fn refused(things: Str, reason: Str) -> BadFile {
  BadFile { problem: "Nothing was opened, because of that plan's {things}. {reason}" }
}
