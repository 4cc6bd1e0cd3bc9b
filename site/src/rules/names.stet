// Names and ids. Packers go by name, so no two sites, items or kits may share one.
import unicode
import ./goods { Name }
import ./refusal { Refusal }

pub fn is_same_name(one: Str, other: Str) -> Bool {
  unicode.name_key(one) == unicode.name_key(other)
}

pub fn read_name(typed: Str, taken: [Name] = []) -> Name {
  name = unicode.trim(typed)
  if name.is_empty() { fail Refusal.blank_name }
  if taken.any(other => is_same_name(other, name)) { fail Refusal.name_taken(name) }
  Name.of(name) else fail Refusal.long_name
}

// The first of "Site 1", "Site 2" and so on that isn't taken.
pub fn numbered_name(word: Str, taken: [Name]) -> Name {
  var number = 1
  while taken.any(other => is_same_name(other, "{word} {number}")) { number += 1 }
  "{word} {number}"
}

pub fn unused_id(taken: [Int]) -> Int {
  var id = 1
  while taken.has(id) { id += 1 }
  id
}

expect read_name("  مخيم الزعتري ") == "مخيم الزعتري"
expect read_name("  ") fails Refusal.blank_name
expect read_name("x".repeat(121)) fails Refusal.long_name
expect read_name("AZRAQ ", taken: ["Azraq"]) fails Refusal.name_taken("AZRAQ")
expect numbered_name("Site", ["site 1", "Site 3"]) == "Site 2"
expect unused_id([3, 1]) == 2
