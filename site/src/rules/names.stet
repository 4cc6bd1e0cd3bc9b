// Names and ids. Packers go by name, so no two sites, items or kits may share one.
import unicode
import ./goods { Name }
import ./refusal { Refusal }

// Two names are the same if they have the same key. It leaves out case, and what a packer can't see
// on paper: the width of a space, and the direction marks that come with pasted Arabic.
pub fn name_key(name: Str) -> Text {
  var seen = ""
  for char in name.chars {
    if not unicode.is_default_ignorable(char) { seen.push_char(char) }
  }

  unicode.name_key(unicode.words(seen).list().join(" "))
}

pub fn is_same_name(one: Str, other: Str) -> Bool { name_key(one) == name_key(other) }

// Signs such as ½ and ③ count too, since they're as easily read as a number.
pub fn has_digit(name: Str) -> Bool {
  for char in name.chars {
    if unicode.category(char) is :decimal_number | :letter_number | :other_number { return true }
  }

  false
}

pub fn read_name(typed: Str, taken: [Name] = []) -> Name {
  claim if succeeds {
    every other in taken { name_key(other) != name_key(result) }
  }

  name = unicode.trim(typed)
  if name_key(name).is_empty() { fail Refusal.blank_name }
  if taken.any(other => is_same_name(other, name)) { fail Refusal.name_taken(name) }
  Name.of(name) else fail Refusal.long_name
}

// The first of "Site 1", "Site 2" and so on that isn't taken. A long word is cut to make room.
pub fn numbered_name(word: Str, taken: [Name]) -> Name {
  claim every other in taken { name_key(other) != name_key(result) }

  var number = 1
  loop {
    name = Name("{word.first_bytes(96)} {number}")
    if not taken.any(other => is_same_name(other, name)) { return name }

    // This can't wrap, since few names are taken. A `+` would leave a guard, which an upgrade of a
    // saved plan may not have.
    number = number +% 1
  }
}

// The first to have a name keeps it, and any others that share it are numbered.
pub fn made_distinct(names: [Name]) -> List<Name> {
  claim result.size == names.size and result.all_distinct(name => name_key(name))

  var distinct = List<Name>()
  for name in names {
    if distinct.any(other => is_same_name(other, name)) {
      distinct.push(numbered_name(name, copy distinct + names))
    } else {
      distinct.push(name)
    }
  }

  distinct
}

pub fn unused_id(taken: [Int]) -> Int {
  var id = 1
  while taken.has(id) { id += 1 }
  id
}

expect read_name("  مخيم الزعتري ") == "مخيم الزعتري"
expect read_name("  ") fails Refusal.blank_name
expect read_name("\u{200f}") fails Refusal.blank_name
expect read_name("x".repeat(121)) fails Refusal.long_name
expect read_name("AZRAQ ", taken: ["Azraq"]) fails Refusal.name_taken("AZRAQ")
expect numbered_name("Site", ["site 1", "Site 3"]) == "Site 2"
expect unused_id([3, 1]) == 2

test is_same_name {
  "Small kit", "small  KIT"     => true
  "Small kit", "Small\u{a0}kit" => true
  "Small kit", "Small\tkit"     => true
  "الزرقاء", "\u{200f}الزرقاء"  => true
  "Small kit", "Smallkit"       => false
  "Kit 1 2", "Kit 12"           => false
}

expect made_distinct(["Kit", "kit", "Kit 1", "KIT"]) == ["Kit", "kit 2", "Kit 1", "KIT 3"]

test "a long name that's shared is cut between its letters" {
  name = Name("x" + "م".repeat(59))
  expect made_distinct([name, name]) == [name, "x{"م".repeat(47)} 1"]
}
