// Why a change to the plan wasn't made.
import unicode
import ./goods { Name }

pub type Refusal = blank_name | long_name

pub fn Refusal.message(self) -> Text {
  match self {
    :blank_name => "A name can't be blank."
    :long_name => "That name is too long."
  }
}

pub fn read_name(typed: Str) -> Name {
  name = unicode.trim(typed)
  if name.is_empty() { fail Refusal.blank_name }
  Name.of(name) else fail Refusal.long_name
}

expect read_name("  مخيم الزعتري ") == "مخيم الزعتري"
expect read_name("  ") fails Refusal.blank_name
expect read_name("x".repeat(121)) fails Refusal.long_name
