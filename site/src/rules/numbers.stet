// Numbers as people write them, in a field or in a file.
import unicode
import ./plan { Count }
import ./refusal { Refusal }

pub const allowed_counts = "a whole number from 0 to 1,000,000"

pub fn read_count(typed: Str) -> Count {
  if respelled(typed).to_int() is some(number) and Count.of(number) is some(count) { return count }
  fail Refusal.bad_number(allowed_counts)
}

// The same number in the digits 0 to 9, without the commas between its thousands, or the direction
// marks that come with pasted Arabic. Any other comma stays, so that 1,2 is never read as 12.
fn respelled(typed: Str) -> Text {
  var plain = ""
  for char in typed.chars {
    if unicode.digit_value(char) is some(digit) {
      plain.add("{digit}")
    } else if not unicode.is_default_ignorable(char) {
      plain.push_char(if char is '٫' | '．' { '.' } else { char })
    }
  }

  number = unicode.trim(plain)
  (whole, fraction) = number.cut('.')
  if not has_thousands(whole) { return number }
  whole.replace(",", "") + if fraction is some(digits) { ".{digits}" } else { "" }
}

// As in 1,200,000, or in 12,00,000, which is how South Asia writes it. 0,875 has none.
fn has_thousands(whole: Str) -> Bool {
  (first, some(rest)) = (whole.strip_prefix("+") else whole).cut(',') else return false
  sizes = rest.split(',').list().map(group => group.size)
  1 <= first.size <= 3
    and first[0] is '1'..='9'
    and sizes.last() == 3
    and sizes[0] >= 2
    and sizes == sizes.sorted()
}
