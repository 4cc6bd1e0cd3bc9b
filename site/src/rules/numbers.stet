// Numbers as people write them, in a field or in a file.
import decimal
import unicode
import ./goods { Amount, Bale, Quantity, Rate, Stock }
import ./money { Budget, Dinars, Price }
import ./plan { Count, ParcelLimit, Reserve }
import ./refusal { Refusal }

// What the planner's language puts before the decimals. A point is read in any language.
pub type DecimalMark = point | comma

pub const allowed_counts = "a whole number from 0 to 1,000,000"

pub fn is_blank(typed: Str) -> Bool { unicode.trim(typed).is_empty() }

pub fn read_count(typed: Str) -> Count {
  if respelled(typed).to_int() is some(number) and Count.of(number) is some(count) { return count }
  fail Refusal.bad_number(allowed_counts)
}

pub fn read_quantity(typed: Str) -> Quantity {
  if respelled(typed).to_int() is some(number) and Quantity.of(number) is some(quantity) {
    return quantity
  }

  fail Refusal.bad_number("a whole number from 0 to 99")
}

pub fn read_stock(typed: Str) -> Stock {
  if respelled(typed).to_int() is some(number) and Stock.of(number) is some(stock) { return stock }
  fail Refusal.bad_number("a whole number from 0 to 10,000,000")
}

pub fn read_bale(typed: Str) -> Bale {
  if respelled(typed).to_int() is some(number) and Bale.of(number) is some(bale) { return bale }
  fail Refusal.bad_number("a whole number from 1 to 1,000")
}

pub fn read_reserve(typed: Str) -> Reserve {
  if respelled(typed).to_int() is some(number) and Reserve.of(number) is some(reserve) {
    return reserve
  }

  fail Refusal.bad_number("a whole number from 0 to 50")
}

pub fn read_parcel_limit(typed: Str) -> ParcelLimit {
  if respelled(typed).to_int() is some(number) and ParcelLimit.of(number) is some(limit) {
    return limit
  }

  fail Refusal.bad_number("a whole number from 1 to 20")
}

pub fn read_rate(typed: Str, mark: DecimalMark) -> Rate {
  if read_decimal<Amount>(typed, mark) is some(number) and Rate.of(number) is some(rate) {
    return rate
  }

  fail Refusal.bad_number("a number from 0 to 50, with up to two decimals")
}

pub fn read_price(typed: Str, mark: DecimalMark) -> Price {
  if read_decimal<Dinars>(typed, mark) is some(number) and Price.of(number) is some(price) {
    return price
  }

  fail Refusal.bad_number("a price from 0 to 999.999, with up to three decimals")
}

pub fn read_budget(typed: Str, mark: DecimalMark) -> Budget {
  if read_decimal<Dinars>(typed, mark) is some(number) and Budget.of(number) is some(budget) {
    return budget
  }

  fail Refusal.bad_number("a budget from 0 to 999,999,999, with up to three decimals")
}

// A number with too many decimals is refused, and never rounded.
fn read_decimal<D: Decimal>(typed: Str, mark: DecimalMark) -> D? {
  number = respelled(typed)
  with_point = if mark == :comma { number.replace(",", ".") } else { number }
  D.units(try decimal.read_entered(with_point, D.places))
}

// The same number in the digits 0 to 9, without the commas between its thousands, or the direction
// marks that come with pasted Arabic. Any other comma stays, so that 1,2 is never read as 12.
fn respelled(typed: Str) -> Text {
  var plain = ""
  for char in typed.chars {
    if unicode.digit_value(char) is some(digit) {
      plain.add("{digit}")
    } else if not unicode.is_default_ignorable(char) {
      plain.push_char(if char is '٫' | '．' { '.' } else { char })
    }
  }

  number = unicode.trim(plain)
  (whole, fraction) = number.cut('.')
  if not has_thousands(whole) { return number }
  whole.replace(",", "") + if fraction is some(digits) { ".{digits}" } else { "" }
}

// As in 1,200,000, or in 12,00,000, which is how South Asia writes it. 0,875 has none.
fn has_thousands(whole: Str) -> Bool {
  (first, some(rest)) = (whole.strip_prefix("+") else whole).cut(',') else return false
  sizes = rest.split(',').list().map(group => group.size)
  1 <= first.size <= 3
    and first[0] is '1'..='9'
    and sizes.last() == 3
    and sizes[0] >= 2
    and sizes == sizes.sorted()
}
