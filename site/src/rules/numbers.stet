// The number fields: what each takes, what a blank in it means, and the words that refuse the rest.
// A field's limits are its type's, and it's proved that no reader lets another number through.
must only panic explicitly

import decimal
import unicode
import ./goods {
  Amount, Bale, Quantity, Rate, Stock, max_bale, max_quantity, max_rate, max_stock, min_bale,
}
import ./money { Budget, Price, max_budget, max_price }
import ./plan {
  Count, ParcelLimit, Reserve, max_households, max_parcel_limit, max_reserve, min_parcel_limit,
}
import ./refusal { Refusal }

// What the planner's language puts before the decimals. A point is read in any language.
pub type DecimalMark = point | comma

// What was typed in a field that takes decimals.
pub data Typed { text: Text, mark: DecimalMark }

// These three can't be left blank.
pub fn read_quantity(typed: Str) -> Quantity { read_whole(typed, 0, max_quantity) }

pub fn read_price(typed: Typed) -> Price { read_decimal(typed, "a price", max_price) }

pub fn read_count_in_file(cell: Str) -> Count { read_whole(cell, 0, max_households) }

pub const allowed_counts = whole_numbers(0, max_households)

// Each of the rest reads a blank as one value, and shows that value as a blank.
pub fn read_count(typed: Str) -> Count {
  if is_blank(typed) { 0 } else { read_count_in_file(typed) }
}

pub fn show_count(count: Count) -> Text {
  if count == 0 { "" } else { "{count}" }
}

pub fn read_stock(typed: Str) -> Stock {
  if is_blank(typed) { 0 } else { read_whole(typed, 0, max_stock) }
}

pub fn show_stock(stock: Stock) -> Text {
  if stock == 0 { "" } else { stock.with_commas() }
}

pub fn read_bale(typed: Str) -> Bale {
  if is_blank(typed) { 1 } else { read_whole(typed, min_bale, max_bale) }
}

pub fn show_bale(bale: Bale) -> Text {
  if bale == 1 { "" } else { bale.with_commas() }
}

pub fn read_reserve(typed: Str) -> Reserve {
  if is_blank(typed) { 0 } else { read_whole(typed, 0, max_reserve) }
}

pub fn show_reserve(reserve: Reserve) -> Text {
  if reserve == 0 { "" } else { "{reserve}" }
}

pub fn read_parcel_limit(typed: Str) -> ParcelLimit? {
  if is_blank(typed) { none } else { read_whole(typed, min_parcel_limit, max_parcel_limit) }
}

pub fn show_parcel_limit(limit: ParcelLimit?) -> Text {
  if limit is some(most) { "{most}" } else { "" }
}

pub fn read_rate(typed: Typed) -> Rate {
  if is_blank(typed.text) { 0 } else { read_decimal<Amount>(typed, "a number", max_rate) }
}

pub fn show_rate(rate: Rate) -> Text {
  if rate == 0 { "" } else { "{rate}" }
}

pub fn read_budget(typed: Typed) -> Budget? {
  if is_blank(typed.text) { none } else { read_decimal(typed, "a budget", max_budget) }
}

pub fn show_budget(budget: Budget?) -> Text {
  if budget is some(amount) { "{amount}".with_commas() } else { "" }
}

fn is_blank(typed: Str) -> Bool { unicode.trim(typed).is_empty() }

fn read_whole(typed: Str, least: Int, most: Int) -> Int {
  claim if succeeds { least <= result <= most }

  if respelled(typed).to_int() is some(number) and least <= number <= most { return number }
  fail Refusal.bad_number(whole_numbers(least, most))
}

fn whole_numbers(least: Int, most: Int) -> Text {
  "a whole number from {least.with_commas()} to {most.with_commas()}"
}

// A number with too many decimals is refused, and never rounded.
fn read_decimal<D: Decimal>(typed: Typed, noun: Str, most: D) -> D {
  claim if succeeds { 0 <= result.units <= most.units }

  number = respelled(typed.text)
  with_point = if typed.mark == :comma { number.replace(",", ".") } else { number }
  if decimal.read_entered(with_point, D.places) is some(units) and 0 <= units <= most.units {
    return D.units(units)
  }

  fail Refusal.bad_number(decimal_numbers(noun, most))
}

fn decimal_numbers<D: Decimal>(noun: Str, most: D) -> Text {
  exact = most.text().with_commas()
  shortest = exact.strip_suffix(".{"0".repeat(D.places)}") else exact
  "{noun} from 0 to {shortest}, with up to {in_words(D.places)} decimals"
}

fn in_words(places: Int) -> Text {
  match places {
    2 => "two"
    3 => "three"
    else => "{places}"
  }
}

// The same number in the digits 0 to 9, without the commas between its thousands, or the direction
// marks that come with pasted Arabic. Any other comma stays, so that 1,2 is never read as 12.
fn respelled(typed: Str) -> Text {
  var plain = ""
  for char in typed.chars {
    if unicode.digit_value(char) is some(digit) {
      plain.add("{digit}")
    } else if not unicode.is_default_ignorable(char) {
      plain.push_char(if char is '٫' | '．' { '.' } else { char })
    }
  }

  number = unicode.trim(plain)
  (whole, fraction) = number.cut('.')
  if not has_thousands(whole) { return number }
  whole.replace(",", "") + if fraction is some(digits) { ".{digits}" } else { "" }
}

// As in 1,200,000, or in 12,00,000, which is how South Asia writes it. 0,875 has none.
fn has_thousands(whole: Str) -> Bool {
  (first, some(rest)) = (whole.strip_prefix("+") else whole).cut(',') else return false
  sizes = rest.split(',').list().map(group => group.size)
  1 <= first.size <= 3
    and first[0] is '1'..='9'
    and sizes.last() == 3
    and sizes[0] >= 2
    and sizes == sizes.sorted()
}
