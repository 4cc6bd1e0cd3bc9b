// How figures are written on the page.
import ../rules/money { Dinars }

pub fn amount(dinars: Dinars) -> Text {
  piastres = dinars.units.abs()
  sign = if dinars < 0 { "−" } else { "" }
  "{sign}{(piastres / 100).with_commas()}.{(piastres % 100).zero_pad(2)}"
}

pub fn jd(dinars: Dinars) -> Text { "JD {amount(dinars)}" }

pub fn counted(count: Int, one: Str, many: Str) -> Text {
  "{count.with_commas()} {if count == 1 { one } else { many }}"
}

pub fn households(count: Int) -> Text { counted(count, "household", "households") }

// A column that's mostly zeros is easier to read with dashes.
pub fn count_or_dash(count: Int) -> Text {
  if count == 0 { "–" } else { count.with_commas() }
}

pub fn signed(change: Int) -> Text { "{sign(change)}{change.abs().with_commas()}" }

pub fn signed_amount(change: Dinars) -> Text { "{sign(change.units)}{amount(change.abs())}" }

fn sign(number: Int) -> Str {
  if number < 0 { "−" } else if number > 0 { "+" } else { "" }
}

expect [-1200, 0, 5].map(change => signed(change)) == ["−1,200", "0", "+5"]
expect jd(1234567.05) == "JD 1,234,567.05"
expect amount(-0.5) == "−0.50"
expect households(1) == "1 household" and households(1200) == "1,200 households"
