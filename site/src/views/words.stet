// How figures are written on the page, and the words that several views share.
import ../rules/money { Sum, as_sum }

pub fn amount(sum: Sum) -> Text { sum.text().with_commas().replace("-", "−") }

pub fn jd(sum: Sum) -> Text { "JD {amount(sum)}" }

pub fn counted(count: Int, one: Str, many: Str) -> Text {
  "{count.with_commas()} {if count == 1 { one } else { many }}"
}

pub fn households(count: Int) -> Text { counted(count, "household", "households") }

pub fn parcels(count: Int) -> Text { counted(count, "parcel", "parcels") }

// A column that's mostly zeros is easier to read with dashes.
pub fn count_or_dash(count: Int) -> Text {
  if count == 0 { "–" } else { count.with_commas() }
}

pub fn signed(change: Int) -> Text { "{sign(change)}{change.abs().with_commas()}" }

pub fn signed_amount(change: Sum) -> Text { "{if change > 0 { "+" } else { "" }}{amount(change)}" }

fn sign(number: Int) -> Str {
  if number < 0 { "−" } else if number > 0 { "+" } else { "" }
}

// What a search that was cut short hasn't ruled out.
pub table Doubt    | words: Str {
  cheaper          | "a cheaper one may exist"
  cheaper_or_fewer | "a cheaper one may exist, or one with fewer parcels"
  within_limit     | "one within the limit may exist"
}

// `types` is how many types of household the warning is for, if it should say.
pub fn cut_short_warning(doubt: Doubt, types: Int? = none) -> Text {
  start = if types is some(count) {
    "For {counted(count, "type", "types")} of household, there"
  } else {
    "There"
  }

  "{start} were too many mixes to try them all, so {doubt.words}."
}

expect [-1200, 0, 5].map(change => signed(change)) == ["−1,200", "0", "+5"]
expect jd(as_sum(1234567.05)) == "JD 1,234,567.050"
expect amount(as_sum(-0.5)) == "−0.500"
expect households(1) == "1 household" and households(1200) == "1,200 households"

expect cut_short_warning(:cheaper)
  == "There were too many mixes to try them all, so a cheaper one may exist."
