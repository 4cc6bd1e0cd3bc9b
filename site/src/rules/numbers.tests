table Script | zero: Int {
  latin      | 0x30
  arabic     | 0x660
  persian    | 0x6f0
}

fn written_in(script: Script, number: Str) -> Text {
  var written = ""
  for char in number.chars {
    written.push_char(
      if char.to_digit(10) is some(digit) { Char(script.zero + digit) } else { char }
    )
  }

  written
}

fn with_mark(text: Str, mark: DecimalMark) -> Typed { Typed { text, mark } }

test "any count is read in any digits, with or without its commas" (count: Count, script: Script) {
  expect read_count(written_in(script, "{count}")) == count
  expect read_count(written_in(script, count.with_commas())) == count
}

test "a count may have spaces, direction marks, a plus or leading zeros" {
  expect read_count(each(" 1200\u{a0}", "\u{200f}١,٢٠٠ \u{200f}", "+1,200", "001200")) == 1200
  expect read_count(each("1,000,000", "10,00,000")) == 1_000_000
}

test "a comma or a point that isn't between thousands refuses a count" {
  typed = each(
    "1,2",
    "1,20",
    "1,2000",
    "1234,567",
    "0,875",
    "01,200",
    ",200",
    "1,200,",
    "1,,200",
    "1,0,000",
    "1.200",
    "1٫200",
    "1,200.0",
    "1 200",
    "-1",
    "-1,200",
    "1,000,001",
    "1e3",
    "9".repeat(30),
  )
  expect read_count(typed) fails Refusal.bad_number("a whole number from 0 to 1,000,000")
}

test "a blank count is zero in a field, and is refused in a file" {
  blank = each("", " \u{a0}")
  expect read_count(blank) == 0
  expect read_count_in_file(blank) fails Refusal.bad_number("a whole number from 0 to 1,000,000")
}

test "a field that may be blank reads back whatever it shows" (
  count: Count,
  stock: Stock,
  bale: Bale,
  reserve: Reserve,
  limit: ParcelLimit?,
  rate: Rate,
  budget: Budget?,
  mark: DecimalMark,
) {
  expect read_count(show_count(count)) == count and read_stock(show_stock(stock)) == stock
  expect read_bale(show_bale(bale)) == bale and read_reserve(show_reserve(reserve)) == reserve
  expect read_parcel_limit(show_parcel_limit(limit)) == limit
  expect read_rate(with_mark(show_rate(rate), mark)) == rate
  expect read_budget(with_mark(show_budget(budget), mark)) == budget
}

test "any amount is read back exactly, as its field or the page shows it" (
  price: Price,
  budget: Budget,
  rate: Rate,
  script: Script,
  mark: DecimalMark,
) {
  expect read_price(with_mark(written_in(script, "{price}"), mark)) == price
  expect read_rate(with_mark(written_in(script, "{rate}"), mark)) == rate
  expect read_budget(with_mark(written_in(script, "{budget}"), mark)) == budget
  expect read_budget(with_mark(written_in(script, "{budget}".with_commas()), mark)) == budget
}

test "each field takes the ends of its range" {
  expect (read_quantity("0"), read_quantity("99")) == (0, 99)
  expect (read_stock("0"), read_stock("10,000,000")) == (0, 10_000_000)
  expect (read_bale("1"), read_bale("1,000")) == (1, 1000)
  expect (read_reserve("0"), read_reserve("50")) == (0, 50)
  expect (read_parcel_limit("1"), read_parcel_limit("20")) == (1, 20)
  expect read_rate(with_mark("0", :point)) == 0
  expect read_rate(with_mark("50", :point)) == 50
  expect read_price(with_mark("0", :point)) == 0
  expect read_price(with_mark("999.999", :point)) == 999.999
  expect read_budget(with_mark("0", :point)) == 0
  expect read_budget(with_mark("999,999,999", :point)) == 999_999_999
}

test "a comma between thousands is never a decimal mark, and no other comma is ever dropped" {
  expect read_budget(with_mark("400,000", each(DecimalMark.all))) == 400_000
  expect read_price(with_mark("7,250", each(DecimalMark.all))) fails Refusal.bad_number(_)
  expect read_budget(with_mark(each("400,00", "0,875"), :point)) fails Refusal.bad_number(_)
  expect read_budget(with_mark("1.200,5", :comma)) fails Refusal.bad_number(_)
  expect read_price(with_mark("0,875", :comma)) == 0.875
    and read_price(with_mark("7.250", :comma)) == 7.25
  expect read_price(with_mark("7,25", :comma)) == 7.25
    and read_price(with_mark("٧٫٢٥", :point)) == 7.25
}
