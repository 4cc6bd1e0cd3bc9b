table Script | zero: Int {
  latin      | 0x30
  arabic     | 0x660
  persian    | 0x6f0
}

fn written_in(script: Script, number: Str) -> Text {
  var written = ""
  for char in number.chars {
    written.push_char(
      if char.to_digit(10) is some(digit) { Char(script.zero + digit) } else { char }
    )
  }

  written
}

test "any count is read in any digits, with or without its commas" (count: Count, script: Script) {
  expect read_count(written_in(script, "{count}")) == count
  expect read_count(written_in(script, count.with_commas())) == count
}

test "a count may have spaces, direction marks, a plus or leading zeros" {
  expect read_count(each(" 1200\u{a0}", "\u{200f}١,٢٠٠ \u{200f}", "+1,200", "001200")) == 1200
  expect read_count(each("1,000,000", "10,00,000")) == 1_000_000
}

test "a comma or a point that isn't between thousands refuses a count" {
  typed = each(
    "1,2",
    "1,20",
    "1,2000",
    "1234,567",
    "0,875",
    "01,200",
    ",200",
    "1,200,",
    "1,,200",
    "1,0,000",
    "1.200",
    "1٫200",
    "1,200.0",
    "1 200",
    "",
    "-1",
    "-1,200",
    "1,000,001",
    "1e3",
    "9".repeat(30),
  )
  expect read_count(typed) fails Refusal.bad_number("a whole number from 0 to 1,000,000")
}
