import ./example { example_plan }
import ./samples {
  example_before_limit, example_before_stock, first_layout, home_kit, limited_example,
  second_layout, small_plan,
}

test "a saved copy is read as it was, in each of the three layouts" {
  expect read(json.encode(example_plan())) == example_plan()
  expect read(each(first_layout, second_layout)) == small_plan()
}

test "a copy from before there was stock opens with none, single pieces and no reserve" {
  opened = read(example_before_stock)
  expect opened == example_plan() and opened.reserve == 0
  expect opened.items.all(item => (item.stock, item.bale) == (0, 1))
}

test "a copy keeps its limit on parcels, and one from before there was a limit has none" {
  expect read(json.encode(limited_example(4))) == limited_example(4)
  expect read(example_before_limit) == limited_example(none)
}

const flaws: List<(Text, Text, Text)> = [
  (`"Bedding"`, `"home  kit"`, "kits. Two are called “home  kit”."),
  (`"Coat"`, `"Heater"`, "items. Two are called “Heater”."),
  (`"South"`, `"North "`, "sites. Two are called “North ”."),
  (`"South"`, `" "`, "sites. One has a blank name."),
  (`[[2,1]]`, `[[2,1],[4,5]]`, "kits. “Child pack” holds an item that isn't listed."),
  (
    `"budget"`,
    `"earlier_kits":[{"id":1,"name":"Old","contents":[[4,5]]}],"budget"`,
    "earlier kits. “Old” holds an item that isn't listed.",
  ),
  (
    `"budget"`,
    `"earlier_kits":[{"id":1,"name":"Old"},{"id":2,"name":"Old"}],"budget"`,
    "earlier kits. Two are called “Old”.",
  ),
]

test "a flaw refuses the file, in each of the three layouts" {
  (good, bad, why) = each(flaws)
  problem = "Nothing was opened, because of that plan's {why}"
  saved = each(first_layout, second_layout, json.encode(small_plan()))
  expect read(saved.replace(good, bad)) fails BadFile { problem }
}

test "the plan's own rules refuse those flaws too, apart from a blank name" {
  (good, bad, _) = each(flaws.filter(flaw => flaw.1 != `" "`))
  expect json.try_decode<Plan>(json.encode(small_plan()).replace(good, bad)) is none
}

test "a kit may have the name that an earlier one had" {
  renewed = Plan { ..small_plan(), earlier_kits: [Kit { ..home_kit, id: 9 }] }
  expect read(json.encode(renewed)) == renewed
}

// Each has what a member holds in the small plan, the ends of its range, and what's just outside.
const ranges: List<(Text, Text, List<Text>, List<Text>)> = [
  (`"price":`, "8.000", ["0", "999.999"], ["-0.001", "1000"]),
  (`"packing":`, "2.000", ["0", "999.999"], ["-0.001", "1000"]),
  (`"budget":`, "5000.000", ["0", "999999999"], ["-0.001", "999999999.001"]),
  (`"per_child":`, "1.00", ["0", "50"], ["-0.01", "50.01"]),
  (`"stock":`, "0", ["0", "10000000"], ["-1", "10000001"]),
  (`"bale":`, "1", ["1", "1000"], ["0", "1001"]),
  (`"reserve":`, "0", ["0", "50"], ["-1", "51"]),
  (`"parcel_limit":`, "4", ["1", "20"], ["0", "21"]),
  (`[[2,`, "1", ["0", "99"], ["-1", "100"]),
  (`"children":3},`, "10", ["0", "999969"], ["-1", "999970"]),
]

test "a saved plan opens with any number at an end of its range, and with none beyond it" {
  (member, was, ends, outside) = each(ranges)
  saved = json.encode(Plan { ..small_plan(), parcel_limit: 4 })
  for number in ends + outside {
    opened = json.try_decode<Plan>(saved.replace(member + was, member + number))
    expect (opened is not none) == ends.has(number)
  }
}
