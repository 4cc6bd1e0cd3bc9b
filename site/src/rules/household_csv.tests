import ./example { example_plan }
import ./samples { couple, family, north }

const heading = "site,adults,children,households\n"

test "counts are written a makeup to a row, and read back" {
  expect write([north]) == "site,adults,children,households\r\nNorth,1,0,4\r\nNorth,2,3,10\r\n"
  expect read(write(example_plan().sites)) == example_plan().sites
}

test "every site comes back in its place, with or without households" (counts: [u8?; 3]) {
  sites = List.filled_by(3, at => {
    var site = Site { id: at + 1, name: "Site {at}" }
    if counts[at] is some(count) { site.households[family] = Int(count) }
    site
  })

  expect read(write(sites)).map(site => (site.name, site.count(family), site.total()))
    == sites.map(site => (site.name, site.count(family), site.total()))
}

test "an awkward name comes back as it was, and isn't written as a formula" {
  site = Site { ..north, name: each("=1+1", "Block \"A\", east", "a;b;c;d;e", "مخيم الزعتري") }
  expect read(write([site])) == [site] and not write([site]).contains("\n=")
}

test "a list with a row for each household is counted up, and its other columns are left out" {
  sites = read(
    "\u{feff}Case; Children ;Adults;SITE\n17;3;2;Irbid\n;;;\n18;3;2; irbid\n19;0;2;Irbid\n",
    answer: :one_to_a_row,
  )
  expect sites.map(site => (site.name, site.count(family), site.count(couple))) == [("Irbid", 2, 1)]
}

test "adults, children and counts are read as the household fields read them" {
  expect read("{heading}Zaatari,٢,٣,\"1,200\"\n")[0].count(family) == 1200
  chosen = read("site;adults;children;عدد\nZaatari;٢;٣;١,٢٠٠\n", answer: :in_column(3))
  expect chosen[0].count(family) == 1200
}

test "rows whose sites would look the same on paper are for one site" {
  sites = read("{heading}East Amman,2,3,5\nIrbid,2,3,1\nEast  Amman\u{200f},2,3,2\n")
  expect sites.map(site => (site.name, site.count(family))) == [("East Amman", 7), ("Irbid", 1)]
}

test "the counts are read when their heading ends in a direction mark" {
  expect read("site,adults,children,households\u{200f}\nIrbid,2,3,500\n")[0].count(family) == 500
}

table Unseen    | text: Str {
  space         | " "
  no_break      | "\u{a0}"
  zero_width    | "\u{200b}"
  left_to_right | "\u{200e}"
  right_to_left | "\u{200f}"
  arabic_mark   | "\u{61c}"
  embedding     | "\u{202b}"
  byte_order    | "\u{feff}"
}

// The order of the columns, and what's around each heading, are drawn.
data Heading { place: u8, before: Unseen?, after: Unseen?, is_capitals: Bool }

test "headings that look the same in a spreadsheet give the same households" (
  headings: [Heading; 4],
) {
  order = [0, 1, 2, 3].sorted_by(at => headings[at].place)
  names = order.map(at => {
    Heading { before, after, is_capitals, .. } = headings[at]
    name = ["site", "adults", "children", "households"][at]
    "{before?.text else ""}{if is_capitals { name.upper_ascii() } else { name }}{after?.text else ""}"
  })

  cells = order.map(at => ["Irbid", "2", "3", "500"][at])
  sites = read("{names.join(",")}\n{cells.join(",")}\n")
  expect sites.map(site => (site.name, site.count(family), site.total())) == [("Irbid", 500, 500)]
}

test "headings that look the same refuse the file only if their column is read" {
  notes = "site,adults,children,Note,note\u{200f}\nIrbid,2,3,a,b\n"
  expect read(notes, answer: :one_to_a_row)[0].count(family) == 1
  expect read("site,adults,children,households,households\u{200f}\nIrbid,2,3,5,6\n") fails BadRow {
    line: 1,
    ..,
  }
}

table Wording | text: Str {
  usual       | "households"
  capitals    | "Households"
  singular    | "household"
  longer      | "Number of households"
  arabic      | "عدد الأسر"
  blank       | ""
  unseen      | "\u{200f} "
}

// The counts may be in any column and under any heading, with columns of case numbers beside them.
data Survey { wording: Wording, place: u8, headed_cases: [Bool; 2], cases: u8, counts: [u8; 3] }

fn Survey.counts_at(self) -> Size { Int(@place) % (4 + Int(@cases) % 3) }

fn Survey.text(self) -> Text {
  var rows: List<List<Text>> = [["site", "adults", "children"]]
  for number in 0..3 { rows.push(["Site {number}", "2", "3"]) }
  for line, edit row in rows {
    for at, is_headed in @headed_cases[..Int(@cases) % 3] {
      row.insert(at * 2, if line > 0 { "{line}" } else if is_headed { "Case {at}" } else { "" })
    }

    row.insert(@counts_at(), if line == 0 { "{@wording.text}" } else { "{@counts[line - 1]}" })
  }

  rows.map(row => row.join(",")).join("\n")
}

test "wherever a file has its counts, an import that asks nothing has every household" (
  drawn: Survey,
) {
  sites = read(drawn.text()) catch _ { return }
  expect sites.map(site => site.total()) == drawn.counts.map(count => Int(count))
}

test "the planner is asked just when no heading says households, and is taken at their word" (
  drawn: Survey,
) {
  counts = drawn.counts.map(count => Int(count))
  expect read(drawn.text(), answer: :in_column(drawn.counts_at())).map(site => site.total())
    == counts
  if drawn.wording is :usual | :capitals {
    expect read(drawn.text()).map(site => site.total()) == counts
    return
  }

  expect read(drawn.text(), answer: :one_to_a_row).map(site => site.total()) == [1, 1, 1]
  expect read(drawn.text()) fails Unclear { .. }
}

test "every other column is offered, by a label that tells it from the rest" {
  expect read(",site, Families ,adults,Note,children,note,\n1,A,2,3,4,5,6,7\n") fails Unclear {
    columns: [
      Column { at: 0, label: "Column 1 (no heading)" },
      Column { at: 2, label: "Families" },
      Column { at: 4, label: "Column 5 (Note)" },
      Column { at: 6, label: "Column 7 (note)" },
      Column { at: 7, label: "Column 8 (no heading)" },
    ],
  }
}

test "a row that runs past the headings refuses the file, and isn't taken as one household" {
  expect read("site,adults,children\nIrbid,2,3,500\n") fails BadRow { line: 2, .. }
}

test "one bad row refuses the file, and gives its line" {
  row = each(
    "A,6,7,1",
    "A,0,0,1",
    "A,-1,3,1",
    "A,2,,1",
    "A,2,1.5,1",
    "A,2,1,",
    "A,2,1,\"1,2\"",
    "A,2,1,1.200",
    "A,2,1,1,200",
    " ,2,1,1",
    "A,2,1",
    "\"A,2,1,1",
    "B,1,0,999996",
  )
  expect read("{heading}A,2,3,5\n{row}\n") fails BadRow { line: 3, .. }
}

test "a file without the columns, or without rows, is refused" {
  expect read(each("", "site,adults\nA,1\n")) fails BadRow { line: 1, .. }
  expect read(heading) fails BadRow { line: 2, .. }
}

test "there can be two hundred sites" {
  lines = List.filled_by(201, number => "Site {number},1,0,1\n")
  expect read(heading + lines[..200].join("")).size == 200
  expect read(heading + lines.join("")) fails BadRow { line: 202, .. }
}

test "no text makes the reader panic" (rest: Text) {
  _ = read(heading + rest) catch _ { return }
}
