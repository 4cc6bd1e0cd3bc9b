// Household counts as a spreadsheet's rows.
import csv
import unicode
import ./makeup { Makeup, all_makeups }
import ./names { name_key, read_name }
import ./numbers { read_count_in_file }
import ./plan { Count, Site, Sites, max_households, max_sites }
import ./refusal { Refusal, too_many_households }

pub data BadRow { line: Int, problem: Text }

pub fn BadRow.message(self) -> Text { "Nothing was imported. Line {@line}: {@problem}" }

// Where a file says how many households each row stands for. Columns are numbered from 0.
pub type Counts = one_to_a_row | in_column(at: Size)

// `label` is how the planner knows the column.
pub data Column { key at: Size, label: Text }

// The file has no "households" column, and any of these might have its counts.
pub data Unclear { columns: List<Column> }

const columns: List<Text> = ["site", "adults", "children", "households"]

pub fn write(sites: [Site]) -> Text {
  var sheet = csv.Writer.for_people(',')
  sheet.write_row(columns)
  for site in sites {
    // An import keeps only the sites that have a row.
    if site.total() == 0 { sheet.write_row([site.name, "1", "0", "0"]) }
    for makeup in all_makeups {
      count = site.count(makeup)
      if count > 0 {
        sheet.write_row([site.name, "{makeup.adults}", "{makeup.children}", "{count}"])
      }
    }
  }

  sheet.take_text()
}

// Rows for the same site and makeup add up. One bad row refuses the whole file, so that nobody is
// quietly left out. If it fails as `Unclear`, ask the planner, and read it again with their answer.
pub fn read(text: Str, answer: Counts? = none) -> Sites fails BadRow | Unclear {
  read_rows(text, answer) catch csv.ParseError(error) {
    fail BadRow { line: error.line, problem: "{error.kind.message()}" }
  }
}

fn read_rows(text: Str, answer: Counts?) -> Sites {
  var rows = csv.named_reader(text, csv.guess_separator(text))
  headings = copy rows.names
  rows.rename_columns(heading => column_under(heading))
  for name in columns[..3] {
    if not rows.names.has(name) {
      fail BadRow { line: 1, problem: "There's no column called “{name}”." }
    }
  }

  labels = labels_for(headings, rows.names)
  counts = counts_under(rows.names, answer)
  var tally = Tally {}
  while rows.next() {
    if rows.row.all(cell => cell.is_blank()) { continue }
    makeup = makeup_in(rows)
    count: Count = match counts {
      some(:in_column(at)) => number_in(rows.row[at], labels[at], rows.line)
      some(:one_to_a_row) => 1

      // The rows are still checked, so that nobody is asked about a file that no answer would save.
      none => 0
    }

    tally.add(csv.unescape_formula(rows.get("site") else ""), makeup, count) catch refused {
      fail BadRow { line: rows.line, problem: refused.message() }
    }
  }

  if tally.sites.is_empty() {
    fail BadRow { line: 2, problem: "There are no households under the headings." }
  }

  if counts is none {
    all = List.filled_by(labels.size, at => Column { at, label: labels[at] })
    fail Unclear { columns: all.filter(column => rows.names[column.at].is_empty()) }
  }

  tally.sites
}

// Headings are compared as names are. Any other is left blank, so that it clashes with none.
fn column_under(heading: Str) -> Text {
  key = name_key(heading)
  if columns.has(key) { key } else { "" }
}

// Returns none if only the planner can say, and they haven't yet.
fn counts_under(names: [Text], answer: Counts?) -> Counts? {
  // A row is never taken as one household while another column might hold its count, unless the
  // planner said so.
  claim if result is some(:one_to_a_row) and answer is not some(:one_to_a_row) {
    every name in names { name == "site" or name == "adults" or name == "children" }
  }

  if names.find("households") is some(at) { return :in_column(at) }
  if names.all(name => columns[..3].has(name)) { :one_to_a_row } else { answer }
}

// A column goes by its heading, and also by its place if that doesn't tell it from the others.
fn labels_for(headings: [Text], names: [Text]) -> List<Text> {
  keys = headings.map(heading => name_key(heading))
  List.filled_by(headings.size, at => {
    if not names[at].is_empty() { return copy names[at] }
    if keys[at].is_empty() { return "Column {at + 1} (no heading)" }
    heading = unicode.trim(headings[at])
    if keys.count(key => key == keys[at]) > 1 { "Column {at + 1} ({heading})" } else { "{heading}" }
  })
}

fn makeup_in(rows: csv.Reader) -> Makeup {
  adults = number_in(rows.get("adults") else "", "adults", rows.line)
  children = number_in(rows.get("children") else "", "children", rows.line)
  Makeup.with_people(adults, children) else fail BadRow {
    line: rows.line,
    problem: "A household has from 1 to 12 people, and this has {adults + children}.",
  }
}

fn number_in(cell: Str, label: Str, line: Int) -> Count {
  read_count_in_file(cell) catch _ {
    fail BadRow { line, problem: "“{label}” has to be {numbers.allowed_counts}." }
  }
}

// `keys` has the key of each site's name.
type Tally { sites: List<Site> = [], keys: List<Text> = [], households: Int = 0 }

fn Tally.add(edit self, typed_name: Str, makeup: Makeup, count: Count) {
  name = read_name(typed_name)
  if @households + count > max_households { fail too_many_households }
  key = name_key(name)
  at = @keys.find(key) else @sites.size
  if at >= max_sites { fail Refusal.too_many("sites", max_sites) }
  if at == @sites.size {
    @sites.push(Site { id: at + 1, name })
    @keys.push(key)
  }

  if count > 0 {
    @sites[at].households[makeup] = @sites[at].count(makeup) + count
  }

  @households += count
}
