// Household counts as a spreadsheet's rows.
import csv
import unicode
import ./makeup { Makeup, all_makeups }
import ./names { name_key, read_name }
import ./plan { Count, Site, Sites, max_households, max_sites }
import ./refusal { Refusal, too_many_households }

pub data BadRow { line: Int, problem: Text }

const columns: List<Text> = ["site", "adults", "children", "households"]

pub fn write(sites: [Site]) -> Text {
  var sheet = csv.Writer.for_people(',')
  sheet.write_row(columns)
  for site in sites {
    for makeup in all_makeups {
      count = site.count(makeup)
      if count > 0 {
        sheet.write_row([site.name, "{makeup.adults}", "{makeup.children}", "{count}"])
      }
    }
  }

  sheet.take_text()
}

// Rows for the same site and makeup add up. Without a "households" column, each row is one
// household. One bad row refuses the whole file, so that nobody is quietly left out.
pub fn read(text: Str) -> Sites fails BadRow {
  read_rows(text) catch csv.ParseError(error) {
    fail BadRow { line: error.line, problem: "{error.kind.message()}" }
  }
}

fn read_rows(text: Str) -> Sites {
  var rows = csv.named_reader(text, csv.guess_separator(text))
  rows.rename_columns(heading => column_under(heading))
  for name in columns[..3] {
    if not rows.names.has(name) {
      fail BadRow { line: 1, problem: "There's no column called “{name}”." }
    }
  }

  var tally = Tally {}
  while rows.next() {
    if rows.row.all(cell => cell.is_blank()) { continue }
    (makeup, count) = households_in(rows)
    tally.add(csv.unescape_formula(rows.get("site") else ""), makeup, count) catch refused {
      fail BadRow { line: rows.line, problem: refused.message() }
    }
  }

  if tally.sites.is_empty() {
    fail BadRow { line: 2, problem: "There are no households under the headings." }
  }

  tally.sites
}

// Headings are compared as names are. One that isn't read is left blank, so it clashes with none.
fn column_under(heading: Str) -> Text {
  key = name_key(heading)
  if columns.has(key) { key } else { "" }
}

fn households_in(rows: csv.Reader) -> (Makeup, Count) {
  (adults, children) = (number_in(rows, "adults"), number_in(rows, "children"))
  makeup = Makeup.with_people(adults, children) else fail BadRow {
    line: rows.line,
    problem: "A household has from 1 to 12 people, and this has {adults + children}.",
  }

  (makeup, if rows.names.has("households") { number_in(rows, "households") } else { 1 })
}

fn number_in(rows: csv.Reader, column: Str) -> Count {
  cell = unicode.trim(rows.get(column) else "")
  if cell.to_int() is some(number) and Count.of(number) is some(count) { return count }
  fail BadRow {
    line: rows.line,
    problem: "“{column}” has to be a whole number from 0 to 1,000,000.",
  }
}

// `keys` has the key of each site's name.
type Tally { sites: List<Site> = [], keys: List<Text> = [], households: Int = 0 }

fn Tally.add(edit self, typed_name: Str, makeup: Makeup, count: Count) {
  name = read_name(typed_name)
  if @households + count > max_households { fail too_many_households }
  key = name_key(name)
  at = @keys.find(key) else @sites.size
  if at >= max_sites { fail Refusal.too_many("sites", max_sites) }
  if at == @sites.size {
    @sites.push(Site { id: at + 1, name })
    @keys.push(key)
  }

  if count > 0 {
    @sites[at].households[makeup] = @sites[at].count(makeup) + count
  }

  @households += count
}
