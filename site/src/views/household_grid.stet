// One site's counts, with a row for each number of adults and a column for each number of children.
import fields
import extra/data_table { column }
import ../rules/makeup { Makeup, max_people }
import ../rules/numbers { read_count, show_count }
import ../rules/plan { Count, Site }
import ../rules/site_edits
import ../workspace

data Row { adults: Int }
Row is fields.Fields

pub view HouseholdGrid(site: Site) {
  live rows = List.filled_by(max_people + 1, adults => Row { adults })
  live columns = List.filled_by(max_people + 2, at => {
    if at == 0 { return column("adults", "Children →", has_data: false) }
    column("{at - 1}", "{at - 1}", cell_class: "count", has_data: false)
  })

  live table = data_table.table(@rows, row => "{row.adults}", @columns)
  live largest = site.households.values().max() else 0

  <data_table.Table
    table={@table}
    label="Households by makeup"
    cards={false}
    class="pin-first"
    id="household-grid"
  >
    view cell(row, field) {
      if field.to_int() is some(children) {
        makeup = Makeup.with_people(row.adults, children) else return
        <CountField
          site_id={site.id}
          makeup={makeup}
          count={site.count(makeup)}
          largest={@largest}
        />
      } else if row.adults == 0 {
        "No adult"
      } else {
        "{row.adults.with_noun("adult", "adults")}"
      }
    }
  </data_table.Table>
}

// The commoner a makeup is, the darker its field.
view CountField(site_id: Int, makeup: Makeup, count: Count, largest: Int) {
  <input
    aria-label={makeup.label()}
    title={makeup.label()}
    inputmode="numeric"
    style.--shade="{if count == 0 { 0 } else { 10 + 45 * count / max(largest, count) }}%"
    value={show_count(count)}
    on.change={workspace.change(:by_typing, draft => {
      site_edits.set_count(edit draft, site_id, makeup, read_count(value))
    })}
  />
}
