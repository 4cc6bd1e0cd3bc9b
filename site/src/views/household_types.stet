// What each type of household gets.
import fields
import extra/data_table { column }
import ../rules/makeup { Makeup, all_makeups }
import ../rules/money { Sum }
import ../rules/order { Group, Order }
import ../rules/plan { ParcelLimit }
import ./allowance_dialog { AllowanceDialog }
import ./marks { Coverage, ParcelList, People }
import ./words { amount, count_or_dash }

// A table of households has no buttons for its pages, so any row past the first page would be lost.
pub const every_makeup_on_one_page = data_table.Query { page_size: all_makeups.size }

// `at` is the group's place in the order, which has the smallest households first. `rank` sorts
// the same way, and is text so that its column is aligned as text.
data Row { at: Size, rank: Text, label: Text, households: Int, cost: Sum, spare: Int, status: Text }

Row is fields.Fields

fn row_for(whole: Order, at: Size) -> Row {
  Group { households, allowance } = whole.groups[at]
  Row {
    at,
    rank: at.zero_pad(2),
    label: allowance.makeup.label(),
    households,
    cost: allowance.cost(whole.items),
    spare: whole.items.sum(item => allowance.spare(item)),
    status: if allowance.covers(whole.items) { "Covered" } else { "Not covered" },
  }
}

pub view HouseholdTypes(of: Order, limit: ParcelLimit?) {
  var opened: Makeup? = none

  live rows = List.filled_by(of.groups.size, at => row_for(of, at))
  live columns = [
    column("rank", "Household", cell_class: "card-top"),
    column("households", "How many"),
    column("kits", "Each one gets", cell_class: "wrap", has_data: false),
    column("cost", "JD each", numeric: true),
    column("spare", "Surplus each"),
    column("status", "Needs"),
  ]
  var query = every_makeup_on_one_page
  live table = data_table.table(@rows, row => row.label, @columns, @query, on.query: @query = value)

  <data_table.Table table={@table} label="Household types" class="wrapped-headings" id="type-table">
    view cell(row, field) {
      group = of.groups.get(row.at) else return
      match field {
        "rank" => <button
          class="link row-link household"
          on.click={@opened = group.allowance.makeup}
        >
          <People makeup={group.allowance.makeup}/>{row.label}
        </button>
        "households" => "{row.households.with_commas()}"
        "kits" => <ParcelList of={group.allowance}/>
        "cost" => "{amount(row.cost)}"
        "spare" => <span class.warning={row.spare > 0}>{count_or_dash(row.spare)}</span>
        else => <Coverage is_covered={group.allowance.covers(of.items)}/>
      }
    }
  </data_table.Table>
  if of.groups.first_where(group => group.allowance.makeup == @opened) is some(group) {
    <AllowanceDialog group={group} items={of.items} limit={limit} on.close={@opened = none}/>
  }
}
