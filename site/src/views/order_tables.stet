// The kits to pack and the goods to buy, for the whole order or for one site.
import fields
import extra/data_table { column }
import ../rules/money { Sum }
import ../rules/order { Order }
import ../rules/totals { item_lines, kit_lines }
import ./marks { KitName }
import ./words { amount, count_or_dash }

data KitRow { id: Int, name: Text, count: Int, price: Sum, cost: Sum }
KitRow is fields.Fields

pub view KitTable(of: Order) {
  live rows = kit_lines(of).map(line => {
    KitRow {
      id: line.kit.id,
      name: line.kit.name,
      count: line.count,
      price: line.price,
      cost: line.cost,
    }
  })

  live columns = [
    column("name", "Kit", cell_class: "card-top wrap"),
    column("count", "Parcels"),
    column("price", "JD each", numeric: true),
    column("cost", "JD in all", numeric: true),
  ]
  live table = data_table.table(@rows, row => "{row.id}", @columns)

  <data_table.Table
    table={@table}
    label="Kits to pack"
    empty="No kit holds anything that's needed yet."
    id="kit-table"
  >
    view cell(row, field) {
      match field {
        "name" => if of.kits.first_where(kit => kit.id == row.id) is some(kit) {
          <KitName kit={kit}/>
        }
        "count" => "{row.count.with_commas()}"
        "price" => "{amount(row.price)}"
        else => "{amount(row.cost)}"
      }
    }
  </data_table.Table>
}

data ItemRow { id: Int, name: Text, needed: Int, given: Int, spare: Int, missing: Int, cost: Sum }

ItemRow is fields.Fields

pub view ItemTable(of: Order) {
  live rows = item_lines(of).map(line => ItemRow {
    id: line.item.id,
    name: line.item.name,
    needed: line.needed,
    given: line.given,
    spare: line.spare,
    missing: line.missing,
    cost: line.cost,
  })

  live columns = [
    column("name", "Item", cell_class: "card-top wrap"),
    column("needed", "Needed"),
    column("given", "To buy"),
    column("spare", "Surplus"),
    column("missing", "Missing"),
    column("cost", "JD in all", numeric: true),
  ]
  live table = data_table.table(@rows, row => "{row.id}", @columns)

  <data_table.Table
    table={@table}
    label="Goods to buy"
    empty="No needs are listed yet."
    id="item-table"
  >
    view cell(row, field) {
      match field {
        "name" => "{row.name}"
        "needed" => "{row.needed.with_commas()}"
        "given" => <b>{row.given.with_commas()}</b>
        "spare" => <span class.warning={row.spare > 0}>{count_or_dash(row.spare)}</span>
        "missing" => <span class.danger={row.missing > 0}>{count_or_dash(row.missing)}</span>
        else => "{amount(row.cost)}"
      }
    }
  </data_table.Table>
}
