// The kits to pack and the goods to buy, for the whole order and its reserve.
import fields
import extra/data_table { column }
import ../rules/money { Sum }
import ../rules/order { Order }
import ../rules/plan { Reserve }
import ../rules/purchase { buy_lines, pack_lines }
import ./marks { KitName, NameText }
import ./words { amount, count_or_dash }

data KitRow {
  id: Int,
  name: Text,
  for_households: Int,
  for_reserve: Int,
  in_all: Int,
  price: Sum,
  cost: Sum,
}

KitRow is fields.Fields

pub view KitTable(of: Order, reserve: Reserve) {
  live rows = pack_lines(of, reserve).map(line => {
    KitRow {
      id: line.kit.id,
      name: line.kit.name,
      for_households: line.for_households,
      for_reserve: line.for_reserve,
      in_all: line.in_all(),
      price: line.price,
      cost: line.cost,
    }
  })

  live columns = [
    column("name", "Kit", cell_class: "card-top wrap"),
    column("for_households", "For households"),
    column("for_reserve", "For the reserve"),
    column("in_all", "Parcels in all"),
    column("price", "JD each", numeric: true),
    column("cost", "JD for households", numeric: true),
  ]
  live table = data_table.table(@rows, row => "{row.id}", @columns)

  <data_table.Table
    table={@table}
    label="Kits to pack"
    empty="No kit holds anything that's needed yet."
    class="many-columns"
    id="kit-table"
  >
    view cell(row, field) {
      match field {
        "name" => if of.kits.first_where(kit => kit.id == row.id) is some(kit) {
          <KitName kit={kit}/>
        }
        "for_households" => "{row.for_households.with_commas()}"
        "for_reserve" => "{count_or_dash(row.for_reserve)}"
        "in_all" => <b>{row.in_all.with_commas()}</b>
        "price" => "{amount(row.price)}"
        else => "{amount(row.cost)}"
      }
    }
  </data_table.Table>
}

data ItemRow {
  id: Int,
  name: Text,
  needed: Int,
  spare: Int,
  missing: Int,
  for_reserve: Int,
  from_stock: Int,
  bales: Int,
  bale: Int,
  to_buy: Int,
  price: Sum,
  left_in_store: Int,
}

ItemRow is fields.Fields

pub view ItemTable(of: Order, reserve: Reserve) {
  live rows = buy_lines(of, reserve).map(line => ItemRow {
    id: line.item.id,
    name: line.item.name,
    needed: line.needed,
    spare: line.spare,
    missing: line.missing,
    for_reserve: line.for_reserve,
    from_stock: line.from_stock,
    bales: line.bought.bales,
    bale: line.item.bale,
    to_buy: line.bought.pieces,
    price: line.bought.price,
    left_in_store: line.left_in_store,
  })

  live columns = [
    column("name", "Item", cell_class: "card-top wrap"),
    column("needed", "Needed"),
    column("spare", "Surplus"),
    column("missing", "Missing"),
    column("for_reserve", "For the reserve"),
    column("from_stock", "From stock"),
    column("bales", "Bales"),
    column("to_buy", "Pieces to buy"),
    column("price", "JD in all", numeric: true),
    column("left_in_store", "Left in store"),
  ]
  live table = data_table.table(@rows, row => "{row.id}", @columns)

  <data_table.Table
    table={@table}
    label="Goods to buy"
    empty="No needs are listed yet."
    class="many-columns"
    id="item-table"
  >
    view cell(row, field) {
      match field {
        "name" => <NameText of={row.name}/>
        "needed" => "{row.needed.with_commas()}"
        "spare" => <span class.warning={row.spare > 0}>{count_or_dash(row.spare)}</span>
        "missing" => <span class.danger={row.missing > 0}>{count_or_dash(row.missing)}</span>
        "for_reserve" => "{count_or_dash(row.for_reserve)}"
        "from_stock" => "{count_or_dash(row.from_stock)}"
        "bales" => <span>
          {count_or_dash(row.bales)}
          if row.bales > 0 { <span class="muted">" × {row.bale.with_commas()}"</span> }
        </span>
        "to_buy" => <b>{row.to_buy.with_commas()}</b>
        "price" => "{amount(row.price)}"
        else => "{count_or_dash(row.left_in_store)}"
      }
    }
  </data_table.Table>
}
