// The kits to pack and the goods to buy, for the whole order and its reserve. Each column names the
// field of a line that it sorts by.
import extra/data_table { column }
import ../rules/purchase { BuyLine, PackLine }
import ../rules/totals { ItemLine }
import ./marks { KitName, NameText }
import ./words { amount, count_or_dash }

pub view KitTable(lines: List<PackLine>) {
  live columns = [
    column("households.kit.name", "Kit", cell_class: "card-top wrap"),
    column("households.given", "For households"),
    column("for_reserve", "For the reserve"),
    column("in_all", "Parcels in all"),
    column("households.price_each", "JD each", numeric: true),
    column("households.cost", "JD for households", numeric: true),
  ]
  live table = data_table.table(lines, line => "{line.kit().id}", @columns)

  <data_table.Table
    table={@table}
    label="Kits to pack"
    empty="No kit holds anything that's needed yet."
    class="many-columns wrapped-headings"
    id="kit-table"
  >
    view cell(line, field) {
      match field {
        "households.kit.name" => <KitName kit={line.kit()}/>
        "households.given" => "{line.households.given.with_commas()}"
        "for_reserve" => "{count_or_dash(line.for_reserve)}"
        "in_all" => <b>{line.in_all.with_commas()}</b>
        "households.price_each" => "{amount(line.households.price_each)}"
        else => "{amount(line.households.cost)}"
      }
    }
  </data_table.Table>
}

pub view ItemTable(lines: List<BuyLine>) {
  live columns = [
    column("households.item.name", "Item", cell_class: "card-top wrap"),
    column("households.needed", "Needed"),
    column("households.spare", "Surplus"),
    column("households.missing", "Missing"),
    column("for_reserve", "For the reserve"),
    column("from_stock", "From stock"),
    column("bought.bales", "Bales"),
    column("bought.pieces", "Pieces to buy"),
    column("bought.price_in_all", "JD in all", numeric: true),
    column("left_in_store", "Left in store"),
  ]
  live table = data_table.table(lines, line => "{line.item().id}", @columns)

  <data_table.Table
    table={@table}
    label="Goods to buy"
    empty="No needs are listed yet."
    class="many-columns wrapped-headings"
    id="item-table"
  >
    view cell(line, field) {
      ItemLine { item, needed, spare, missing, .. } = line.households
      match field {
        "households.item.name" => <NameText of={item.name}/>
        "households.needed" => "{needed.with_commas()}"
        "households.spare" => <span class.warning={spare > 0}>{count_or_dash(spare)}</span>
        "households.missing" => <span class.danger={missing > 0}>{count_or_dash(missing)}</span>
        "for_reserve" => "{count_or_dash(line.for_reserve)}"
        "from_stock" => "{count_or_dash(line.from_stock)}"
        "bought.bales" => <span>
          {count_or_dash(line.bought.bales)}
          if line.bought.bales > 0 { <span class="muted">" × {item.bale.with_commas()}"</span> }
        </span>
        "bought.pieces" => <b>{line.bought.pieces.with_commas()}</b>
        "bought.price_in_all" => "{amount(line.bought.price_in_all)}"
        else => "{count_or_dash(line.left_in_store)}"
      }
    }
  </data_table.Table>
}
