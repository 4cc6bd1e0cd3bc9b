// Each item's price, how much of it a household needs, and its stock and bales.
import fields
import icons { Icon }
import extra/data_table { column }
import ../rules/goods { Item, Kit, Rate }
import ../rules/item_edits { Per }
import ../rules/makeup { Makeup }
import ../rules/numbers {
  read_bale, read_price, read_rate, read_stock, show_bale, show_rate, show_stock,
}
import ../workspace
import ./decimal_field { DecimalField }

data Row { id: Int }
Row is fields.Fields

pub view NeedsTable(items: [Item], kits: [Kit], sample: Makeup) {
  live rows = items.map(item => Row { id: item.id })
  live columns = [
    column("name", "Item", cell_class: "card-top", has_data: false),
    column("price", "Price in JD", numeric: true, has_data: false),
    column("person", "Per person", numeric: true, has_data: false),
    column("child", "Per child", numeric: true, has_data: false),
    column("home", "Per home", numeric: true, has_data: false),
    column("sample", "The sample needs", numeric: true, has_data: false),
    column("stock", "In stock", numeric: true, has_data: false),
    column("bale", "Bale of", numeric: true, has_data: false),
    data_table.actions_column("Remove"),
  ]
  live table = data_table.table(@rows, row => "{row.id}", @columns)

  <data_table.Table
    table={@table}
    label="Needs"
    empty="Nothing is listed yet. Add an item, such as a blanket."
    class="many-columns wrapped-headings"
    id="needs-table"
  >
    view cell(row, field) {
      item = items.first_where(other => other.id == row.id) else return
      match field {
        "name" => <NameField item={item} is_packed={kits.any(kit => kit.holds(item) > 0)}/>
        "price" => <DecimalField
          class="figure"
          aria-label="{item.name} price"
          text="{item.price}"
          on.enter={workspace.change(:by_typing, draft => {
            item_edits.set_price(edit draft, item.id, read_price(value))
          })}
        />
        "person" => <RateField item={item} per={:person} rate={item.per_person}/>
        "child" => <RateField item={item} per={:child} rate={item.per_child}/>
        "home" => <RateField item={item} per={:home} rate={item.per_home}/>
        "sample" => <b class="sample-need">"{item.need(sample)}"</b>
        "stock" => <input
          class="figure stock"
          aria-label="{item.name} in stock"
          inputmode="numeric"
          value={show_stock(item.stock)}
          on.change={workspace.change(:by_typing, draft => {
            item_edits.set_stock(edit draft, item.id, read_stock(value))
          })}
        />
        "bale" => <input
          class="figure"
          aria-label="{item.name} bale of"
          inputmode="numeric"
          value={show_bale(item.bale)}
          on.change={workspace.change(:by_typing, draft => {
            item_edits.set_bale(edit draft, item.id, read_bale(value))
          })}
        />
        else => <button
          class="ghost icon"
          aria-label="Remove {item.name}"
          title="Remove this item"
          on.click={workspace.change(:by_button, draft => item_edits.remove(edit draft, item.id))}
        >
          <Icon name={icons.trash_2}/>
        </button>
      }
    }
  </data_table.Table>
}

view NameField(item: Item, is_packed: Bool) {
  <span class="item-name">
    <input
      id="item-{item.id}"
      class="quiet"
      aria-label="Name of {item.name}"
      dir="auto"
      value="{item.name}"
      on.change={workspace.change(:by_typing, draft => {
        item_edits.rename(edit draft, item.id, value)
      })}
    />
    if not is_packed { <span class="badge warning">"In no kit"</span> }
  </span>
}

view RateField(item: Item, per: Per, rate: Rate) {
  <DecimalField
    class="figure"
    aria-label="{item.name} per {per.name}"
    text={show_rate(rate)}
    on.enter={workspace.change(:by_typing, draft => {
      item_edits.set_rate(edit draft, item.id, per, read_rate(value))
    })}
  />
}
