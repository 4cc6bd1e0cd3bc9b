// Each item's price, how much of it a household needs, and its stock and bales.
import fields
import icons { Icon }
import extra/data_table { column }
import ../language
import ../rules/goods { Item, Kit, Rate }
import ../rules/item_edits
import ../rules/makeup { Makeup }
import ../rules/numbers { is_blank, read_bale, read_price, read_rate, read_stock }
import ../workspace

data Row { id: Int }
Row is fields.Fields

pub view NeedsTable(items: [Item], kits: [Kit], sample: Makeup) {
  live rows = items.map(item => Row { id: item.id })
  live columns = [
    column("name", "Item", cell_class: "card-top", has_data: false),
    column("price", "Price in JD", numeric: true, has_data: false),
    column("person", "Per person", numeric: true, has_data: false),
    column("child", "Per child", numeric: true, has_data: false),
    column("home", "Per home", numeric: true, has_data: false),
    column("sample", "The sample needs", numeric: true, has_data: false),
    column("stock", "In stock", numeric: true, has_data: false),
    column("bale", "Bale of", numeric: true, has_data: false),
    data_table.actions_column("Remove"),
  ]
  live table = data_table.table(@rows, row => "{row.id}", @columns)

  <data_table.Table
    table={@table}
    label="Needs"
    empty="Nothing is listed yet. Add an item, such as a blanket."
    class="many-columns"
    id="needs-table"
  >
    view cell(row, field) {
      item = items.first_where(other => other.id == row.id) else return
      match field {
        "name" => <NameField item={item} is_packed={kits.any(kit => kit.holds(item) > 0)}/>
        "price" => <input
          class="figure"
          aria-label="{item.name} price"
          inputmode="decimal"
          value="{item.price}"
          on.change={set_price(item.id, value)}
        />
        "person" => <RateField
          label="{item.name} per person"
          rate={item.per_person}
          on.set={set_rate(item.id, :person, value)}
        />
        "child" => <RateField
          label="{item.name} per child"
          rate={item.per_child}
          on.set={set_rate(item.id, :child, value)}
        />
        "home" => <RateField
          label="{item.name} per home"
          rate={item.per_home}
          on.set={set_rate(item.id, :home, value)}
        />
        "sample" => <b class="sample-need">"{item.need(sample)}"</b>
        "stock" => <input
          class="figure stock"
          aria-label="{item.name} in stock"
          inputmode="numeric"
          value={if item.stock == 0 { "" } else { item.stock.with_commas() }}
          on.change={set_stock(item.id, value)}
        />
        "bale" => <input
          class="figure"
          aria-label="{item.name} bale of"
          inputmode="numeric"
          value={if item.bale == 1 { "" } else { item.bale.with_commas() }}
          on.change={set_bale(item.id, value)}
        />
        else => <button
          class="ghost icon"
          aria-label="Remove {item.name}"
          title="Remove this item"
          on.click={workspace.change(draft => item_edits.remove(edit draft, item.id))}
        >
          <Icon name={icons.trash_2}/>
        </button>
      }
    }
  </data_table.Table>
}

fn set_price(id: Int, typed: Str) {
  mark = language.decimal_mark()
  workspace.enter(draft => item_edits.set_price(edit draft, id, read_price(typed, mark)))
}

fn set_rate(id: Int, per: item_edits.Per, typed: Str) {
  mark = language.decimal_mark()
  workspace.enter(draft => {
    item_edits.set_rate(
      edit draft,
      id,
      per,
      if is_blank(typed) { 0 } else { read_rate(typed, mark) },
    )
  })
}

fn set_stock(id: Int, typed: Str) {
  workspace.enter(draft => {
    item_edits.set_stock(edit draft, id, if is_blank(typed) { 0 } else { read_stock(typed) })
  })
}

fn set_bale(id: Int, typed: Str) {
  workspace.enter(draft => {
    item_edits.set_bale(edit draft, id, if is_blank(typed) { 1 } else { read_bale(typed) })
  })
}

view NameField(item: Item, is_packed: Bool) {
  <span class="item-name">
    <input
      id="item-{item.id}"
      class="quiet"
      aria-label="Name of {item.name}"
      dir="auto"
      value="{item.name}"
      on.change={workspace.enter(draft => item_edits.rename(edit draft, item.id, value))}
    />
    if not is_packed { <span class="badge warning">"In no kit"</span> }
  </span>
}

// A rate of zero is left blank, so that the others stand out.
view RateField(label: Str, rate: Rate, on.set: Text) {
  <input
    class="figure"
    aria-label={label}
    inputmode="decimal"
    value={if rate == 0 { "" } else { "{rate}" }}
    on.change={on.set(value)}
  />
}
