// One site's sheet, for the warehouse and for the people who hand the parcels out, and the
// reserve's.
import fields
import extra/data_table { column }
import ../rules/goods { Item, Kit }
import ../rules/order { Order }
import ../rules/plan { Reserve, Site }
import ../rules/purchase { Bill }
import ../rules/totals { item_lines, kit_lines, totals_of }
import ../workspace
import ./household_types { every_makeup_on_one_page }
import ./marks { KitName, NameText, ParcelList }
import ./words { counted, households, jd, parcels }

pub view PackingList(site: Site, part: Order) {
  live figures = totals_of(part)
  live lines = item_lines(part)

  <article class="sheet stack" aria-label="Packing list for {site.name}">
    <div class="running-head" aria-hidden="true"><p><NameText of={site.name}/></p></div>
    <header>
      <hgroup>
        <h2><NameText of={site.name}/></h2><p>"Packing list · {workspace.current.title}"</p>
      </hgroup>
      <p class="size">
        <b>{parcels(@figures.parcels)}</b>
        <span>
          "{households(@figures.households)}, {counted(@figures.people, "person", "people")}"
        </span>
      </p>
    </header>
    <BudgetNote/>
    if @figures.missing > 0 {
      <p class="note danger">
        <b>"Not covered: {households(@figures.uncovered())}."</b>
        " No kit supplies " <Quantities of={@lines.map(line => (line.missing, line.item))}/> "."
      </p>
    }
    <h3>"Load"</h3>
    <LoadTable lines={kit_lines(part).map(line => (line.kit, line.given))} items={part.items}/>
    <p class="in-all">
      "In all: " <Quantities of={@lines.map(line => (line.given, line.item))}/> "."
    </p>
    <h3>"Hand out"</h3>
    <HandoutTable part={part}/>
    <footer><span>"Packed by"</span><span>"Received by"</span><span>"Date"</span></footer>
  </article>
}

// A site can have any name, even "Reserve", so this list is also laid out differently.
pub view ReserveList(bill: Bill, items: [Item], reserve: Reserve) {
  live kits = bill.to_pack.map(line => (copy line.kit(), line.for_reserve))
  live goods = bill.to_buy.map(line => (line.for_reserve, copy line.item()))

  <article class="sheet stack for-no-site" aria-label="Reserve list">
    <div class="running-head" aria-hidden="true"><p>"Reserve, not for any site"</p></div>
    <header>
      <hgroup>
        <h2>"Reserve, not for any site"</h2><p>"Keep in store · {workspace.current.title}"</p>
      </hgroup>
      <p class="size">
        <b>{parcels(bill.reserve_parcels)}</b>
        <span>"{reserve}% of each kit, for late arrivals"</span>
      </p>
    </header>
    <BudgetNote/>
    <h3>"Keep back"</h3>
    <LoadTable lines={@kits} items={items} label="Parcels to keep back" done="Packed"/>
    <p class="in-all">"In all: " <Quantities of={@goods}/> "."</p>
    <footer><span>"Packed by"</span><span>"Stored by"</span><span>"Date"</span></footer>
  </article>
}

view BudgetNote() {
  if workspace.funding.own_gap() is some(gap) {
    <p class="note">
      "The whole order is {jd(gap)} over its budget. This list hasn't been reduced."
    </p>
  }
}

// A line never breaks between a number and its item. The `<bdi>` keeps an Arabic name that has
// Latin letters or punctuation in the order that it was typed in, between the count and the comma.
view Quantities(of: [(Int, Item)]) {
  live present = of.filter(((quantity, _)) => quantity > 0)

  for at, (quantity, item) in @present key at {
    if at > 0 { " " }
    <span class="quantity">
      "{quantity.with_commas()} × " <bdi><NameText of={item.name}/></bdi>
      if at + 1 < @present.size { "," }
    </span>
  }
  if @present.is_empty() { "nothing" }
}

// A row is a place in one of the order's lists.
data Row { at: Size }
Row is fields.Fields

// `lines` has each kit with its number of parcels, and `done` heads the boxes to tick.
view LoadTable(
  lines: [(Kit, Int)],
  items: [Item],
  label: Str = "Parcels to load",
  done: Str = "Loaded",
) {
  live columns = [
    column("kit", "Kit", cell_class: "wrap", has_data: false),
    column("count", "Parcels", numeric: true, has_data: false),
    column("contents", "Each holds", cell_class: "wrap", has_data: false),
    column("tick", done, has_data: false),
  ]
  live table =
    data_table.table(List.filled_by(lines.size, at => Row { at }), row => "{row.at}", @columns)

  <data_table.Table table={@table} label={label} empty="There's nothing to load." class="load">
    view cell(row, field) {
      (kit, count) = lines.get(row.at) else return
      match field {
        "kit" => <KitName kit={kit}/>
        "count" => <b>{count.with_commas()}</b>
        "contents" => <Quantities of={items.map(item => (Int(kit.holds(item)), item))}/>
        else => <span class="tick"></span>
      }
    }
  </data_table.Table>
}

view HandoutTable(part: Order) {
  live columns = [
    column("makeup", "Household", cell_class: "card-top", has_data: false),
    column("count", "How many", numeric: true, has_data: false),
    column("kits", "Each one gets", cell_class: "wrap", has_data: false),
  ]
  live table = data_table.table(
    List.filled_by(part.groups.size, at => Row { at }),
    row => "{row.at}",
    @columns,
    every_makeup_on_one_page,
  )

  <data_table.Table table={@table} label="Parcels to hand out" class="handout">
    view cell(row, field) {
      group = part.groups.get(row.at) else return
      match field {
        "makeup" => "{group.allowance.makeup.label()}"
        "count" => "{group.households.with_commas()}"
        else => {
          <ParcelList of={group.allowance}/>
          if not group.allowance.covers(part.items) { <b class="danger">" (not covered)"</b> }
        }
      }
    }
  </data_table.Table>
}
