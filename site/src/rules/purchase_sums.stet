// What an order and its reserve take, from the households' parcels. Money is in fils. None of this
// is built into the page.
import ./cost_sums { kits_given }
import ./goods { Item, Kit }
import ./item_sums { given_to, held, missing_in }
import ./order { Order }
import ./order_sums { parcels_in }
import ./purchase { PackLine }

// That percent of all the households' parcels of a kit, rounded up.
pub spec fn kept_back(order: Order, reserve: Int, kit: Kit) -> Int {
  (parcels_in(order.groups, kit) * reserve + 99) / 100
}

pub spec fn pieces_kept_back(order: Order, reserve: Int, item: Item) -> Int {
  order.kits.sum(kit => kept_back(order, reserve, kit) * held(kit, item))
}

pub spec fn pieces_packed(order: Order, reserve: Int, item: Item) -> Int {
  given_to(order.groups, item) + pieces_kept_back(order, reserve, item)
}

// The price of the whole bales that bring an item's stock up to this many pieces.
pub spec fn price_to_have(item: Item, wanted: Int) -> Int {
  item.price.units * ((max(0, wanted - item.stock) + item.bale - 1) / item.bale * item.bale)
}

pub spec fn saved_by_stock(order: Order, reserve: Int, item: Item) -> Int {
  item.price.units * min(item.stock, pieces_packed(order, reserve, item))
}

// How much more an item's bales cost than single pieces would.
pub spec fn rounded_up_by(order: Order, reserve: Int, item: Item) -> Int {
  packed = pieces_packed(order, reserve, item)
  price_to_have(item, packed) - item.price.units * max(0, packed - item.stock)
}

pub spec fn all_packing(order: Order, reserve: Int) -> Int {
  order.kits.sum(kit => {
    kit.packing.units * (parcels_in(order.groups, kit) + kept_back(order, reserve, kit))
  })
}

pub spec fn amount_due(order: Order, reserve: Int) -> Int {
  order.items.sum(item => price_to_have(item, pieces_packed(order, reserve, item)))
    + all_packing(order, reserve)
}

pub spec fn due_for_missing(order: Order) -> Int {
  order.items.sum(item => price_to_have(item, missing_in(order.groups, item)))
}

// Leaving out the kits that nobody gets takes nothing off a column of "Kits to pack".
pub proof fn column_adds_up(
  order: Order,
  lines: [PackLine],
  column: fn(PackLine) -> Int,
  measure: fn(Kit) -> Int,
) {
  require identical(lines.map(line => line.households.kit), kits_given(order))
  require every line in lines { column(line) == measure(line.households.kit) }
  require every kit in order.kits { parcels_in(order.groups, kit) != 0 or measure(kit) == 0 }
  claim lines.sum(column) == order.kits.sum(measure)

  prove lines.sum(column) == lines.map(line => line.households.kit).sum(measure)
  prove every kit in order.kits { parcels_in(order.groups, kit) >= 0 }
}
