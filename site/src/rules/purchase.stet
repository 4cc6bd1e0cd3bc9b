// What it takes to pack a whole order and its reserve, from the stock and from whole bales. This
// only reads the order, so it can't change what any household gets.
import ./goods { Item, Kit }
import ./money { Sum, as_sum }
import ./order { Order }
import ./plan { Reserve }
import ./totals { ItemLine, Totals, item_lines, kit_lines, totals_of }

// `price` is for one parcel, and `cost` for the households' parcels alone.
pub data PackLine { kit: Kit, for_households: Int, for_reserve: Int, price: Sum, cost: Sum }

pub fn PackLine.in_all(self) -> Int { @for_households + @for_reserve }

// A kit that nobody gets has no reserve, so it's left out.
pub fn pack_lines(order: Order, reserve: Reserve) -> List<PackLine> {
  kit_lines(order).map(line => PackLine {
    kit: line.kit,
    for_households: line.count,
    for_reserve: (line.count * reserve).ceil_div(100),
    price: line.price,
    cost: line.cost,
  })
}

pub data Purchase { bales: Int, pieces: Int, price: Sum }

// What has to be bought, beyond the stock, to have this many pieces of an item.
fn purchase_of(item: Item, wanted: Int) -> Purchase {
  bales = max(0, wanted - item.stock).ceil_div(item.bale)
  pieces = bales * item.bale
  Purchase { bales, pieces, price: as_sum(item.price) * pieces }
}

// The numbers are pieces. `for_missing` is what buying the missing ones would take, and isn't part
// of the order.
pub data BuyLine {
  item: Item,
  needed: Int,
  spare: Int,
  missing: Int,
  for_households: Int,
  for_reserve: Int,
  from_stock: Int,
  bought: Purchase,
  left_in_store: Int,
  for_missing: Purchase,
}

pub fn BuyLine.packed(self) -> Int { @for_households + @for_reserve }

pub fn buy_lines(order: Order, reserve: Reserve) -> List<BuyLine> {
  kits = pack_lines(order, reserve)
  item_lines(order).map(line => {
    buy_line(line, kits.sum(kit => kit.for_reserve * kit.kit.holds(line.item)))
  })
}

fn buy_line(line: ItemLine, for_reserve: Int) -> BuyLine {
  (item, packed) = (line.item, line.given + for_reserve)
  bought = purchase_of(item, packed)
  BuyLine {
    item,
    needed: line.needed,
    spare: line.spare,
    missing: line.missing,
    for_households: line.given,
    for_reserve,
    from_stock: min(packed, item.stock),
    bought,
    left_in_store: item.stock + bought.pieces - packed,
    for_missing: purchase_of(item, line.missing),
  }
}

// The steps from `totals.cost` to `to_pay` are to add `reserve_cost`, take off `stock_used` and add
// `rounding`. `packing` is for every parcel. `for_missing` isn't part of `to_pay`.
pub data Bill {
  totals: Totals,
  reserve_parcels: Int,
  reserve_cost: Sum,
  stock_used: Sum,
  rounding: Sum,
  packing: Sum,
  to_pay: Sum,
  for_missing: Sum,
}

pub fn bill_for(order: Order, reserve: Reserve) -> Bill {
  (kits, items) = (pack_lines(order, reserve), buy_lines(order, reserve))
  packing = kits.sum(line => as_sum(line.kit.packing) * line.in_all())
  Bill {
    totals: totals_of(order),
    reserve_parcels: kits.sum(line => line.for_reserve),
    reserve_cost: kits.sum(line => line.price * line.for_reserve),
    stock_used: items.sum(line => as_sum(line.item.price) * line.from_stock),
    rounding: items.sum(line => {
      as_sum(line.item.price) * (line.from_stock + line.bought.pieces - line.packed())
    }),
    packing,
    to_pay: items.sum(line => line.bought.price) + packing,
    for_missing: items.sum(line => line.for_missing.price),
  }
}

// What's paid for goods, before the rounding up to bales. Stock goes to the households' needs
// first, then to their surplus, and then to the reserve.
pub data Spending { needed: Sum, spare: Sum, reserve: Sum }

pub fn spending_on(lines: [BuyLine]) -> Spending {
  needed = beyond_stock(lines, line => line.for_households - line.spare)
  households = beyond_stock(lines, line => line.for_households)
  in_all = beyond_stock(lines, line => line.packed())
  Spending { needed, spare: households - needed, reserve: in_all - households }
}

fn beyond_stock(lines: [BuyLine], pieces: pure fn(BuyLine) -> Int) -> Sum {
  lines.sum(line => as_sum(line.item.price) * max(0, pieces(line) - line.item.stock))
}
