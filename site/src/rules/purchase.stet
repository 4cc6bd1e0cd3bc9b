// What it takes to pack a whole order and its reserve, from the stock and from whole bales. This
// only reads the order, so it can't change what any household gets.
import fields { Fields }
import ./cost_sums { kits_given }
import ./goods { Item, Kit, parcel_cost }
import ./item_sums { given_to, held, missing_in, needed_by, spare_in }
import ./money { Sum, as_sum }
import ./order { Order }
import ./order_sums { parcels_in }
import ./plan { Reserve }
import ./purchase_sums {
  all_packing, amount_due, column_adds_up, due_for_missing, kept_back, pieces_kept_back,
  pieces_packed, price_to_have, rounded_up_by, saved_by_stock,
}
import ./totals { ItemLine, KitLine, Totals, item_lines, kit_lines, totals_of }

// A line of "Kits to pack", which adds the reserve's parcels to the households'. `in_all` is a
// field so that the table can sort by it.
pub data PackLine { households: KitLine, for_reserve: Int, in_all: Int }
pub PackLine is Fields

pub fn PackLine.kit(self) -> read Kit { @households.kit }

// A kit that nobody gets has no reserve, so it's left out.
pub fn pack_lines(order: Order, reserve: Reserve) -> List<PackLine> {
  claim identical(result.map(line => line.kit()), kits_given(order))
  claim every line in result {
    line.households.given == parcels_in(order.groups, line.kit())
      and line.for_reserve == kept_back(order, reserve, line.kit())
      and line.in_all == line.households.given + line.for_reserve
      and line.households.price_each.units() == parcel_cost(line.kit(), order.items)
      and line.households.cost.units() == line.households.given * line.households.price_each.units()
  }

  kit_lines(order).map(households => {
    for_reserve = (households.given * reserve).ceil_div(100)
    PackLine { households, for_reserve, in_all: households.given + for_reserve }
  })
}

pub data Purchase { bales: Int, pieces: Int, price_in_all: Sum }
pub Purchase is Fields

// They're whole bales that are enough with the stock, and with one bale less they wouldn't be.
pub spec fn is_fewest_bales(purchase: Purchase, item: Item, wanted: Int) -> Bool {
  purchase.bales >= 0
    and purchase.pieces == purchase.bales * item.bale
    and purchase.price_in_all.units() == item.price.units * purchase.pieces
    and item.stock + purchase.pieces >= wanted
    and (purchase.bales == 0 or item.stock + purchase.pieces - item.bale < wanted)
}

// What has to be bought, beyond the stock, to have this many pieces of an item.
fn purchase_of(item: Item, wanted: Int) -> Purchase {
  claim is_fewest_bales(result, item, wanted)
  claim result.price_in_all.units() == price_to_have(item, wanted)

  bales = max(0, wanted - item.stock).ceil_div(item.bale)
  pieces = bales * item.bale
  Purchase { bales, pieces, price_in_all: as_sum(item.price) * pieces }
}

// A line of "Goods to buy", which adds the reserve's pieces to the households', and says where they
// all come from. `for_missing` is what buying the missing ones would take, and isn't in the order.
pub data BuyLine {
  households: ItemLine,
  for_reserve: Int,
  from_stock: Int,
  bought: Purchase,
  left_in_store: Int,
  for_missing: Purchase,
}

pub BuyLine is Fields

pub fn BuyLine.item(self) -> read Item { @households.item }

pub fn BuyLine.in_all(self) -> Int { @households.given + @for_reserve }

pub fn buy_lines(order: Order, reserve: Reserve) -> List<BuyLine> {
  // Every item has its line, and the figures there come from the households' needs and parcels.
  claim identical(result.map(line => line.item()), order.items)
  claim every line in result { is_true_to(line, order, reserve) and is_supplied(line) }

  kits = pack_lines(order, reserve)
  item_lines(order).map(households => {
    item = households.item
    proof column_adds_up(
      order,
      kits,
      line => line.for_reserve * held(line.kit(), item),
      kit => kept_back(order, reserve, kit) * held(kit, item),
    )
    buy_line(households, kits.sum(line => line.for_reserve * line.kit().holds(item)))
  })
}

spec fn is_true_to(line: BuyLine, order: Order, reserve: Int) -> Bool {
  line.households.needed == needed_by(order.groups, line.item())
    and line.households.spare == spare_in(order.groups, line.item())
    and line.households.missing == missing_in(order.groups, line.item())
    and line.households.given == given_to(order.groups, line.item())
    and line.for_reserve == pieces_kept_back(order, reserve, line.item())
}

// No piece is lost or made up, every parcel is filled, and the stock is used first.
spec fn is_supplied(line: BuyLine) -> Bool {
  (item, packed) = (line.item(), line.households.given + line.for_reserve)
  item.stock + line.bought.pieces == packed + line.left_in_store
    and line.left_in_store >= 0
    and line.from_stock == min(item.stock, packed)
    and is_fewest_bales(line.bought, item, packed)
    and is_fewest_bales(line.for_missing, item, line.households.missing)
    and line.bought.price_in_all.units() == price_to_have(item, packed)
    and line.for_missing.price_in_all.units() == price_to_have(item, line.households.missing)
}

fn buy_line(households: ItemLine, for_reserve: Int) -> BuyLine {
  (item, packed) = (households.item, households.given + for_reserve)
  bought = purchase_of(item, packed)
  BuyLine {
    households,
    for_reserve,
    from_stock: min(packed, item.stock),
    bought,
    left_in_store: item.stock + bought.pieces - packed,
    for_missing: purchase_of(item, households.missing),
  }
}

// The whole order's lines, and what they come to. The steps from `totals.cost` to `to_pay` are to
// add `reserve_cost`, take off `stock_used` and add `rounding`. `for_missing` isn't in `to_pay`.
pub data Bill {
  totals: Totals,
  to_pack: List<PackLine>,
  to_buy: List<BuyLine>,
  reserve_parcels: Int,
  reserve_cost: Sum,
  stock_used: Sum,
  rounding: Sum,
  packing_with_reserve: Sum,
  to_pay: Sum,
  for_missing: Sum,
}

pub fn bill_for(order: Order, reserve: Reserve) -> Bill {
  claim result.totals == totals_of(order)
  claim identical(result.to_pack, pack_lines(order, reserve))
  claim identical(result.to_buy, buy_lines(order, reserve))
  claim result.to_pay.units() == amount_due(order, reserve)
  claim result.for_missing.units() == due_for_missing(order)
  claim result.packing_with_reserve.units() == all_packing(order, reserve)
  claim result.reserve_parcels == order.kits.sum(kit => kept_back(order, reserve, kit))
  claim result.reserve_cost.units()
    == order.kits.sum(kit => parcel_cost(kit, order.items) * kept_back(order, reserve, kit))
  claim result.stock_used.units() == order.items.sum(item => saved_by_stock(order, reserve, item))
  claim result.rounding.units() == order.items.sum(item => rounded_up_by(order, reserve, item))

  (kits, items) = (pack_lines(order, reserve), buy_lines(order, reserve))
  proof column_adds_up(order, kits, line => line.for_reserve, kit => kept_back(order, reserve, kit))
  proof column_adds_up(
    order,
    kits,
    line => line.households.price_each.units() * line.for_reserve,
    kit => parcel_cost(kit, order.items) * kept_back(order, reserve, kit),
  )
  proof column_adds_up(
    order,
    kits,
    line => line.kit().packing.units * (line.households.given + line.for_reserve),
    kit => kit.packing.units * (parcels_in(order.groups, kit) + kept_back(order, reserve, kit)),
  )
  prove every line in items {
    line.item().price.units
        * (line.from_stock + line.bought.pieces - (line.households.given + line.for_reserve))
      == rounded_up_by(order, reserve, line.item())
  }

  goods = items.sum(line => line.bought.price_in_all)
  prove goods.units()
    == order.items.sum(item => price_to_have(item, pieces_packed(order, reserve, item)))

  packing = kits.sum(line => as_sum(line.kit().packing) * line.in_all)
  prove packing.units() == all_packing(order, reserve)

  Bill {
    totals: totals_of(order),
    to_pack: kits,
    to_buy: items,
    reserve_parcels: kits.sum(line => line.for_reserve),
    reserve_cost: kits.sum(line => line.households.price_each * line.for_reserve),
    stock_used: items.sum(line => as_sum(line.item().price) * line.from_stock),
    rounding: items.sum(line => {
      as_sum(line.item().price) * (line.from_stock + line.bought.pieces - line.in_all())
    }),
    packing_with_reserve: packing,
    to_pay: goods + packing,
    for_missing: items.sum(line => line.for_missing.price_in_all),
  }
}

// What's paid for goods, before the rounding up to bales. Stock goes to the households' needs
// first, then to their surplus, and then to the reserve.
pub data Spending { needed: Sum, spare: Sum, reserve: Sum }

pub fn spending_on(lines: [BuyLine]) -> Spending {
  needed = beyond_stock(lines, line => line.households.given - line.households.spare)
  households = beyond_stock(lines, line => line.households.given)
  in_all = beyond_stock(lines, line => line.in_all())
  Spending { needed, spare: households - needed, reserve: in_all - households }
}

fn beyond_stock(lines: [BuyLine], pieces: pure fn(BuyLine) -> Int) -> Sum {
  lines.sum(line => as_sum(line.item().price) * max(0, pieces(line) - line.item().stock))
}
