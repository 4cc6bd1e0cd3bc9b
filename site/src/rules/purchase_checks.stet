// What would let down the warehouse, or whoever pays. None of this is built into the page.
import ./allowance { is_in_no_kit, is_met }
import ./cost_sums { by_kit, order_cost }
import ./goods { Item, Kit, parcel_cost }
import ./item_sums { cost_by_item, given_in_parcels, given_to, held, missing_in }
import ./order { Order, order_for }
import ./order_sums { parcels_in }
import ./plan { Plan, Reserve }
import ./purchase { BuyLine, bill_for, buy_lines, pack_lines }
import ./purchase_sums {
  amount_due, column_adds_up, kept_back, pieces_kept_back, pieces_packed, price_to_have,
  rounded_up_by, saved_by_stock,
}

// The warehouse can fill every parcel in "Kits to pack", and then has just what's left in store. It
// couldn't have done with a bale less.
pub proof fn every_parcel_is_filled(order: Order, reserve: Reserve, goods: BuyLine) {
  claim if buy_lines(order, reserve) returns to_buy and pack_lines(order, reserve) returns to_pack {
    if to_buy.has(goods) {
      goods.item().stock + goods.bought.bales * goods.item().bale
          == to_pack.sum(
            line => (line.households.given + line.for_reserve) * held(line.kit(), goods.item())
          ) + goods.left_in_store
        and goods.left_in_store >= 0
        and (goods.bought.bales == 0 or goods.left_in_store < goods.item().bale)
    }
  }

  spec item = goods.item()
  given_in_parcels(order.groups, item)
  by_kit(order, kit => held(kit, item))
  if pack_lines(order, reserve) returns to_pack {
    column_adds_up(
      order,
      to_pack,
      line => (line.households.given + line.for_reserve) * held(line.kit(), item),
      kit => parcels_in(order.groups, kit) * held(kit, item)
        + kept_back(order, reserve, kit) * held(kit, item),
    )
    prove to_pack.sum(line => (line.households.given + line.for_reserve) * held(line.kit(), item))
      == pieces_packed(order, reserve, item)
  }
}

// The steps that the Order screen shows lead from the cost to just what's to pay.
pub proof fn steps_lead_to_what_is_paid(order: Order, reserve: Reserve) {
  claim if bill_for(order, reserve) returns bill {
    bill.to_pay.units()
      == bill.totals.cost.units()
        + bill.reserve_cost.units()
        - bill.stock_used.units()
        + bill.rounding.units()
  }

  steps_add_up(order, reserve)
}

proof fn steps_add_up(order: Order, reserve: Reserve) {
  claim amount_due(order, reserve)
    == order_cost(order)
      + order.kits.sum(kit => parcel_cost(kit, order.items) * kept_back(order, reserve, kit))
      - order.items.sum(item => saved_by_stock(order, reserve, item))
      + order.items.sum(item => rounded_up_by(order, reserve, item))

  cost_by_item(order)
  by_kit(order, kit => kit.packing.units)
  reserve_by_item(order, reserve)

  prove order.items.sum(item => price_to_have(item, pieces_packed(order, reserve, item)))
    == order.items.sum(item => item.price.units * given_to(order.groups, item))
      + order.items.sum(item => item.price.units * pieces_kept_back(order, reserve, item))
      - order.items.sum(item => saved_by_stock(order, reserve, item))
      + order.items.sum(item => rounded_up_by(order, reserve, item))
}

// Paying for the reserve's goods and their packing is the same as paying for its parcels.
proof fn reserve_by_item(order: Order, reserve: Reserve) {
  claim order.kits.sum(kit => parcel_cost(kit, order.items) * kept_back(order, reserve, kit))
    == order.items.sum(item => item.price.units * pieces_kept_back(order, reserve, item))
      + order.kits.sum(kit => kit.packing.units * kept_back(order, reserve, kit))

  spec (items, kits) = (order.items, order.kits)
  prove every item in items {
    item.price.units * pieces_kept_back(order, reserve, item)
      == kits.sum(kit => spent_on(kept_back(order, reserve, kit), kit, item))
  } by {
    sum_scaled(
      kits,
      item.price.units,
      kit => kept_back(order, reserve, kit) * held(kit, item),
      kit => spent_on(kept_back(order, reserve, kit), kit, item),
    )
  }

  prove every kit in kits {
    parcel_cost(kit, items) * kept_back(order, reserve, kit)
        - kit.packing.units * kept_back(order, reserve, kit)
      == items.sum(item => spent_on(kept_back(order, reserve, kit), kit, item))
  } by {
    sum_scaled(
      items,
      kept_back(order, reserve, kit),
      item => item.price.units * held(kit, item),
      item => spent_on(kept_back(order, reserve, kit), kit, item),
    )
  }

  sum_by_rows_or_columns(
    kits,
    items,
    (kit, item) => spent_on(kept_back(order, reserve, kit), kit, item),
    kit => parcel_cost(kit, items) * kept_back(order, reserve, kit)
      - kit.packing.units * kept_back(order, reserve, kit),
    item => item.price.units * pieces_kept_back(order, reserve, item),
  )
}

spec fn spent_on(parcels: Int, kit: Kit, item: Item) -> Int {
  item.price.units * (parcels * held(kit, item))
}

// None of a missing item is bought or packed. So the stock that the budget's verdict counts on for
// it is really there, and hasn't gone into a parcel.
pub proof fn missing_goods_keep_their_stock(plan: Plan, goods: BuyLine) {
  claim if order_for(plan) returns whole and buy_lines(whole, plan.reserve) returns to_buy {
    if to_buy.has(goods) and goods.households.missing > 0 {
      goods.bought.pieces == 0 and goods.left_in_store == goods.item().stock
    }
  }

  if order_for(plan) returns whole and buy_lines(whole, plan.reserve) returns to_buy {
    if to_buy.has(goods) and goods.households.missing > 0 {
      prove plan.items.has(goods.item())
      someone_lacks(whole, goods.item())
      none_is_packed(whole, plan.reserve, goods.item())
    }
  }
}

proof fn someone_lacks(order: Order, item: Item) {
  require missing_in(order.groups, item) > 0
  claim any group in order.groups {
    not is_met(group.allowance.parcels, item, group.allowance.makeup)
  }
}

proof fn none_is_packed(order: Order, reserve: Reserve, item: Item) {
  require is_in_no_kit(item, order.kits)
  claim given_to(order.groups, item) == 0 and pieces_kept_back(order, reserve, item) == 0

  given_in_parcels(order.groups, item)
  by_kit(order, kit => held(kit, item))
  prove every kit in order.kits { parcels_in(order.groups, kit) * held(kit, item) == 0 }
}
