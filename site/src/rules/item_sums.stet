// What an order comes to for one item, from its households' needs and parcels. None of this is
// built into the page.
import ./allowance { unpacked }
import ./cost_sums { by_kit, measured, order_cost, over_parcels }
import ./goods { Item, Kit, entitlement, parcel_cost }
import ./order { Group, Order }
import ./order_sums { parcels_in }

// What each household in a group needs, with a fraction rounded up.
spec fn each_needs(group: Group, item: Item) -> Int {
  (entitlement(item, group.allowance.makeup) + 99) / 100
}

// This is below zero if they get less than they need.
spec fn each_has_over(group: Group, item: Item) -> Int {
  unpacked(group.allowance.parcels, item) - each_needs(group, item)
}

pub spec fn needed_by(groups: [Group], item: Item) -> Int {
  groups.sum(group => group.households * each_needs(group, item))
}

pub spec fn given_to(groups: [Group], item: Item) -> Int {
  groups.sum(group => group.households * unpacked(group.allowance.parcels, item))
}

pub spec fn spare_in(groups: [Group], item: Item) -> Int {
  groups.sum(group => group.households * max(0, each_has_over(group, item)))
}

pub spec fn missing_in(groups: [Group], item: Item) -> Int {
  groups.sum(group => group.households * max(0, -each_has_over(group, item)))
}

// Paying for each item and for the packing is the same as paying for each parcel.
pub proof fn cost_by_item(order: Order) {
  claim order_cost(order)
    == order.items.sum(item => item.price.units * given_to(order.groups, item))
      + over_parcels(order.groups, kit => kit.packing.units)

  spec (items, kits, groups) = (order.items, order.kits, order.groups)
  by_kit(order, kit => parcel_cost(kit, items))
  by_kit(order, kit => kit.packing.units)
  prove every item in items {
    item.price.units * given_to(groups, item) == kits.sum(kit => spent_on(groups, kit, item))
  } by {
    by_kit(order, kit => held(kit, item))
    given_in_parcels(groups, item)
    sum_scaled(
      kits,
      item.price.units,
      kit => parcels_in(groups, kit) * held(kit, item),
      kit => spent_on(groups, kit, item),
    )
  }

  prove every kit in kits {
    parcels_in(groups, kit) * parcel_cost(kit, items) - parcels_in(groups, kit) * kit.packing.units
      == items.sum(item => spent_on(groups, kit, item))
  } by {
    sum_scaled(
      items,
      parcels_in(groups, kit),
      item => item.price.units * held(kit, item),
      item => spent_on(groups, kit, item),
    )
  }

  sum_by_rows_or_columns(
    kits,
    items,
    (kit, item) => spent_on(groups, kit, item),
    kit => parcels_in(groups, kit) * parcel_cost(kit, items)
      - parcels_in(groups, kit) * kit.packing.units,
    item => item.price.units * given_to(groups, item),
  )
}

pub spec fn held(kit: Kit, item: Item) -> Int { kit.contents.get(item.id) else 0 }

spec fn spent_on(groups: [Group], kit: Kit, item: Item) -> Int {
  item.price.units * (parcels_in(groups, kit) * held(kit, item))
}

pub proof fn given_in_parcels(groups: [Group], item: Item) {
  claim given_to(groups, item) == over_parcels(groups, kit => held(kit, item))

  prove every group in groups {
    unpacked(group.allowance.parcels, item)
      == measured(group.allowance.parcels, kit => held(kit, item))
  }
}
