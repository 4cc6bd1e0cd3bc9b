// What an order costs, and why adding it up by kit gives the same as adding it up by household.
// Money is in fils. None of this is built into the page.
import ./allowance { Parcels, cost_of }
import ./goods { Kit }
import ./order { Group, Order }
import ./order_sums { each_gets, parcels_in }
import ./totals { KitLine }

// The cost of an order is that of every household's parcels.
pub spec fn order_cost(order: Order) -> Int {
  order.groups.sum(group => group.households * cost_of(group.allowance.parcels, order.items))
}

// Adds up something that each parcel has, such as its packing cost, household by household.
pub spec fn over_parcels(groups: [Group], measure: fn(Kit) -> Int) -> Int {
  groups.sum(group => group.households * measured(group.allowance.parcels, measure))
}

pub spec fn measured(parcels: [Parcels], measure: fn(Kit) -> Int) -> Int {
  parcels.sum(some_parcels => some_parcels.count * measure(some_parcels.kit))
}

pub spec fn kits_given(order: Order) -> [Kit] {
  order.kits.filter(kit => parcels_in(order.groups, kit) > 0)
}

// A column of "Kits to pack" adds up to what the households get.
pub proof fn lines_add_up(
  order: Order,
  lines: [KitLine],
  measure: fn(Kit) -> Int,
  column: fn(KitLine) -> Int,
) {
  require identical(lines.map(line => line.kit), kits_given(order))
  require every line in lines {
    column(line) == parcels_in(order.groups, line.kit) * measure(line.kit)
  }

  claim lines.sum(column) == over_parcels(order.groups, measure)

  by_kit(order, measure)
  prove lines.sum(column)
    == lines.map(line => line.kit).sum(kit => parcels_in(order.groups, kit) * measure(kit))
  prove every kit in order.kits { parcels_in(order.groups, kit) >= 0 }
}

// Going kit by kit finds each parcel once.
pub proof fn by_kit(order: Order, measure: fn(Kit) -> Int) {
  claim order.kits.sum(kit => parcels_in(order.groups, kit) * measure(kit))
    == over_parcels(order.groups, measure)

  prove every group in order.groups {
    group.households * measured(group.allowance.parcels, measure)
      == order.kits.sum(kit => group.households * (each_gets(group, kit) * measure(kit)))
  } by {
    one_household_by_kit(order.kits, group, measure)
    sum_scaled(
      order.kits,
      group.households,
      kit => each_gets(group, kit) * measure(kit),
      kit => group.households * (each_gets(group, kit) * measure(kit)),
    )
  }

  prove every kit in order.kits {
    parcels_in(order.groups, kit) * measure(kit)
      == order.groups.sum(group => group.households * (each_gets(group, kit) * measure(kit)))
  } by {
    sum_scaled(
      order.groups,
      measure(kit),
      group => group.households * each_gets(group, kit),
      group => group.households * (each_gets(group, kit) * measure(kit)),
    )
  }

  sum_by_rows_or_columns(
    order.kits,
    order.groups,
    (kit, group) => group.households * (each_gets(group, kit) * measure(kit)),
    kit => parcels_in(order.groups, kit) * measure(kit),
    group => group.households * measured(group.allowance.parcels, measure),
  )
}

proof fn one_household_by_kit(kits: [Kit], group: Group, measure: fn(Kit) -> Int) {
  require kits.all_distinct(kit => kit.id)
  require every parcels in group.allowance.parcels { kits.has(parcels.kit) }
  claim kits.sum(kit => each_gets(group, kit) * measure(kit))
    == measured(group.allowance.parcels, measure)

  spec given = group.allowance.parcels
  prove every parcels in given {
    parcels.count * measure(parcels.kit)
      == kits.sum(kit => count_if_of(parcels, kit) * measure(kit))
  } by {
    sum_differs_at(
      kits,
      kits.find(parcels.kit) else 0,
      kit => count_if_of(parcels, kit) * measure(kit),
      _ => 0,
    )
  }

  prove every kit in kits {
    each_gets(group, kit) * measure(kit)
      == given.sum(parcels => count_if_of(parcels, kit) * measure(kit))
  } by {
    sum_scaled(
      given,
      measure(kit),
      parcels => count_if_of(parcels, kit),
      parcels => count_if_of(parcels, kit) * measure(kit),
    )
  }

  sum_by_rows_or_columns(
    kits,
    given,
    (kit, parcels) => count_if_of(parcels, kit) * measure(kit),
    kit => each_gets(group, kit) * measure(kit),
    parcels => parcels.count * measure(parcels.kit),
  )
}

spec fn count_if_of(parcels: Parcels, kit: Kit) -> Int {
  if parcels.kit.id == kit.id { parcels.count } else { 0 }
}
