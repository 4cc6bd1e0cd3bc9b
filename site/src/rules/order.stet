// The order for a whole plan, and each site's part of it.
import ./allowance { Allowance, allowance_within, beyond, is_in_no_kit, is_met }
import ./goods { Item, Kit, without_supply }
import ./makeup { Makeup, all_makeups, is_listed }
import ./money
import ./order_sums { add_up, households_in, makeups_at, parcels_at, parcels_in, sites_add_up }
import ./plan { Plan, Site }

// All the households that have one makeup, and what each of them gets.
pub data Group { households: Int, allowance: Allowance }

pub type Order {
  pub readonly items: List<Item>,
  pub readonly kits: List<Kit>,
  pub readonly groups: List<Group>,
}
  claim every group in @groups { group.households > 0 }
  claim @groups.all_distinct(group => group.allowance.makeup)

  // Each parcel is of exactly one of the order's kits, so counting by kit finds it once.
  claim every group in @groups {
    every parcels in group.allowance.parcels { @kits.has(parcels.kit) }
  }
  claim @kits.all_distinct(kit => kit.id)

pub fn order_for(plan: Plan) -> Order {
  claim result.items == plan.items and result.kits == plan.kits

  // Every household is in the order, once.
  claim every makeup: Makeup { households_in(result.groups, makeup) == plan.count(makeup) }
  claim every group in result.groups { group.households == plan.count(group.allowance.makeup) }
  claim result.groups.map(group => group.allowance.makeup) == makeups_at(plan.sites, all_makeups)

  // What it gets depends on the needs, the kits, the limit and its makeup, and on nothing else.
  claim every group in result.groups {
    identical(
      group.allowance,
      allowance_within(
        without_supply(plan.items),
        plan.kits,
        group.allowance.makeup,
        plan.parcel_limit,
      ),
    )
  }

  // A proof that compares two orders has to know that those calls finished.
  claim every group in result.groups {
    allowance_within(
      without_supply(plan.items),
      plan.kits,
      group.allowance.makeup,
      plan.parcel_limit,
    ) returns _
  }

  // So nobody goes short of an item that some kit holds.
  claim every group in result.groups {
    every item in plan.items {
      is_met(group.allowance.parcels, item, group.allowance.makeup) or is_in_no_kit(item, plan.kits)
    }
  }

  // A household is marked as over the limit by just as many parcels as it is.
  claim every group in result.groups {
    group.allowance.over_limit == beyond(group.allowance.parcels, plan.parcel_limit)
  }

  // The sites' packing lists add up to the order.
  claim every kit: Kit { sites_add_up(plan.sites, result.groups, kit) }

  listed = without_supply(plan.items)
  var groups = List<Group>()
  for at, makeup in all_makeups {
    invariant every other: Makeup {
      households_in(groups, other)
        == if all_makeups[..at].has(other) { plan.count(other) } else { 0 }
    }

    invariant groups.map(group => group.allowance.makeup)
      == makeups_at(plan.sites, all_makeups[..at])

    prove not all_makeups[..at].has(makeup)
    households = plan.count(makeup)
    if households == 0 { continue }
    allowance = allowance_within(listed, plan.kits, makeup, plan.parcel_limit)
    groups.push(Group { households, allowance })
  }

  prove every makeup: Makeup { all_makeups.has(makeup) } by { is_listed(makeup) }
  prove every kit: Kit { sites_add_up(plan.sites, groups, kit) } by {
    add_up(plan.sites, groups, kit)
  }

  Order { items: plan.items, kits: plan.kits, groups }
}

// The part of the order that goes to one site.
pub fn Order.at(self, site: Site) -> Order {
  claim result.items == @items and result.kits == @kits
  claim every group in result.groups {
    group.households == site.count(group.allowance.makeup)
      and any whole in @groups { identical(group.allowance, whole.allowance) }
  }

  // No type of household is left out, even one that gets no parcels.
  claim every makeup: Makeup {
    households_in(result.groups, makeup)
      == if @groups.any(group => group.allowance.makeup == makeup) { site.count(makeup) } else { 0 }
  }

  claim every kit: Kit {
    parcels_in(result.groups, kit) == parcels_at(site, @groups, kit)
  }

  var groups = List<Group>()
  for group in @groups {
    households = site.count(group.allowance.makeup)
    if households != 0 {
      groups.push(Group { households, allowance: group.allowance })
    }
  }

  Order { items: @items, kits: @kits, groups }
}

pub fn Order.count_of(self, kit: Kit) -> Int {
  claim result == parcels_in(@groups, kit)

  @groups.sum(group => group.households * group.allowance.count_of(kit))
}

// How many households lack some of this item.
pub fn Order.short_of(self, item: Item) -> Int {
  claim result == @groups.sum(group => {
    if is_met(group.allowance.parcels, item, group.allowance.makeup) { 0 } else { group.households }
  })

  @groups.sum(group => if group.allowance.missing(item) > 0 { group.households } else { 0 })
}

// Every household that lives at a site is on its packing list, once.
pub proof fn nobody_drops_off_a_list(plan: Plan, site: Site, makeup: Makeup) {
  require plan.sites.has(site)
  claim if order_for(plan) returns whole and whole.at(site) returns part {
    households_in(part.groups, makeup) == site.count(makeup)
  }
}

// Households with the same makeup get the same kits, wherever they live.
pub proof fn same_makeup_same_kits(plan: Plan, here: Site, there: Site) {
  claim if order_for(plan) returns whole {
    every one in whole.at(here).groups {
      every other in whole.at(there).groups {
        if one.allowance.makeup == other.allowance.makeup {
          identical(one.allowance, other.allowance)
        }
      }
    }
  }
}

// No budget, however small, changes anything in the order.
pub proof fn budget_changes_nothing(plan: Plan, budget: money.Budget?) {
  claim order_for(Plan { ..plan, budget }) == order_for(plan)
}
