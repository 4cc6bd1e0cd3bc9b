// Stock, bales and the reserve change what's bought, and never what anyone is given. None of this
// is built into the page.
import ./allowance { is_met }
import ./goods { Item, Kit, without_supply }
import ./item_sums { spare_in }
import ./order { order_for }
import ./order_sums { parcels_in }
import ./plan { Plan, Site }
import ./totals { totals_of }

spec fn are_same_but_for_supply(items: [Item], others: [Item]) -> Bool {
  items.size == others.size and every at, item in items {
    identical(others[at], Item { ..item, stock: others[at].stock, bale: others[at].bale })
  }
}

// The two may have any stock, bales and reserve.
spec fn are_alike(plan: Plan, other: Plan) -> Bool {
  are_same_but_for_supply(plan.items, other.items)
    and identical(plan.kits, other.kits)
    and identical(plan.sites, other.sites)
    and plan.parcel_limit == other.parcel_limit
}

pub proof fn supply_changes_no_kits(plan: Plan, other: Plan) {
  require are_alike(plan, other)
  claim if order_for(plan) returns one and order_for(other) returns two {
    identical(one.groups, two.groups)
  }

  prove identical(without_supply(plan.items), without_supply(other.items))
}

pub proof fn supply_changes_no_site(plan: Plan, other: Plan, site: Site, kit: Kit) {
  require are_alike(plan, other)
  claim if order_for(plan) returns one and order_for(other) returns two {
    if one.at(site) returns part and two.at(site) returns other_part {
      parcels_in(part.groups, kit) == parcels_in(other_part.groups, kit)
    }
  }

  supply_changes_no_kits(plan, other)
}

pub proof fn supply_changes_no_cover_or_surplus(plan: Plan, other: Plan) {
  require are_alike(plan, other)
  claim if order_for(plan) returns one and order_for(other) returns two {
    if totals_of(one) returns was and totals_of(two) returns now {
      now.covered == was.covered and now.spare == was.spare and now.spare_cost == was.spare_cost
    }
  }

  supply_changes_no_kits(plan, other)
  if order_for(plan) returns one and order_for(other) returns two {
    prove every at, item in one.items {
      spare_in(one.groups, item) == spare_in(two.groups, two.items[at])
    }

    sums_agree(
      one.items,
      two.items,
      item => spare_in(one.groups, item),
      item => spare_in(two.groups, item),
    )
    sums_agree(
      one.items,
      two.items,
      item => item.price.units * spare_in(one.groups, item),
      item => item.price.units * spare_in(two.groups, item),
    )

    prove every group in one.groups {
      (every item in one.items {
        is_met(group.allowance.parcels, item, group.allowance.makeup)
      })
        == every item in two.items {
          is_met(group.allowance.parcels, item, group.allowance.makeup)
        }
    }
  }
}

proof fn sums_agree(items: [Item], others: [Item], one: fn(Item) -> Int, two: fn(Item) -> Int) {
  require items.size == others.size and every at, item in items { one(item) == two(others[at]) }
  claim items.sum(one) == others.sum(two)

  if items.size > 0 { sums_agree(items[1..], others[1..], one, two) }
}
