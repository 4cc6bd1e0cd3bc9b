// Different people act on different figures, and someone is let down if those disagree. None of
// this is built into the page.
import ./allowance { is_met }
import ./cost_sums { lines_add_up }
import ./funding { funding }
import ./item_sums { cost_by_item, given_in_parcels, given_to, held, missing_in }
import ./money { Budget }
import ./order { Order, nobody_drops_off_a_list, order_for }
import ./order_sums { entered_at, groups_hold_site, households_in, living_at }
import ./plan { Plan, Reserve, Site }
import ./purchase { bill_for }
import ./purchase_sums { amount_due, due_for_missing }
import ./totals { ItemLine, item_lines, kit_lines, totals_of }

// The pieces for the households are just those that their parcels hold.
pub proof fn goods_fill_the_kits(order: Order, goods: ItemLine) {
  claim if item_lines(order) returns given and kit_lines(order) returns to_pack {
    if given.has(goods) {
      goods.given == to_pack.sum(line => line.given * held(line.kit, goods.item))
    }
  }

  given_in_parcels(order.groups, goods.item)
  if kit_lines(order) returns to_pack {
    lines_add_up(
      order,
      to_pack,
      kit => held(kit, goods.item),
      line => line.given * held(line.kit, goods.item),
    )
  }
}

// The households' goods at their listed prices, and their packing, come to the cost.
pub proof fn goods_and_packing_make_the_cost(order: Order) {
  claim if totals_of(order) returns totals and item_lines(order) returns given {
    totals.cost.units()
      == given.sum(line => line.cost.units()) + totals.packing_for_households.units()
  }

  cost_by_item(order)
  if item_lines(order) returns given {
    prove given.sum(line => line.cost.units())
      == given.map(line => line.item).sum(item => item.price.units * given_to(order.groups, item))
  }
}

// The page says "every listed need is met" if nothing is missing, so that has to mean everyone.
pub proof fn nothing_missing_means_all_covered(order: Order) {
  claim if totals_of(order) returns totals {
    (totals.missing == 0) == (totals.covered == totals.households)
  }

  spec is_all_met = every group in order.groups {
    every item in order.items {
      is_met(group.allowance.parcels, item, group.allowance.makeup)
    }
  }

  prove every item in order.items {
    missing_in(order.groups, item) >= 0
      and (missing_in(order.groups, item) == 0) == every group in order.groups {
        is_met(group.allowance.parcels, item, group.allowance.makeup)
      }
  }

  if totals_of(order) returns totals {
    prove (totals.missing == 0) == is_all_met
    prove (totals.covered == totals.households) == is_all_met
  }
}

// A planner takes "enough" to a donor, so it has to pay for every parcel and every missing item.
pub proof fn enough_pays_for_every_need(order: Order, reserve: Reserve, budget: Budget) {
  claim if bill_for(order, reserve) returns bill and funding(bill, budget) returns verdict {
    (verdict is :enough(_)) == (budget.units >= amount_due(order, reserve) + due_for_missing(order))
  }
}

// Whatever is missing, the order's own gap is just what the budget lacks for its parcels.
pub proof fn own_gap_is_for_the_parcels(order: Order, reserve: Reserve, budget: Budget) {
  claim if bill_for(order, reserve) returns bill and funding(bill, budget) returns verdict {
    match verdict.own_gap() {
      some(gap) => gap > 0 and budget.units + gap.units() == amount_due(order, reserve)
      none => budget.units >= amount_due(order, reserve)
    }
  }

  prove every item in order.items { missing_in(order.groups, item) >= 0 }

  if bill_for(order, reserve) returns bill {
    prove bill.for_missing >= 0
    prove if bill.totals.missing == 0 {
      every item in order.items { missing_in(order.groups, item) == 0 }
    }

    prove if bill.totals.missing == 0 { bill.for_missing == 0 }
  }
}

// A site's list is for as many households as were entered there.
pub proof fn list_counts_everyone(plan: Plan, site: Site) {
  require plan.sites.has(site)
  claim if order_for(plan) returns whole and whole.at(site) returns part {
    if totals_of(part) returns totals { totals.households == entered_at(site) }
  }

  if order_for(plan) returns whole and whole.at(site) returns part {
    prove every makeup, count in site.households {
      count == 0 or part.groups.any(group => group.allowance.makeup == makeup)
    } by {
      nobody_drops_off_a_list(plan, site, makeup)
    }

    groups_hold_site(site, part.groups)
  }
}

// The order is for as many households as were entered at all the sites.
pub proof fn order_counts_everyone(plan: Plan) {
  claim if order_for(plan) returns whole and totals_of(whole) returns totals {
    totals.households == plan.sites.sum(site => entered_at(site))
  }

  if order_for(plan) returns whole {
    prove every site in plan.sites {
      entered_at(site) == whole.groups.sum(group => living_at(site, group))
    } by {
      prove every makeup, count in site.households {
        count == 0 or whole.groups.any(group => group.allowance.makeup == makeup)
      } by {
        prove plan.count(makeup) >= site.count(makeup)
        prove households_in(whole.groups, makeup) == plan.count(makeup)
      }

      groups_hold_site(site, whole.groups)
    }

    sum_by_rows_or_columns(
      plan.sites,
      whole.groups,
      (site, group) => living_at(site, group),
      site => entered_at(site),
      group => group.households,
    )
  }
}
