// The figures that the page shows for an order, or for one site's part of it.
import fields { Fields }
import ./allowance { is_met }
import ./cost_sums { kits_given, lines_add_up, order_cost, over_parcels }
import ./goods { Item, Kit, parcel_cost }
import ./item_sums { given_to, missing_in, needed_by, spare_in }
import ./money { Sum, as_sum }
import ./order { Order }
import ./order_sums { parcels_in }

// `given` is how many parcels of the kit the households get, and `cost` is for them all.
pub data KitLine { kit: Kit, given: Int, price_each: Sum, cost: Sum }
pub KitLine is Fields

// Kits that nobody gets are left out.
pub fn kit_lines(order: Order) -> List<KitLine> {
  claim identical(result.map(line => line.kit), kits_given(order))
  claim every line in result {
    line.given == parcels_in(order.groups, line.kit)
      and line.price_each.units() == parcel_cost(line.kit, order.items)
      and line.cost.units() == line.given * line.price_each.units()
  }

  lines = order.kits.map(kit => {
    (given, price_each) = (order.count_of(kit), kit.price(order.items))
    KitLine { kit, given, price_each, cost: price_each * given }
  })

  lines.filter(line => line.given > 0)
}

// What's spare and what's missing are counted household by household, since one family's spare
// blanket doesn't warm another.
pub data ItemLine { item: Item, needed: Int, given: Int, spare: Int, missing: Int, cost: Sum }
pub ItemLine is Fields

pub fn item_lines(order: Order) -> List<ItemLine> {
  // Every item has its line, and the figures there come from the households' needs and parcels.
  claim identical(result.map(line => line.item), order.items)
  claim every line in result { is_true_to(line, order) }
  claim every line in result { line.given == line.needed + line.spare - line.missing }

  order.items.map(item => item_line(order, item))
}

spec fn is_true_to(line: ItemLine, order: Order) -> Bool {
  line.needed == needed_by(order.groups, line.item)
    and line.given == given_to(order.groups, line.item)
    and line.spare == spare_in(order.groups, line.item)
    and line.missing == missing_in(order.groups, line.item)
    and line.cost.units() == line.item.price.units * line.given
}

fn item_line(order: Order, item: Item) -> ItemLine {
  claim identical(result.item, item) and is_true_to(result, order)
  claim result.given == result.needed + result.spare - result.missing

  var needed = 0, given = 0, spare = 0, missing = 0
  for at, group in order.groups {
    spec done = order.groups[..at]

    invariant needed == needed_by(done, item) and given == given_to(done, item)
    invariant spare == spare_in(done, item) and missing == missing_in(done, item)

    needed += group.households * item.need(group.allowance.makeup)
    given += group.households * group.allowance.given(item)
    spare += group.households * group.allowance.spare(item)
    missing += group.households * group.allowance.missing(item)
  }

  ItemLine { item, needed, given, spare, missing, cost: as_sum(item.price) * given }
}

// `missing_cost` is what the missing goods are worth at their listed prices, and isn't part of
// `cost`. `cut_short` is how many types of household may have a cheaper mix than the one that was
// found, and `over_limit` how many households get more parcels than the limit.
pub data Totals {
  households: Int,
  people: Int,
  covered: Int,
  parcels: Int,
  spare: Int,
  missing: Int,
  cost: Sum,
  spare_cost: Sum,
  missing_cost: Sum,
  packing_for_households: Sum,
  cut_short: Int,
  over_limit: Int,
}

pub fn totals_of(order: Order) -> Totals {
  // A household counts as covered just when its parcels meet every need.
  claim result.covered == order.groups.sum(group => {
    (parcels, makeup) = (group.allowance.parcels, group.allowance.makeup)
    if every item in order.items { is_met(parcels, item, makeup) } { group.households } else { 0 }
  })

  // The cost is that of every household's parcels, and the lines of kits to pack add up to it.
  claim result.cost.units() == order_cost(order)
  claim result.cost == kit_lines(order).sum(line => line.cost)
  claim result.packing_for_households.units()
    == over_parcels(order.groups, kit => kit.packing.units)
  claim result.parcels == over_parcels(order.groups, _ => 1)

  // The surplus and what's missing are those of all the items.
  claim result.spare == order.items.sum(item => spare_in(order.groups, item))
  claim result.missing == order.items.sum(item => missing_in(order.groups, item))
  claim result.spare_cost.units()
    == order.items.sum(item => item.price.units * spare_in(order.groups, item))
  claim result.missing_cost.units()
    == order.items.sum(item => item.price.units * missing_in(order.groups, item))

  claim result.households == order.groups.sum(group => group.households)
  claim result.people == order.groups.sum(group => {
    group.households * (group.allowance.makeup.adults + group.allowance.makeup.children)
  })

  claim result.over_limit == order.groups.sum(group => {
    if group.allowance.over_limit > 0 { group.households } else { 0 }
  })

  (kits, items) = (kit_lines(order), item_lines(order))
  proof lines_add_up(order, kits, kit => parcel_cost(kit, order.items), line => line.cost.units())
  proof lines_add_up(
    order,
    kits,
    kit => kit.packing.units,
    line => line.kit.packing.units * line.given,
  )
  proof lines_add_up(order, kits, _ => 1, line => line.given)
  covered = order.groups.filter(group => group.allowance.covers(order.items))
  Totals {
    households: order.groups.sum(group => group.households),
    people: order.groups.sum(group => group.households * group.allowance.makeup.people()),
    covered: covered.sum(group => group.households),
    parcels: kits.sum(line => line.given),
    spare: items.sum(line => line.spare),
    missing: items.sum(line => line.missing),
    cost: kits.sum(line => line.cost),
    spare_cost: items.sum(line => as_sum(line.item.price) * line.spare),
    missing_cost: items.sum(line => as_sum(line.item.price) * line.missing),
    packing_for_households: kits.sum(line => as_sum(line.kit.packing) * line.given),
    cut_short: order.groups.count(group => not group.allowance.is_cheapest),
    over_limit: order.groups.sum(group => {
      if group.allowance.over_limit > 0 { group.households } else { 0 }
    }),
  }
}

pub fn Totals.uncovered(self) -> Int { @households - @covered }
