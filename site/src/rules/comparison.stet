// How one plan or set of kits differs from another, and what that does to the order.
import ./goods { Item, Kit, Name, Quantity }
import ./makeup { Makeup }
import ./money { Price }
import ./order { Order }
import ./plan { Plan }

pub type Removed = site(Name) | item(Name) | kit(Name)

// Every site, item and kit that `after` has lost.
pub fn removed(before: Plan, after: Plan) -> List<Removed> {
  sites = before.sites.filter(site => not after.sites.any(other => other.id == site.id))
  items = before.items.filter(item => not after.items.any(other => other.id == item.id))
  kits = before.kits.filter(kit => not after.kits.any(other => other.id == kit.id))
  sites.map(site => Removed.site(site.name))
    + items.map(item => Removed.item(item.name))
    + kits.map(kit => Removed.kit(kit.name))
}

pub type Difference =
  | added(kit: Name)
  | removed(kit: Name)
  | renamed(was: Name, now: Name)
  | quantity(item: Name, kit: Name, was: Quantity, now: Quantity)
  | packing(kit: Name, was: Price, now: Price)

pub fn differences(before: [Kit], after: [Kit], items: [Item]) -> List<Difference> {
  var found = List<Difference>()
  for kit in after {
    match before.first_where(earlier => earlier.id == kit.id) {
      some(earlier) => found.append(changes_within(earlier, kit, items))
      none => found.push(:added(kit.name))
    }
  }

  for earlier in before {
    if not after.any(kit => kit.id == earlier.id) { found.push(:removed(earlier.name)) }
  }

  found
}

fn changes_within(before: Kit, after: Kit, items: [Item]) -> List<Difference> {
  var found = List<Difference>()
  if before.name != after.name { found.push(:renamed(before.name, after.name)) }
  for item in items {
    (was, now) = (before.holds(item), after.holds(item))
    if was != now { found.push(:quantity(item.name, after.name, was, now)) }
  }

  if before.packing != after.packing {
    found.push(:packing(after.name, before.packing, after.packing))
  }

  found
}

// How many households would be handed other parcels, or the same ones in other numbers.
pub fn reassigned(before: Order, after: Order) -> Int {
  changed = after.groups.filter(group => {
    handout(before, group.allowance.makeup) != handout(after, group.allowance.makeup)
  })

  changed.sum(group => group.households)
}

fn handout(whole: Order, makeup: Makeup) -> List<(Int, Size)> {
  group = whole.groups.first_where(group => group.allowance.makeup == makeup) else return []
  group.allowance.parcels.map(parcels => (parcels.kit.id, parcels.count))
}
