// What one type of household receives. That follows from the needs, the kits, the limit on parcels
// and its makeup alone, so neither a site nor the budget can change it.
import ./goods { Item, Kit, parcel_cost }
import ./makeup { Makeup }
import ./money { Sum }
import ./plan { ParcelLimit }
import ./search

pub data Parcels { kit: Kit, count: Size }

// `is_cheapest` is false if the search stopped before it had ruled out everything better.
// `over_limit` is how many more parcels there are than the plan's limit allows.
pub data Allowance {
  makeup: Makeup,
  parcels: List<Parcels>,
  is_cheapest: Bool,
  over_limit: Int = 0,
}

// How many of an item a household finds when it opens these parcels.
pub spec fn unpacked(parcels: [Parcels], item: Item) -> Int {
  parcels.sum(some_parcels => some_parcels.count * (some_parcels.kit.contents.get(item.id) else 0))
}

// What these parcels cost, in fils.
pub spec fn cost_of(parcels: [Parcels], items: [Item]) -> Int {
  parcels.sum(some_parcels => some_parcels.count * parcel_cost(some_parcels.kit, items))
}

// How many of these parcels are beyond the limit. A kit and a top-up pack each count as one.
pub spec fn beyond(parcels: [Parcels], limit: ParcelLimit?) -> Int {
  most = limit else return 0
  max(0, parcels.sum(some_parcels => Int(some_parcels.count)) - most)
}

pub spec fn is_met(parcels: [Parcels], item: Item, makeup: Makeup) -> Bool {
  unpacked(parcels, item) * 100 >= goods.entitlement(item, makeup)
}

pub spec fn is_in_no_kit(item: Item, kits: [Kit]) -> Bool {
  every kit in kits { (kit.contents.get(item.id) else 0) == 0 }
}

// The usual mix, which has as many parcels as it's cheapest to give.
pub fn allowance_for(items: [Item], kits: [Kit], makeup: Makeup) -> Allowance {
  claim result.makeup == makeup
  claim result.over_limit == 0
  claim every parcels in result.parcels { kits.has(parcels.kit) and parcels.count > 0 }

  // A household never goes short of anything that some kit holds.
  claim every item in items {
    is_met(result.parcels, item, makeup) or is_in_no_kit(item, kits)
  }

  from_proposal(search.propose(problem_for(items, kits, makeup)), items, kits, makeup)
}

// Needs come before the limit. If nothing within it meets them, this has the fewest parcels that
// do.
pub fn allowance_within(
  items: [Item],
  kits: [Kit],
  makeup: Makeup,
  limit: ParcelLimit?,
) -> Allowance {
  claim result.makeup == makeup
  claim every parcels in result.parcels { kits.has(parcels.kit) and parcels.count > 0 }

  // No limit, however tight, leaves a household short.
  claim every item in items {
    is_met(result.parcels, item, makeup) or is_in_no_kit(item, kits)
  }

  // A mix that's over the limit says by how much.
  claim result.over_limit == beyond(result.parcels, limit)

  // With no limit, or one that the usual mix is within, it's the usual mix.
  claim allowance_for(items, kits, makeup) returns _
  claim if allowance_for(items, kits, makeup) returns unlimited {
    if beyond(unlimited.parcels, limit) == 0 { identical(result, unlimited) }
  }

  usual = allowance_for(items, kits, makeup)
  most = limit else return usual
  if usual.parcel_count() <= most { return usual }

  counts = kits.map(kit => Size(usual.count_of(kit)))
  proposal = search.propose_within(problem_for(items, kits, makeup), most, counts)
  fewer = from_proposal(proposal, items, kits, makeup)
  Allowance { ..fewer, over_limit: max(0, fewer.parcel_count() - most) }
}

fn from_proposal(
  proposal: search.Proposal,
  items: [Item],
  kits: [Kit],
  makeup: Makeup,
) -> Allowance {
  var allowance = Allowance { makeup, parcels: [], is_cheapest: proposal.is_cheapest }
  for at, kit in kits {
    count = proposal.counts[at]
    if count > 0 { allowance.parcels.push(Parcels { kit, count }) }
  }

  for at, item in items {
    invariant every done in items[..at] {
      is_met(allowance.parcels, done, makeup) or is_in_no_kit(done, kits)
    }

    allowance.make_up_for(item, kits)
  }

  allowance
}

fn problem_for(items: [Item], kits: [Kit], makeup: Makeup) -> search.Problem {
  search.Problem {
    needs: items.map(item => Int(item.need(makeup))),
    prices: items.map(item => item.price.units),
    kits: kits.map(kit => search.Kit {
      quantities: items.map(item => Int(kit.holds(item))),
      packing: kit.packing.units,
    }),
  }
}

// The search shouldn't leave anything for this to do. But with it, a mistake in the search can
// only cost money, and can't leave a household short.
fn Allowance.make_up_for(edit self, item: Item, kits: [Kit]) {
  missing = @missing(item)
  if missing == 0 { return }
  kit = kits.first_where(kit => kit.holds(item) > 0) else return
  @parcels.push(Parcels { kit, count: missing.ceil_div(kit.holds(item)) })
  @is_cheapest = false
}

pub fn Allowance.given(self, item: Item) -> Int {
  claim result == unpacked(@parcels, item)

  @parcels.sum(parcels => parcels.count * parcels.kit.holds(item))
}

pub fn Allowance.missing(self, item: Item) -> Int { max(0, item.need(@makeup) - @given(item)) }

pub fn Allowance.spare(self, item: Item) -> Int {
  claim result >= 0 and (result == 0 or @missing(item) == 0)
  claim @given(item) == item.need(@makeup) + result - @missing(item)

  max(0, @given(item) - item.need(@makeup))
}

pub fn Allowance.covers(self, items: [Item]) -> Bool {
  // A household is covered just when its parcels hold all that it's entitled to, of every item.
  claim result == every item in items { is_met(@parcels, item, @makeup) }

  items.all(item => @missing(item) == 0)
}

fn Allowance.parcel_count(self) -> Int { @parcels.sum(parcels => Int(parcels.count)) }

pub fn Allowance.count_of(self, kit: Kit) -> Int {
  @parcels.sum(parcels => if parcels.kit.id == kit.id { parcels.count } else { 0 })
}

pub fn Allowance.cost(self, items: [Item]) -> Sum {
  claim result.units() == cost_of(@parcels, items)

  @parcels.sum(parcels => parcels.kit.price(items) * parcels.count)
}
