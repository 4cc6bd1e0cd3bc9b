// Everything that the planner enters.
import json { Json }
import ./goods { Item, Kit, Name }
import ./makeup { Makeup }
import ./money { Budget }
import ./names { name_key }
import ./plan_v2 { PlanV2 }

// These keep the search quick, and every count of pieces or parcels well inside what an Int holds.
// Money can outgrow that, so its totals are `Sum`s.
pub const max_items = 20
pub const max_kits = 16
pub const max_sites = 200
pub const max_households = 1_000_000

pub type Count = Int where 0 <= it <= max_households

pub data Site { key id: Int, name: Name, households: Map<Makeup, Count> = Map() }
pub Site is Json

pub fn Site.count(self, makeup: Makeup) -> Int {
  claim if @households.has(makeup) { @households.get(makeup) == result } else { result == 0 }

  @households.get(makeup) else 0
}

pub fn Site.total(self) -> Int {
  claim result >= 0

  @households.values().sum(count => Int(count))
}

// Packers go by name, so no two items, kits or sites may share one.
pub type Items = List<Item>
  where it.size <= max_items
    and are_distinct(it, item => item.id)
    and are_distinct(it, item => name_key(item.name))

pub type Kits = List<Kit>
  where it.size <= max_kits
    and are_distinct(it, kit => kit.id)
    and are_distinct(it, kit => name_key(kit.name))

pub type Sites = List<Site>
  where it.size <= max_sites
    and are_distinct(it, site => site.id)
    and are_distinct(it, site => name_key(site.name))
    and it.sum(site => site.total()) <= max_households

pub fn are_distinct<T, K: Key + Copy>(things: [T], key: pure fn(T) -> K) -> Bool {
  claim result == things.all_distinct(key)

  Set.of(things.map(key)).size == things.size
}

// Anything else in a kit would be unseen, until a new item was given its id.
pub fn hold_only(kits: [Kit], items: [Item]) -> Bool {
  kits.all(kit => kit.contents.all((id, _) => items.any(item => item.id == id)))
}

pub const max_reserve = 50
pub const min_parcel_limit = 1
pub const max_parcel_limit = 20

// The percent more of each kit that's packed, and kept back for late arrivals.
pub type Reserve = Int where 0 <= it <= max_reserve

// The most parcels that one household should have to carry.
pub type ParcelLimit = Int where min_parcel_limit <= it <= max_parcel_limit

// `earlier_kits` are what changes to the kits are compared with. They have no part in the order.
pub data Plan {
  title: Name,
  items: Items,
  kits: Kits,
  sites: Sites,
  budget: Budget? = none,
  reserve: Reserve = 0,
  parcel_limit: ParcelLimit? = none,
  earlier_kits: Kits? = none,
} where hold_only(kits, items) and (earlier_kits is not some(earlier) or hold_only(earlier, items))

pub Plan is Json {
  is_saved = true
  version = 3
  fn upgrade(take old: PlanV2) -> Plan {
    claim never panics

    old.in_fils()
  }
}

// How many households have this makeup, at all the sites together.
pub fn Plan.count(self, makeup: Makeup) -> Int { @sites.sum(site => site.count(makeup)) }

// The sites that get a packing list.
pub fn Plan.sites_with_households(self) -> List<Site> {
  claim every site in @sites {
    result.has(site) == any _, count in site.households { count > 0 }
  }

  @sites.filter(site => site.total() > 0)
}

pub fn Plan.kits_before(self) -> List<Kit> { @earlier_kits else @kits }
