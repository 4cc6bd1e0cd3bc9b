// Everything that the planner enters.
import json { Json }
import ./goods { Item, Kit, Name }
import ./makeup { Makeup }
import ./money { Budget }

// These keep the search quick, and every total well inside what an Int holds.
pub const max_items = 20
pub const max_kits = 16
pub const max_sites = 200
pub const max_households = 1_000_000

pub type Count = Int where 0 <= it <= max_households, "Enter a whole number from 0 to 1,000,000."

pub data Site { key id: Int, name: Name, households: Map<Makeup, Count> = Map() }
pub Site is Json

pub fn Site.count(self, makeup: Makeup) -> Int {
  claim if @households.has(makeup) { @households.get(makeup) == result } else { result == 0 }

  @households.get(makeup) else 0
}

pub fn Site.total(self) -> Int { @households.values().sum(count => Int(count)) }

pub type Items = List<Item> where it.size <= max_items and are_distinct(it.map(item => item.id))
pub type Kits = List<Kit> where it.size <= max_kits and are_distinct(it.map(kit => kit.id))

pub type Sites = List<Site>
  where it.size <= max_sites
    and are_distinct(it.map(site => site.id))
    and it.sum(site => site.total()) <= max_households

fn are_distinct(ids: [Int]) -> Bool { Set.of(ids).size == ids.size }

// `earlier_kits` are what changes to the kits are compared with. They have no part in the order.
pub data Plan {
  title: Name,
  items: Items,
  kits: Kits,
  sites: Sites,
  budget: Budget? = none,
  earlier_kits: Kits? = none,
}

pub Plan is Json

// How many households have this makeup, at all the sites together.
pub fn Plan.count(self, makeup: Makeup) -> Int { @sites.sum(site => site.count(makeup)) }

// The sites that get a packing list.
pub fn Plan.sites_with_households(self) -> List<Site> {
  claim every site in @sites {
    result.has(site) == any _, count in site.households { count > 0 }
  }

  @sites.filter(site => site.total() > 0)
}

pub fn Plan.kits_before(self) -> List<Kit> { @earlier_kits else @kits }
