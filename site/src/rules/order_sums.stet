// The sums that the claims in order.stet are about. None of this is built into the page.
import ./goods { Kit }
import ./makeup { Makeup }
import ./order { Group }
import ./plan { Site }

pub spec fn households_in(groups: [Group], makeup: Makeup) -> Int {
  groups.sum(group => if group.allowance.makeup == makeup { group.households } else { 0 })
}

// Those of these makeups that live at any of the sites.
pub spec fn makeups_at(sites: [Site], makeups: [Makeup]) -> [Makeup] {
  makeups.filter(makeup => sites.sum(site => site.count(makeup)) != 0)
}

// How many of a kit each household in a group gets.
pub spec fn each_gets(group: Group, kit: Kit) -> Int {
  group.allowance.parcels.sum(parcels => if parcels.kit.id == kit.id { parcels.count } else { 0 })
}

pub spec fn parcels_in(groups: [Group], kit: Kit) -> Int {
  groups.sum(group => group.households * each_gets(group, kit))
}

pub spec fn living_at(site: Site, group: Group) -> Int { site.count(group.allowance.makeup) }

spec fn sent(site: Site, group: Group, kit: Kit) -> Int {
  living_at(site, group) * each_gets(group, kit)
}

pub spec fn parcels_at(site: Site, groups: [Group], kit: Kit) -> Int {
  groups.sum(group => sent(site, group, kit))
}

pub spec fn sites_add_up(sites: [Site], groups: [Group], kit: Kit) -> Bool {
  sites.sum(site => parcels_at(site, groups, kit)) == parcels_in(groups, kit)
}

// In a table of parcels with a row for each site and a column for each group, the rows have the
// same total as the columns.
pub proof fn add_up(sites: [Site], groups: [Group], kit: Kit) {
  require every group in groups {
    group.households == sites.sum(site => living_at(site, group))
  }

  claim sites_add_up(sites, groups, kit)

  prove every group in groups {
    group.households * each_gets(group, kit) == sites.sum(site => sent(site, group, kit))
  } by {
    sum_scaled(
      sites,
      each_gets(group, kit),
      site => living_at(site, group),
      site => sent(site, group, kit),
    )
  }

  sum_by_rows_or_columns(
    sites,
    groups,
    (site, group) => sent(site, group, kit),
    site => parcels_at(site, groups, kit),
    group => group.households * each_gets(group, kit),
  )
}

// All the households that were entered for a site, whatever their makeup.
pub spec fn entered_at(site: Site) -> Int { site.households.entry_list().sum(entry => entry.value) }

// If each of a site's makeups has one group, going through the groups finds all its households.
pub proof fn groups_hold_site(site: Site, groups: [Group]) {
  require groups.all_distinct(group => group.allowance.makeup)
  require every makeup, count in site.households {
    count == 0 or groups.any(group => group.allowance.makeup == makeup)
  }

  claim groups.sum(group => living_at(site, group)) == entered_at(site)

  spec entries = site.households.entry_list()

  // In a table of groups against the site's entries, each count is in just one cell.
  sum_by_rows_or_columns(
    groups,
    entries,
    (group, entry) => count_if_in(group, entry.key, entry.value),
    group => living_at(site, group),
    entry => entry.value,
  )
}

spec fn count_if_in(group: Group, makeup: Makeup, count: Int) -> Int {
  if group.allowance.makeup == makeup { count } else { 0 }
}
