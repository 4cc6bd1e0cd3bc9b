// Changes to the sites and their household counts. None of them can break a plan's rules, so each
// is either made or refused.
must only panic explicitly

import ./makeup { Makeup }
import ./names { numbered_name, read_name, unused_id }
import ./plan { Count, Plan, Site, max_households, max_sites }
import ./refusal { Refusal, too_many_households }

// The new site goes last.
pub fn add(edit draft: Plan) {
  if draft.sites.size >= max_sites { fail Refusal.too_many("sites", max_sites) }
  id = unused_id(draft.sites.map(site => site.id))
  draft.sites.push(Site { id, name: numbered_name("Site", draft.sites.map(site => site.name)) })
}

pub fn remove(edit draft: Plan, id: Int) { draft.sites.retain(site => site.id != id) }

pub fn rename(edit draft: Plan, id: Int, typed: Str) {
  claim draft.sites.size == old draft.sites.size
  claim every at, site in old draft.sites {
    identical(
      draft.sites[at],
      if site.id == id { Site { ..site, name: draft.sites[at].name } } else { site },
    )
  }

  taken = draft.sites.filter(site => site.id != id).map(site => site.name)
  draft.sites[place_of(draft, id)].name = read_name(typed, taken: taken)
}

pub fn set_count(edit draft: Plan, id: Int, makeup: Makeup, count: Count) {
  // Entering one count changes no other.
  claim draft.sites.size == old draft.sites.size
  claim every at, site in old draft.sites {
    every other: Makeup {
      draft.sites[at].count(other)
        == if succeeds and site.id == id and other == makeup { count } else { site.count(other) }
    }
  }

  at = place_of(draft, id)
  others = draft.sites.sum(site => site.total()) - draft.sites[at].count(makeup)
  if others + count > max_households { fail too_many_households }
  edit households = draft.sites[at].households
  if count == 0 { _ = households.swap_remove(makeup) } else { households[makeup] = count }
}

fn place_of(draft: Plan, id: Int) -> Size {
  claim if succeeds { result < draft.sites.size and draft.sites[result].id == id }

  draft.sites.find_where(site => site.id == id) else fail Refusal.gone
}
