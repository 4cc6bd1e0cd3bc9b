// Changes to the sites and their household counts.
import ./makeup { Makeup }
import ./names { numbered_name, read_name, unused_id }
import ./plan { Count, Plan, Site, max_households, max_sites }
import ./refusal { Refusal, too_many_households }

// The new site goes last.
pub fn add(edit draft: Plan) {
  if draft.sites.size >= max_sites { fail Refusal.too_many("sites", max_sites) }
  id = unused_id(draft.sites.map(site => site.id))
  draft.sites.push(Site { id, name: numbered_name("Site", draft.sites.map(site => site.name)) })
}

pub fn remove(edit draft: Plan, id: Int) { draft.sites.retain(site => site.id != id) }

pub fn rename(edit draft: Plan, id: Int, typed: Str) {
  taken = draft.sites.filter(site => site.id != id).map(site => site.name)
  draft.sites[place_of(draft, id)].name = read_name(typed, taken: taken)
}

pub fn set_count(edit draft: Plan, id: Int, makeup: Makeup, count: Count) {
  at = place_of(draft, id)
  others = draft.sites.sum(site => site.total()) - draft.sites[at].count(makeup)
  if others + count > max_households { fail too_many_households }
  edit households = draft.sites[at].households
  if count == 0 { _ = households.swap_remove(makeup) } else { households[makeup] = count }
}

fn place_of(draft: Plan, id: Int) -> Size {
  draft.sites.find_where(site => site.id == id) else fail Refusal.gone
}
