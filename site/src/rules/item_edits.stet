// Changes to the list of needs.
import ./goods { Item }
import ./names { numbered_name, read_name, unused_id }
import ./plan { Plan, max_items }
import ./refusal { Refusal }

// The new item goes last. It starts at one per home, so it shows as uncovered until it's in a kit.
pub fn add(edit draft: Plan) {
  if draft.items.size >= max_items { fail Refusal.too_many("items", max_items) }
  id = unused_id(draft.items.map(item => item.id))
  name = numbered_name("Item", draft.items.map(item => item.name))

  // allow(slow-guard): there are at most twenty ids to compare.
  draft.items.push(Item { id, name, per_home: 1 })
}

// The item leaves the kits too, or it would pass its place there to the next item with its id.
pub fn remove(edit draft: Plan, id: Int) {
  for edit kit in draft.kits { kit.put(id, 0) }
  if edit draft.earlier_kits is some(earlier) {
    for edit kit in earlier { kit.put(id, 0) }
  }

  draft.items.retain(item => item.id != id)
}

pub fn rename(edit draft: Plan, id: Int, typed: Str) {
  taken = draft.items.filter(item => item.id != id).map(item => item.name)
  name = read_name(typed, taken: taken)
  change(edit draft, id, item => item.name = copy name)
}

pub fn change(edit draft: Plan, id: Int, make_change: pure fn(edit Item)) {
  at = draft.items.find_where(item => item.id == id) else fail Refusal.gone
  make_change(edit draft.items[at])
}
