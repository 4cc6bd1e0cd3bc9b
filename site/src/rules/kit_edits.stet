// Changes to the kits. None of them can break a plan's rules, so each is either made or refused.
must only panic explicitly

import ./goods { Kind, Kit, Quantity }
import ./money { Price }
import ./names { numbered_name, read_name, unused_id }
import ./plan { Plan, max_kits }
import ./refusal { Refusal }

// The new kit goes last, and is empty.
pub fn add(edit draft: Plan, kind: Kind) {
  if draft.kits.size >= max_kits { fail Refusal.too_many("kits and packs", max_kits) }

  // A new kit mustn't be taken for an earlier one that was removed.
  id = unused_id((draft.kits + draft.kits_before()).map(kit => kit.id))
  word = if kind == :standard { "Kit" } else { "Pack" }
  draft.kits.push(Kit { id, name: numbered_name(word, draft.kits.map(kit => kit.name)), kind })
}

pub fn remove(edit draft: Plan, id: Int) { draft.kits.retain(kit => kit.id != id) }

pub fn rename(edit draft: Plan, id: Int, typed: Str) {
  claim draft.kits.size == old draft.kits.size
  claim every at, kit in old draft.kits {
    identical(
      draft.kits[at],
      if kit.id == id { Kit { ..kit, name: draft.kits[at].name } } else { kit },
    )
  }

  taken = draft.kits.filter(kit => kit.id != id).map(kit => kit.name)
  draft.kits[place_of(draft, id)].name = read_name(typed, taken: taken)
}

pub fn set_packing(edit draft: Plan, id: Int, packing: Price) {
  draft.kits[place_of(draft, id)].packing = packing
}

pub fn set_quantity(edit draft: Plan, id: Int, item_id: Int, quantity: Quantity) {
  at = place_of(draft, id)
  if not draft.items.any(item => item.id == item_id) { fail Refusal.gone }
  draft.kits[at].put(item_id, quantity)
}

fn place_of(draft: Plan, id: Int) -> Size {
  claim if succeeds { result < draft.kits.size and draft.kits[result].id == id }

  draft.kits.find_where(kit => kit.id == id) else fail Refusal.gone
}
