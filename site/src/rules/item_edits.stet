// Changes to the list of needs. None of them can break a plan's rules, so each is either made or
// refused.
must only panic explicitly

import ./allowance { is_in_no_kit }
import ./goods { Bale, Item, Rate, Stock }
import ./money { Price }
import ./names { numbered_name, read_name, unused_id }
import ./plan { Items, Kits, Plan, hold_only, max_items }
import ./refusal { Refusal }

// The new item goes last. It starts at one per home, so it shows as uncovered until it's in a kit.
pub fn add(edit draft: Plan) {
  claim succeeds == (old draft.items.size < max_items)

  // No kit starts out holding it.
  claim if succeeds {
    draft.items.last() is some(added) and is_in_no_kit(added, draft.kits)
  }

  if draft.items.size >= max_items { fail Refusal.too_many("items", max_items) }
  id = unused_id(draft.items.map(item => item.id))
  name = numbered_name("Item", draft.items.map(item => item.name))
  draft.items.push(Item { id, name, per_home: 1 })
}

// The item leaves the kits too, or it would pass its place there to the next item with its id.
pub fn remove(edit draft: Plan, id: Int) {
  claim identical(draft.items, (old draft.items).filter(item => item.id != id))

  items = without(draft.items, id)
  draft.kits = holding_only(draft.kits, items)
  if draft.earlier_kits is some(earlier) { draft.earlier_kits = holding_only(earlier, items) }
  draft.items = items
}

fn holding_only(kits: Kits, items: [Item]) -> Kits {
  claim hold_only(result, items)

  kits.map(kit => kit.with_only(items))
}

fn without(items: Items, id: Int) -> Items {
  claim identical(result, items.filter(item => item.id != id))

  items.filter(item => item.id != id)
}

pub fn rename(edit draft: Plan, id: Int, typed: Str) {
  claim draft.items.size == old draft.items.size
  claim every at, item in old draft.items {
    identical(
      draft.items[at],
      if item.id == id { Item { ..item, name: draft.items[at].name } } else { item },
    )
  }

  taken = draft.items.filter(item => item.id != id).map(item => item.name)
  draft.items[place_of(draft, id)].name = read_name(typed, taken: taken)
}

pub fn set_price(edit draft: Plan, id: Int, price: Price) {
  draft.items[place_of(draft, id)].price = price
}

pub fn set_stock(edit draft: Plan, id: Int, stock: Stock) {
  draft.items[place_of(draft, id)].stock = stock
}

pub fn set_bale(edit draft: Plan, id: Int, bale: Bale) {
  draft.items[place_of(draft, id)].bale = bale
}

pub type Per = person | child | home

pub fn set_rate(edit draft: Plan, id: Int, per: Per, rate: Rate) {
  at = place_of(draft, id)
  match per {
    :person => draft.items[at].per_person = rate
    :child => draft.items[at].per_child = rate
    :home => draft.items[at].per_home = rate
  }
}

fn place_of(draft: Plan, id: Int) -> Size {
  claim if succeeds { result < draft.items.size and draft.items[result].id == id }

  draft.items.find_where(item => item.id == id) else fail Refusal.gone
}
