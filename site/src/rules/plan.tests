import ./goods { Quantity }
import ./item_edits
import ./kit_edits
import ./samples { small_plan }
import ./site_edits
import ./refusal

// With so few ids and names, steps often collide, or name something that has gone.
type Id = Int where 1 <= it <= 7
type Part = item | kit | site

table Typed | text: Str {
  tent      | "Tent"
  loud_tent | " TENT"
  numbered  | "kit  1"
  blank     | " "
}

type Step =
  | add(Part)
  | remove(Part, Id)
  | rename(Part, Id, Typed)
  | put(kit: Id, item: Id, Quantity)
  | remember_kits
  | put_kits_back

fn take_step(edit draft: Plan, step: Step) {
  match step {
    :add(:item) => item_edits.add(edit draft)
    :add(:kit) => kit_edits.add(edit draft, :standard)
    :add(:site) => site_edits.add(edit draft)
    :remove(:item, id) => item_edits.remove(edit draft, id)
    :remove(:kit, id) => kit_edits.remove(edit draft, id)
    :remove(:site, id) => site_edits.remove(edit draft, id)
    :rename(:item, id, typed) => item_edits.rename(edit draft, id, typed.text)
    :rename(:kit, id, typed) => kit_edits.rename(edit draft, id, typed.text)
    :rename(:site, id, typed) => site_edits.rename(edit draft, id, typed.text)
    :put(kit, item, quantity) => kit_edits.set_quantity(edit draft, kit, item, quantity)
    :remember_kits => draft.earlier_kits = copy draft.kits
    :put_kits_back => draft.kits = draft.kits_before()
  }
}

fn read_differently(names: [Name]) -> Bool {
  Set.of(names.map(name => name.lower_ascii().words().list().join(" "))).size == names.size
}

test "after any edits, names differ, kits hold only listed items, and a copy opens" (
  steps: List<Step>,
) {
  var draft = small_plan()
  for step in steps {
    before = copy draft
    take_step(edit draft, step) catch _ { expect draft == before }
    expect read_differently(draft.items.map(item => item.name))
    expect read_differently(draft.kits.map(kit => kit.name))
    expect read_differently(draft.sites.map(site => site.name))
    for kit in draft.kits + draft.kits_before() {
      expect kit.contents.values().sum(quantity => Int(quantity))
        == draft.items.sum(item => Int(kit.holds(item)))
    }
  }

  expect json.decode<Plan>(json.encode(draft)) == draft
}

test "anything can be renamed to a free name, or to its own in other letters" {
  var draft = small_plan()
  item_edits.rename(edit draft, 2, "COAT")
  kit_edits.rename(edit draft, 5, " Blanket ")
  site_edits.rename(edit draft, 2, "south")
  expect (draft.items[1].name, draft.kits[1].name, draft.sites[1].name)
    == ("COAT", "Blanket", "south")
}

test "there can be two hundred sites" {
  var draft = Plan {
    ..small_plan(),
    sites: List.filled_by(199, id => Site { id, name: "Camp {id}" }),
  }

  site_edits.add(edit draft)
  expect site_edits.add(edit draft) fails refusal.Refusal.too_many("sites", 200)
  expect draft.sites.size == 200
}
