// The plan as it was saved while money had two decimals.
import json { Json }
import ./goods { Item, Kind, Kit, Name, Quantity, Rate }
import ./money { Dinars }
import ./names { name_key }
import ./plan { Items, Kits, Plan, Sites, are_distinct, max_items, max_kits }
import ./plan_v1 { PlanV1 }

pub type DinarsV2 = Decimal(2)
pub type PriceV2 = DinarsV2 where 0 <= it <= 999.99, "Enter a price from 0 to 999.99."
pub type BudgetV2 = DinarsV2 where 0 <= it <= 999_999_999, "Enter a budget from 0 to 999,999,999."

pub data ItemV2 {
  key id: Int,
  name: Name,
  price: PriceV2 = 0,
  per_person: Rate = 0,
  per_child: Rate = 0,
  per_home: Rate = 0,
}

pub ItemV2 is Json

pub data KitV2 {
  key id: Int,
  name: Name,
  kind: Kind = :standard,
  packing: PriceV2 = 0,
  contents: Map<Int, Quantity> = Map(),
}

pub KitV2 is Json

pub type ItemsV2 = List<ItemV2>
  where it.size <= max_items
    and are_distinct(it, item => item.id)
    and are_distinct(it, item => name_key(item.name))

pub type KitsV2 = List<KitV2>
  where it.size <= max_kits
    and are_distinct(it, kit => kit.id)
    and are_distinct(it, kit => name_key(kit.name))

pub fn hold_only_v2(kits: [KitV2], items: [ItemV2]) -> Bool {
  kits.all(kit => kit.contents.all((id, _) => items.any(item => item.id == id)))
}

pub data PlanV2 {
  title: Name,
  items: ItemsV2,
  kits: KitsV2,
  sites: Sites,
  budget: BudgetV2? = none,
  earlier_kits: KitsV2? = none,
}
  where hold_only_v2(kits, items)
    and (earlier_kits is not some(earlier) or hold_only_v2(earlier, items))

pub PlanV2 is Json {
  version = 2
  fn upgrade(take old: PlanV1) -> PlanV2 {
    claim never panics

    old.mended()
  }
}

pub fn PlanV2.in_fils(self) -> Plan {
  // Every amount is the same number of dinars, and nothing else changes.
  claim result.title == @title and identical(result.sites, @sites) and result.reserve == 0
  claim match @budget {
    some(was) => result.budget is some(now) and now.units == was.units * 10
    none => result.budget is none
  }

  claim are_same_items(result.items, @items)
  claim are_same_kits(result.kits, @kits)
  claim are_same_kits(result.kits_before(), @earlier_kits else @kits)

  items = items_in_fils(@items)
  prove every was in @items { items.any(item => item.id == was.id) }
  Plan {
    title: @title,
    items,
    kits: kits_in_fils(@kits),
    sites: @sites,
    budget: if @budget is some(budget) { in_fils(budget) } else { none },
    earlier_kits: if @earlier_kits is some(earlier) { kits_in_fils(earlier) } else { none },
  }
}

fn items_in_fils(items: ItemsV2) -> Items {
  claim never panics
  claim are_same_items(result, items)

  items.map(item => Item {
    id: item.id,
    name: item.name,
    price: in_fils(item.price),
    per_person: item.per_person,
    per_child: item.per_child,
    per_home: item.per_home,
  })
}

fn kits_in_fils(kits: KitsV2) -> Kits {
  claim never panics
  claim are_same_kits(result, kits)

  kits.map(kit => Kit {
    id: kit.id,
    name: kit.name,
    kind: kit.kind,
    packing: in_fils(kit.packing),
    contents: kit.contents,
  })
}

fn in_fils(amount: DinarsV2) -> Dinars { Dinars.units(amount.units * 10) }

spec fn are_same_items(now: [Item], was: [ItemV2]) -> Bool {
  now.size == was.size and every at, item in was {
    now[at].price.units == item.price.units * 10
      and (now[at].id, now[at].name) == (item.id, item.name)
      and (now[at].per_person, now[at].per_child, now[at].per_home)
        == (item.per_person, item.per_child, item.per_home)
      and (now[at].stock, now[at].bale) == (0, 1)
  }
}

spec fn are_same_kits(now: [Kit], was: [KitV2]) -> Bool {
  now.size == was.size and every at, kit in was {
    now[at].packing.units == kit.packing.units * 10
      and (now[at].id, now[at].name, now[at].kind) == (kit.id, kit.name, kit.kind)
      and identical(now[at].contents, kit.contents)
  }
}
