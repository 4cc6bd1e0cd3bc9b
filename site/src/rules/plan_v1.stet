// The plan as it was first saved. Open let names be shared then, and let a kit hold items that
// weren't listed. Such a plan may still be in someone's browser, so it's mended and not thrown
// away.
import json { Json }
import ./goods { Name }
import ./names { made_distinct }
import ./plan { Site, Sites, are_distinct, max_households, max_items, max_kits, max_sites }
import ./plan_v2 { BudgetV2, ItemV2, ItemsV2, KitV2, KitsV2, PlanV2, hold_only_v2 }

type ItemsV1 = List<ItemV2> where it.size <= max_items and are_distinct(it, item => item.id)
type KitsV1 = List<KitV2> where it.size <= max_kits and are_distinct(it, kit => kit.id)

type SitesV1 = List<Site>
  where it.size <= max_sites
    and are_distinct(it, site => site.id)
    and it.sum(site => site.total()) <= max_households

pub data PlanV1 {
  title: Name,
  items: ItemsV1,
  kits: KitsV1,
  sites: SitesV1,
  budget: BudgetV2? = none,
  earlier_kits: KitsV1? = none,
}

pub PlanV1 is Json

// Neither mend changes what anyone is given, or what it costs.
pub fn PlanV1.mended(self) -> PlanV2 {
  items = mended_items(@items)
  PlanV2 {
    title: @title,
    items,
    kits: mended_kits(@kits, items),
    sites: mended_sites(@sites),
    budget: @budget,
    earlier_kits: if @earlier_kits is some(earlier) { mended_kits(earlier, items) } else { none },
  }
}

fn mended_items(items: ItemsV1) -> ItemsV2 {
  claim never panics

  own_names = made_distinct(items.map(item => item.name))
  var mended = List<ItemV2>()
  for at, item in items {
    invariant every done in 0..at {
      mended[done].id == items[done].id and mended[done].name == own_names[done]
    }

    mended.push(ItemV2 { ..item, name: own_names[at] })
  }

  mended
}

fn mended_sites(sites: SitesV1) -> Sites {
  claim never panics

  own_names = made_distinct(sites.map(site => site.name))
  var mended = List<Site>()
  for at, site in sites {
    invariant every done in 0..at {
      mended[done].id == sites[done].id and mended[done].name == own_names[done]
    }

    invariant mended.sum(done => done.total()) == sites[..at].sum(done => done.total())

    mended.push(Site { ..site, name: own_names[at] })
  }

  mended
}

fn mended_kits(kits: KitsV1, items: [ItemV2]) -> KitsV2 {
  claim never panics
  claim hold_only_v2(result, items)

  own_names = made_distinct(kits.map(kit => kit.name))
  var mended = List<KitV2>()
  for at, kit in kits {
    invariant mended.size == at and hold_only_v2(mended, items)
    invariant every done in 0..at {
      mended[done].id == kits[done].id and mended[done].name == own_names[done]
    }

    var listed = KitV2 { ..kit, name: own_names[at] }
    listed.contents.retain((id, _) => items.any(item => item.id == id))
    mended.push(listed)
  }

  mended
}
