import test_tabs { css, role }
import ../rules/example { example_plan }
import ../rules/goods { Item, Kit }
import ../rules/makeup { all_makeups }
import ../rules/plan { Count, Plan, Site }
import ../rules/samples { bedding, child_pack, home_kit, north, small_plan, stocked_example }
import ./browsing { open_with, rows }

with test_tabs

test "a site's list has its own parcels, goods and households" {
  tab = open_with(small_plan(), screen: :packing)
  expect tab.texts(css(".sheet h2")) == ["North", "South"] and tab.is_visible("Print 2 lists")
  tab.type("Site", "South")
  expect tab.texts(css(".size > *")) == ["127 parcels", "27 households, 114 people"]
  expect rows(tab, ".load")
    == ["Home kit 27 2 × Blanket, 1 × Heater", "Bedding 40 2 × Blanket", "Child pack 60 1 × Coat"]
  expect tab.is_visible("In all: 134 × Blanket, 60 × Coat, 27 × Heater.")
  expect rows(tab, ".handout") == [
    "2 adults 7 1 × Home kit",
    "2 adults, 3 children 20 1 × Home kit + 2 × Bedding + 3 × Child pack",
  ]
  expect tab.count(css(".note")) == 0 and tab.is_visible("Print 1 list")
}

test "the reserve's list comes last, with its parcels and what they hold" {
  tab = open_with(Plan { ..small_plan(), reserve: 10 }, screen: :packing)
  expect tab.texts(css(".sheet h2")) == ["North", "South", "Reserve, not for any site"]
  expect tab.texts(css(".for-no-site .size > *"))
    == ["20 parcels", "10% of each kit, for late arrivals"]
  expect rows(tab, ".for-no-site")
    == ["Home kit 5 2 × Blanket, 1 × Heater", "Bedding 6 2 × Blanket", "Child pack 9 1 × Coat"]
  expect tab.is_visible("In all: 22 × Blanket, 9 × Coat, 5 × Heater.")
  expect tab.texts(css(".note")) == List.filled(
    3,
    "The whole order is JD 79.500 over its budget. This list hasn't been reduced.",
  )
  expect tab.is_visible("Print 3 lists")
  tab.type("Site", "South")
  expect tab.texts(css(".sheet h2")) == ["South"] and tab.is_visible("Print 1 list")
}

test "stock, bales and the reserve change nothing on a site's list" {
  before = open_with(Plan { ..example_plan(), budget: none }, screen: :packing).texts(css(".sheet"))
  tab = open_with(stocked_example(), screen: :packing)
  expect before.size == 4 and tab.texts(css(".sheet:not(.for-no-site)")) == before
  expect tab.texts(css(".for-no-site .size b")) == ["251 parcels"]
}

test "a reserve of no parcels has no list" {
  tab = open_with(Plan { ..small_plan(), kits: [], reserve: 50 }, screen: :packing)
  expect tab.texts(css(".sheet h2")) == ["North", "South"] and tab.is_visible("Print 2 lists")
}

test "a short budget is noted on each list, and takes nothing off it" {
  funded = rows(open_with(small_plan(), screen: :packing), ".sheet")
  tab = open_with(Plan { ..small_plan(), budget: 67 }, screen: :packing)
  expect rows(tab, ".sheet") == funded and funded.size == 10
  expect tab.texts(css(".note")) == List.filled(
    2,
    "The whole order is JD 4,500.000 over its budget. This list hasn't been reduced.",
  )
}

test "a list says which households aren't covered, and what they lack" {
  tab = open_with(
    Plan { ..small_plan(), kits: [home_kit, bedding], sites: [north] },
    screen: :packing,
  )
  expect tab.texts(css(".note")) == ["Not covered: 10 households. No kit supplies 30 × Coat."]
  expect rows(tab, ".handout") == [
    "1 adult 4 1 × Home kit",
    "2 adults, 3 children 10 1 × Home kit + 2 × Bedding (not covered)",
  ]
}

test "households that get no parcels are on the list too, as not covered" {
  tab = open_with(Plan { ..small_plan(), kits: [child_pack], sites: [north] }, screen: :packing)
  expect tab.texts(css(".size > *")) == ["30 parcels", "14 households, 54 people"]
  expect tab.texts(css(".note"))
    == ["Not covered: 14 households. No kit supplies 54 × Blanket, 14 × Heater."]
  expect rows(tab, ".handout")
    == ["1 adult 4 Nothing (not covered)", "2 adults, 3 children 10 3 × Child pack (not covered)"]
}

test "all ninety makeups are on the list, and in the order" {
  site = Site {
    id: 1,
    name: "Everyone",
    households: Map.of(all_makeups, makeup => (makeup, Count(1))),
  }

  tab = open_with(Plan { ..small_plan(), sites: [site] }, screen: :packing)
  expect rows(tab, ".handout").size == 90
  tab.click(role(:tab, "Order"))
  expect rows(tab, "#type-table").size == 90
}

test "with the most items and kits, each has its row on the list and in the order" {
  items = List.filled_by(20, id => Item { id, name: "Item {id}", per_home: 1 })
  kits = List.filled_by(16, id => {
    var kit = Kit { id, name: "Kit {id}" }
    kit.put(id, 1)
    kit
  })

  tab = open_with(Plan { title: "Full", items, kits, sites: [north] }, screen: :packing)
  expect rows(tab, ".load") == List.filled_by(16, id => "Kit {id} 14 1 × Item {id}")
  tab.click(role(:tab, "Order"))
  expect rows(tab, "#kit-table").size == 16 and rows(tab, "#item-table").size == 20
}

test "a site with no households has no list" {
  tab = open_with(Plan { ..small_plan(), sites: [Site { id: 1, name: "Empty" }] }, screen: :packing)
  expect tab.count(css(".sheet")) == 0 and tab.is_disabled("Print 0 lists")
}

test "with many sites, one list is shown until all are asked for" {
  sites = List.filled_by(13, id => Site { ..north, id, name: "Site {id}" })
  tab = open_with(Plan { ..small_plan(), sites }, screen: :packing)
  expect tab.texts(css(".sheet h2")) == ["Site 0"]
  tab.type("Site", "All sites")
  expect tab.count(css(".sheet")) == 13
}
