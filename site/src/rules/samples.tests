// The plans that the tests share. Most use one that's small enough to work out by hand.
import random
import ./example { example_plan }
import ./goods { Bale, Item, Kit, Quantity, Stock }
import ./makeup { Makeup }
import ./money { Budget }
import ./order { order_for }
import ./plan { Count, ParcelLimit, Plan, Site }
import ./purchase { Bill, bill_for }

pub const blanket = Item { id: 1, name: "Blanket", price: 10, per_person: 1 }
pub const coat = Item { id: 2, name: "Coat", price: 8, per_child: 1 }
pub const heater = Item { id: 3, name: "Heater", price: 40, per_home: 1 }
pub const items: List<Item> = [blanket, coat, heater]

fn holding(contents: [(Item, Quantity)]) -> Map<Int, Quantity> {
  Map.of(contents, ((item, quantity)) => (item.id, quantity))
}

// These cost 62, 21 and 8.50.
pub const home_kit = Kit {
  id: 4,
  name: "Home kit",
  packing: 2,
  contents: holding([(blanket, 2), (heater, 1)]),
}

pub const bedding = Kit {
  id: 5,
  name: "Bedding",
  kind: :top_up,
  packing: 1,
  contents: holding([(blanket, 2)]),
}

pub const child_pack = Kit {
  id: 6,
  name: "Child pack",
  kind: :top_up,
  packing: 0.5,
  contents: holding([(coat, 1)]),
}

pub const kits: List<Kit> = [home_kit, bedding, child_pack]

pub const single = Makeup { adults: 1, children: 0 }
pub const couple = Makeup { adults: 2, children: 0 }
pub const family = Makeup { adults: 2, children: 3 }

fn counted(counts: [(Makeup, Count)]) -> Map<Makeup, Count> { Map.of(counts, pair => pair) }

pub const north = Site { id: 1, name: "North", households: counted([(family, 10), (single, 4)]) }
pub const south = Site { id: 2, name: "South", households: counted([(couple, 7), (family, 20)]) }

// A family gets a home kit, two lots of bedding and three child packs, for 129.50. The others get
// a home kit alone. Families and singles have a blanket to spare. It comes to 4,567.
pub fn small_plan() -> Plan {
  Plan { title: "Small plan", items, kits, sites: [north, south], budget: 5000 }
}

// With so few of each, an item is often in one kit alone, or in none.
pub type Few = Int where 0 <= it <= 3

// The small plan with other contents in its kits. It has one kit for every three quantities.
pub fn small_plan_with(quantities: [Few]) -> Plan {
  var filled = Plan { ..small_plan(), kits: kits[..quantities.size / 3] }
  for at, quantity in quantities { filled.kits[at / 3].put(items[at % 3].id, quantity) }
  filled
}

// The example costs 395,280. Its 8,397 people also need boots worth 75,573, which are in no kit.
pub fn example_without_boots(budget: Budget?) -> Plan {
  boots = Item { id: 8, name: "Winter boots", price: 9, per_person: 1 }
  Plan { ..example_plan(), items: example_plan().items + [boots], budget }
}

// With a limit of 1, there's no mix within it for the larger households.
pub fn limited_example(parcel_limit: ParcelLimit?) -> Plan {
  Plan { ..example_plan(), parcel_limit }
}

pub fn bill_of(whole: Plan) -> Bill { bill_for(order_for(whole), whole.reserve) }

pub fn with_supply(start: Plan, name: Str, stock: Stock = 0, bale: Bale = 1) -> Plan {
  supplied =
    start.items.map(item => if item.name == name { Item { ..item, stock, bale } } else { item })
  Plan { ..start, items: supplied }
}

// The example with a reserve, some stock and some bales, which leave 373,843.750 to pay.
pub fn stocked_example() -> Plan {
  blankets = with_supply(example_plan(), "Thermal blanket", stock: 3000, bale: 20)
  socks = with_supply(blankets, "Wool socks", bale: 120)
  Plan { ..with_supply(socks, "Gas heater", stock: 400), reserve: 5 }
}

// The small plan, as the first version of the page saved it.
pub const first_layout = `{"title":"Small plan","items":[`
  + `{"id":1,"name":"Blanket","price":10.00,"per_person":1.00,"per_child":0.00,"per_home":0.00},`
  + `{"id":2,"name":"Coat","price":8.00,"per_person":0.00,"per_child":1.00,"per_home":0.00},`
  + `{"id":3,"name":"Heater","price":40.00,"per_person":0.00,"per_child":0.00,"per_home":1.00}],`
  + `"kits":[{"id":4,"name":"Home kit","kind":"standard","packing":2.00,"contents":[[1,2],[3,1]]},`
  + `{"id":5,"name":"Bedding","kind":"top_up","packing":1.00,"contents":[[1,2]]},`
  + `{"id":6,"name":"Child pack","kind":"top_up","packing":0.50,"contents":[[2,1]]}],"sites":[`
  + `{"id":1,"name":"North","households":[[{"adults":2,"children":3},10],[{"adults":1,"children":0},4]]},`
  + `{"id":2,"name":"South","households":[[{"adults":2,"children":0},7],[{"adults":2,"children":3},20]]}`
  + `],"budget":5000.00}`

// The second layout has the same members, and says its version.
pub const second_layout = `{"stet_version":2,` + first_layout[1..]

// What "Save a copy" wrote for the example before money went to the fils, before there were stock,
// bales and a reserve, and before there was a limit on parcels.
pub const example_before_fils: Str = embed "example_before_fils.json"
pub const example_before_stock: Str = embed "example_before_stock.json"
pub const example_before_limit: Str = embed "example_before_limit.json"

// Two kits share a name, and the child pack holds five of the id that the next item will get.
pub const flawed_first_layout =
  first_layout.replace("Bedding", "Home kit").replace("[[2,1]]", "[[2,1],[4,5]]")

// Its needs are large and its packs overlap, so there are usually too many mixes to try them all.
pub fn tangled_plan(seed: Int, packs: Int) -> Plan {
  var rng = random.new(seed)
  goods = List.filled_by(6, id => Item { id, name: "Item {id}", price: 1, per_person: 6 })
  overlapping = List.filled_by(packs, id => Kit {
    id,
    name: "Pack {id}",
    packing: 1,
    contents: holding(goods.map(item => (item, Quantity(rng.below(4))))),
  })

  Plan { title: "Tangled plan", items: goods, kits: overlapping, sites: [north] }
}

// Counted in fils, its cost is more than an Int holds.
pub fn dearest_plan() -> Plan {
  dear_items = List.filled_by(20, id => Item {
    id,
    name: "Item {id}",
    price: 999.999,
    per_person: 50,
    per_child: 50,
    per_home: 50,
  })

  // Each kit is the only source of one item, and is stuffed with ten others.
  stuffed = List.filled_by(10, id => {
    var kit = Kit { id, name: "Kit {id}", packing: 999.999 }
    for item in 10..20 { kit.contents[item] = 99 }
    kit.contents[id] = 1
    kit
  })

  var site = Site { id: 1, name: "Site" }
  site.households[Makeup { adults: 0, children: 12 }] = 1_000_000
  Plan { title: "Dear", items: dear_items, kits: stuffed, sites: [site] }
}

// The stock and the bales are as wide as they may be.
pub fn widest_supply() -> Plan {
  with_supply(stocked_example(), "Mattress", stock: 10_000_000, bale: 1000)
}

// Every name is as long as it may be, and a kit has been changed and leaves a need uncovered. The
// families are over the limit on parcels.
pub fn longest_names(filler: Str, has_digit: Bool) -> Plan {
  name = "{filler.repeat(119).first_bytes(118)}-"
  endings = (if has_digit { "0 1 2 3 4 5 6" } else { "a b c d e f g" }).words().list()
  renamed = kits.map(kit => Kit { ..kit, name: "{name}{endings[kit.id]}" })
  Plan {
    title: name,
    items: items.map(item => Item { ..item, name: "{name}{endings[item.id]}" }),
    kits: renamed[..2],
    sites: small_plan().sites.map(site => Site { ..site, name: "{name}{endings[site.id]}" }),
    reserve: 5,
    parcel_limit: 2,
    earlier_kits: renamed,
  }
}
