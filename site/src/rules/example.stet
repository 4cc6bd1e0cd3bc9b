// The plan that a first visit opens with. The places are real, and all the figures are made up.
import ./goods { Item, Kind, Kit, Name, Quantity }
import ./makeup { Makeup }
import ./money { Price }
import ./plan { Count, Plan, Site }

pub fn example_plan() -> Plan {
  Plan { title: "Example winter order", items, kits, sites, budget: 380_000 }
}

const items: List<Item> = [
  Item { id: 1, name: "Thermal blanket", price: 7.5, per_person: 1, per_home: 1 },
  Item { id: 2, name: "Mattress", price: 14, per_person: 0.5 },
  Item { id: 3, name: "Child's coat", price: 11, per_child: 1 },
  Item { id: 4, name: "Wool socks", price: 1.25, per_person: 2 },
  Item { id: 5, name: "Gas heater", price: 48, per_home: 1 },
  Item { id: 6, name: "Gas refill", price: 7, per_person: 0.25, per_home: 2 },
  Item { id: 7, name: "Plastic sheet", price: 6.5, per_home: 1 },
]

const kits: List<Kit> = [
  kit(1, "Small kit", :standard, 3, [4, 1, 0, 4, 1, 3, 1]),
  kit(2, "Family kit", :standard, 4, [6, 2, 2, 8, 1, 3, 1]),
  kit(3, "Large kit", :standard, 5.5, [9, 4, 4, 16, 1, 4, 1]),
  kit(4, "Bed pack", :top_up, 1.5, [2, 1, 0, 2, 0, 0, 0]),
  kit(5, "Child pack", :top_up, 0.75, [0, 0, 1, 2, 0, 0, 0]),
  kit(6, "Fuel pack", :top_up, 0.5, [0, 0, 0, 0, 0, 1, 0]),
]

// Each row is for one number of adults, starting at one, and counts up from no children.
const sites: List<Site> = [
  site(1, "Zaatari camp", [
    [46, 22, 31, 27, 14],
    [58, 64, 102, 126, 108, 71, 38, 16],
    [0, 12, 0, 29, 0, 21],
    [0, 0, 0, 0, 17, 0, 11, 0, 5],
  ]),
  site(2, "Azraq camp", [
    [33, 14, 19, 21, 9],
    [31, 40, 66, 79, 70, 44, 23, 8],
    [0, 6, 0, 15, 0, 12],
    [0, 0, 0, 0, 8, 0, 4, 0, 2],
  ]),
  site(3, "Mafraq", [[18, 9, 13, 8], [24, 27, 41, 45, 33, 19, 7], [0, 7, 0, 11]]),
  site(4, "East Amman", [[52, 17, 15, 6], [39, 35, 44, 31, 18, 6], [0, 9, 0, 5]]),
]

// `quantities` is in the order of `items`.
fn kit(id: Int, name: Name, kind: Kind, packing: Price, quantities: [Quantity]) -> Kit {
  var contents = Map<Int, Quantity>()
  for at, quantity in quantities {
    if quantity > 0 { contents[items[at].id] = quantity }
  }

  Kit { id, name, kind, packing, contents }
}

fn site(id: Int, name: Name, rows: [List<Count>]) -> Site {
  var households = Map<Makeup, Count>()
  for at, row in rows {
    for children, count in row {
      if count > 0 { households[Makeup { adults: at + 1, children }] = count }
    }
  }

  Site { id, name, households }
}
