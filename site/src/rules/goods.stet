// The items that households need, and the kits that they're packed in.
import fields { Fields }
import json { Json }
import ./makeup { Makeup }
import ./money { Price, Sum, as_sum }

pub const max_quantity = 99
pub const max_rate = 50
pub const max_stock = 10_000_000
pub const min_bale = 1
pub const max_bale = 1000

pub type Name = Text where 1 <= it.size <= 120, "Enter a short name."
pub type Quantity = Int where 0 <= it <= max_quantity

// A rate can be a fraction, such as 0.5 for one between two people.
pub type Amount = Decimal(2)
pub type Rate = Amount where 0 <= it <= max_rate

// Both of these count pieces. A bale is the fewest that a supplier will sell.
pub type Stock = Int where 0 <= it <= max_stock
pub type Bale = Int where min_bale <= it <= max_bale

// `price` is for one piece, even if it's sold by the bale.
pub data Item {
  key id: Int,
  name: Name,
  price: Price = 0,
  per_person: Rate = 0,
  per_child: Rate = 0,
  per_home: Rate = 0,
  stock: Stock = 0,
  bale: Bale = 1,
}

pub Item is Json

// The order's tables sort their lines by fields, and a line holds its item or its kit.
pub Item is Fields

// The items with no stock and in single pieces, which is all that a mix is chosen by.
pub fn without_supply(items: [Item]) -> List<Item> {
  claim result.size == items.size
  claim every at, item in items { identical(result[at], Item { ..item, stock: 0, bale: 1 }) }

  items.map(item => Item { ..item, stock: 0, bale: 1 })
}

// What a household is entitled to, in hundredths of an item. A child is also a person.
pub spec fn entitlement(item: Item, makeup: Makeup) -> Int {
  item.per_home.units
    + item.per_person.units * makeup.adults
    + (item.per_person.units + item.per_child.units) * makeup.children
}

// How many of this item a household needs.
pub fn Item.need(self, makeup: Makeup) -> Size {
  // A fraction is rounded up, and never down.
  claim entitlement(self, makeup) <= result * 100 < entitlement(self, makeup) + 100

  exact = @per_home + @per_person * makeup.people() + @per_child * makeup.children
  exact.units.ceil_div(100)
}

// The kind is for the planner and the packers. A household may get any mix of the two.
pub type Kind = standard | top_up

// A standard kit or a top-up pack. `contents` has the quantity for each item's id, and `packing`
// is the cost of boxing and handling one parcel.
pub data Kit {
  key id: Int,
  name: Name,
  kind: Kind = :standard,
  packing: Price = 0,
  contents: Map<Int, Quantity> = Map(),
}

pub Kit is Json
pub Kit is Fields { skip contents }

pub fn Kit.holds(self, item: Item) -> Quantity { @contents.get(item.id) else 0 }

// A zero isn't stored, so that two kits with the same contents are equal.
pub fn Kit.put(edit self, item_id: Int, quantity: Quantity) {
  if quantity == 0 { _ = @contents.swap_remove(item_id) } else { @contents[item_id] = quantity }
}

// The same kit, without whatever isn't one of these items.
pub fn Kit.with_only(self, items: [Item]) -> Kit {
  claim identical(result, Kit { ..self, contents: result.contents })
  claim every item in items { result.holds(item) == @holds(item) }
  claim every id, _ in result.contents { items.any(item => item.id == id) }

  var kit = self
  kit.contents.retain((id, _) => items.any(item => item.id == id))
  kit
}

// What one parcel of a kit costs, in fils: its packing, and each piece at its item's price.
pub spec fn parcel_cost(kit: Kit, items: [Item]) -> Int {
  kit.packing.units + items.sum(item => item.price.units * (kit.contents.get(item.id) else 0))
}

pub fn Kit.price(self, items: [Item]) -> Sum {
  claim result.units() == parcel_cost(self, items)

  as_sum(@packing + items.sum(item => item.price * @holds(item)))
}
