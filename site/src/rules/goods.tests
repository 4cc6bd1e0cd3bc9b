const family = Makeup { adults: 2, children: 3 }

test "needs per person, per child and per home add up" {
  item = Item { id: 1, name: "Blanket", per_person: 1, per_child: 10, per_home: 40 }
  expect item.need(family) == 5 + 30 + 40
}

test "a fraction is rounded up once, for the whole household" {
  expect Item { id: 1, name: "Mattress", per_person: 0.5 }.need(family) == 3
  expect Item { id: 1, name: "Gas", per_person: 0.5, per_home: 0.5 }.need(family) == 3
  expect Item { id: 1, name: "Lamp", per_child: 0.01 }.need(family) == 1
}

test "a kit costs its contents and its packing" {
  items = [Item { id: 1, name: "Blanket", price: 7.5 }, Item { id: 2, name: "Heater", price: 40 }]
  var kit = Kit { id: 3, name: "Bedding", packing: 1.25 }
  kit.contents[1] = 3
  expect kit.price(items) == as_sum(23.75)
}
