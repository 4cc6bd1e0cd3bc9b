import ./goods { Item, Kit }
import ./plan { Plan }
import ./samples {
  bedding, blanket, child_pack, first_layout, flawed_first_layout, home_kit, north, small_plan,
}

test "a sound plan in the first layout is read as it was" {
  expect json.decode<Plan>(first_layout) == small_plan()
}

test "a shared name is numbered, an unlisted item is taken out, and nothing else changes" {
  expect json.decode<Plan>(flawed_first_layout)
    == Plan { ..small_plan(), kits: [home_kit, Kit { ..bedding, name: "Home kit 1" }, child_pack] }
}

test "items, sites and the earlier kits are mended too" {
  sound = json.decode<PlanV1>(first_layout)
  (other_blanket, other_north) = (Item { ..blanket, id: 9, price: 1 }, Site { ..north, id: 9 })
  flawed = PlanV1 {
    title: "Flawed",
    items: [sound.items[0], ItemV2 { ..sound.items[0], id: 9, price: 1 }],
    kits: [sound.kits[1]],
    sites: [north, other_north],
    earlier_kits: [sound.kits[1], KitV2 { ..sound.kits[0], name: "bedding" }],
  }

  expect flawed.mended().in_fils() == Plan {
    title: "Flawed",
    items: [blanket, Item { ..other_blanket, name: "Blanket 1" }],
    kits: [bedding],
    sites: [north, Site { ..other_north, name: "North 1" }],
    earlier_kits: [bedding, Kit { ..home_kit, name: "bedding 1", contents: bedding.contents }],
  }
}
