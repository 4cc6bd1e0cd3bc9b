import test_tabs { BrowserTab, css, wait }
import ../rules/example { example_plan }
import ../rules/goods { Kit, Quantity }
import ../rules/makeup { Makeup }
import ../rules/order { order_for }
import ../rules/plan { ParcelLimit, Plan, Site }
import ../rules/samples {
  Few, bill_of, blanket, couple, limited_example, small_plan, small_plan_with, with_supply,
}
import ./browsing { open_with, ticker }

with test_tabs

fn look_for_savings(start: Plan) -> BrowserTab {
  tab = open_with(start, screen: :kits)
  tab.click("Look for savings")
  wait(1s)
  tab
}

test "the best savings come first, and one saves what it said" {
  tab = look_for_savings(small_plan())
  expect tab.texts(css(".savings li div > *")) == [
    "One Blanket more in Child pack", "Saves JD 360.000, surplus −30",
    "One Blanket more in Bedding", "Saves JD 330.000, surplus −30",
    "One Blanket less in Bedding", "Saves JD 270.000, surplus −30",
  ]
  tab.click("Try: One Blanket more in Child pack")
  expect ticker(tab) == ["JD 4,207.000", "Within budget", "All covered"]
  expect tab.texts(css(".changes li")) == ["Blanket in Child pack: was 0, now 1"]
}

test "with plenty of blankets in stock, the best saving is the one that leaves least to pay" {
  set_time_limit(120s)
  tab = look_for_savings(with_supply(example_plan(), "Thermal blanket", stock: 20_000))
  expect ticker(tab)[0] == "JD 300,270.000"
  expect tab.texts(css(".savings .success"))[0] == "Saves JD 1,806.750"
  expect tab.texts(css(".savings li b"))[0] == "One Child's coat more in Fuel pack"
  tab.click("Try: One Child's coat more in Fuel pack")
  expect ticker(tab)[0] == "JD 298,463.250"
}

test "with a limit on parcels, the savings are those within it" {
  set_time_limit(120s)
  tab = look_for_savings(limited_example(4))
  expect tab.texts(css(".savings li b"))[0] == "One Child's coat more in Bed pack"
  expect tab.texts(css(".savings .success"))[0] == "Saves JD 8,178.000"
  tab.click("Try: One Child's coat more in Bed pack")
  expect ticker(tab)[0] == "JD 397,300.500"
}

test "savings that were found for other kits are never offered" {
  tab = look_for_savings(small_plan())
  tab.click("One Blanket more in Bedding")
  expect tab.count(css(".savings li")) == 0 and tab.count(css(".savings progress")) == 1
  wait(15ms)
  tab.click("Undo")
  wait(1s)
  expect tab.texts(css(".savings .success"))
    == ["Saves JD 360.000", "Saves JD 330.000", "Saves JD 270.000"]
}

const none_saves = "No change of a single piece lowers what's to pay without leaving someone short."
const ruled_out = "The limit on parcels ruled out a saving. You can change it on the Order screen."

fn remarks(tab: BrowserTab) -> List<Text> { tab.texts(css(".savings p")) }

test "when there's nothing to save, the page says so" {
  tab = look_for_savings(
    each(Plan { ..small_plan(), sites: [] }, Plan { ..small_plan(), kits: [] })
  )
  expect remarks(tab) == [none_saves]
}

// There are 100 households of two, and perhaps one of three.
fn blanket_plan(blankets: Quantity, has_trio: Bool, parcel_limit: ParcelLimit) -> Plan {
  var kit = Kit { id: 1, name: "Bedding", packing: 1 }
  kit.put(blanket.id, blankets)
  var site = Site { id: 1, name: "Camp" }
  site.households[couple] = 100
  if has_trio { site.households[Makeup { adults: 3, children: 0 }] = 1 }
  Plan { title: "Blankets", items: [blanket], kits: [kit], sites: [site], parcel_limit }
}

test "when only the limit rules out a saving, the page says so" {
  tight = look_for_savings(blanket_plan(3, true, 1))
  expect ticker(tight)[0] == "JD 3,131.000" and tight.count(css(".savings li")) == 0
  expect remarks(tight) == [ruled_out, "There's nothing else to suggest."]

  raised = look_for_savings(blanket_plan(3, true, 2))
  expect raised.texts(css(".savings li b, .savings .success"))
    == ["One Blanket less in Bedding", "Saves JD 989.000"]
  expect remarks(raised).is_empty()

  exact = look_for_savings(blanket_plan(2, false, 1))
  expect ticker(exact)[0] == "JD 2,100.000" and remarks(exact) == [none_saves]
}

test "it says so beside other suggestions too, but only at a limit that rules one out" {
  set_time_limit(120s)
  tab = look_for_savings(limited_example(1))
  expect tab.texts(css(".savings li b, .savings .success"))[..2]
    == ["One Child's coat more in Child pack", "Saves JD 8,926.000"]
  expect remarks(tab) == [ruled_out]
  for limit in [2, 4, 0] {
    other = look_for_savings(limited_example(ParcelLimit.of(limit)))
    expect other.count(css(".savings li")) == 3 and remarks(other).is_empty()
    other.close()
  }
}

test "what's said of the limit is in sight without scrolling, and the kits below hold still" {
  set_time_limit(120s)
  tab = open_with(limited_example(1), screen: :kits)
  tab.resize(each(360, 768, 1024, 1280), 900)
  before = tab.bounding_box(css(".savings"))
  tab.click("Look for savings")
  wait(1s)
  (panel, remark) = (tab.bounding_box(css(".savings")), tab.bounding_box(css(".ruled-out")))
  expect panel.height == before.height
  expect panel.y <= remark.y and remark.y + remark.height <= panel.y + panel.height
}

// For each change of one piece that lowers what's to pay and leaves no household shorter, this has
// whether it gives any household more parcels than it had and than the limit allows.
fn passes_the_limit(start: Plan) -> List<Bool> {
  before = order_for(start).groups.map(group => group.allowance)
  var found = List<Bool>()
  for at, kit in start.kits {
    for (item, step) in start.items.flat_map(item => [(item, -1), (item, 1)]) {
      var changed = copy start
      changed.kits[at].put(item.id, Quantity.of(kit.holds(item) + step) else continue)
      if bill_of(changed).to_pay >= bill_of(start).to_pay { continue }
      var is_shorter = false, is_past = false
      for place, group in order_for(changed).groups {
        (was, now) = (before[place], group.allowance)
        (had, has) = (was.parcels.sum(line => line.count), now.parcels.sum(line => line.count))
        if start.items.any(need => now.missing(need) > was.missing(need)) { is_shorter = true }
        if start.parcel_limit is some(limit) and has > had and has > limit { is_past = true }
      }

      if not is_shorter { found.push(is_past) }
    }
  }

  found
}

test "whatever the kits and the limit, what the panel says is true of every change of one piece" (
  quantities: [Few; 6],
  limit: Few,
) {
  set_time_limit(5m)
  start = Plan { ..small_plan_with(quantities), parcel_limit: ParcelLimit.of(limit) }
  savings = passes_the_limit(start)
  tab = look_for_savings(start)
  expect remarks(tab).has(ruled_out) == savings.has(true)
  expect remarks(tab).has(none_saves) == savings.is_empty()
  expect tab.count(css(".savings li")) == min(3, savings.count(is_past => not is_past))
}
