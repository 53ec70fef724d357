import random
import ./catalog { Count, RowLimit }
import ./samples { unbranched_unlimited_catalog }
import ./small_catalogs { Best, draw_catalog, draw_wish, is_in_catalog, slow_best }

fn plan(given: Catalog, stations: [Wish], product: Str, target: Speed) -> Line {
  var planner = Planner(given, product, target)
  planner.cheapest_line(stations)
}

fn ids(stations: [Text], target: Speed, product: Str = "PET 0.5 l") -> Text {
  wishes = stations.map(station => Wish { station })
  planned = plan(catalog.parse(unbranched_unlimited_catalog), wishes, product, target)
  planned.machines().map(machine => machine.id).join(" ")
}

test "a model is used up to its last good product" {
  expect ids(["filler"], 12_300) == "FL-12"
  expect ids(["filler"], 12_301) == "FL-18"
}

test "later rejects call for a larger model, and its height for connectors" {
  expect ids(["filler", "capper"], 12_250) == "FL-12 CP-15"
  expect ids(["filler", "capper"], 12_264) == "FL-18 TP-30 TP-30 TP-30 TP-30 CP-15"
}

test "a dearer model that rejects less wins if it saves a larger one upstream" {
  expect ids(["filler", "capper"], each(12_251, 12_263)) == "FL-12 IC-150 CP-22"
}

test "capacity depends on the product" { expect ids(["filler"], 9_000, "Glass 0.7 l") == "FL-18" }

test "a refusal names its cause" {
  expect ids(["oven"], 1) fails NoLine.unknown_station("oven")
  expect ids(["filler"], 1, "Cans") fails NoLine.wrong_product("filler", "Cans")
  expect ids(["filler", "capper"], 20_000) fails NoLine.too_slow("filler", 20_061, 17_892, 1)
  expect ids(["case packer", "filler"], 1) fails NoLine.unjoined(
    ["case packer", "filler"],
    none,
    false,
  )
}

test "stations and products have to be spelled exactly alike" {
  expect ids([each("Filler", "filler ", "fill")], 1) fails NoLine.unknown_station(_)
  expect ids(["filler"], 1, each("pet 0.5 l", "PET")) fails NoLine.wrong_product(_, _)
}

test "of two lines at one price, the one that takes in less is offered" {
  same_price = catalog.parse(unbranched_unlimited_catalog.replace("243000", "186000"))
  expect plan(same_price, [Wish { station: "filler" }], "PET 0.5 l", 10_000).machines()[0].id
    == "FL-18"
}

// The kinds of junction between each two stations follow from their counts, though equal counts may
// also have none. Returns whether any equal counts have them.
fn expect_junctions_in_place(items: [Item]) -> Bool {
  var earlier: Count? = none, between = List<line.Role>(), is_split_again = false
  for item in items {
    if item.machine.role is :junction(_, _) { between.push(item.machine.role) }
    if item.machine.role is not :station(_) { continue }

    var expected = List<line.Role>()
    if earlier is some(count) and (count != item.count or not between.is_empty()) {
      if count > 1 { expected.push(:junction(:merger, count)) }
      if item.count > 1 { expected.push(:junction(:splitter, item.count)) }
      if count == item.count { is_split_again = true }
    }

    expect between == expected
    between.clear()
    earlier = item.count
  }

  roles = items.map(item => item.machine.role)
  expect roles.first() is some(:station(_)) and roles.last() is some(:station(_))
  is_split_again
}

test "agrees with trying every model, count, junction and connector" {
  set_time_limit(120s)
  limit: RowLimit? = each(none, 1, 2)
  can_branch = each(false, true)
  var rng = random.new(each(1, 2)), planned_count = 0, branched_count = 0, split_again_count = 0
  for _ in 0..1_000 {
    given = draw_catalog(edit rng, limit, can_branch)
    stations = List.filled_by(1 + rng.below(4), _ => draw_wish(edit rng))
    target = 5 + rng.below(20)
    expected = slow_best(given, stations, target)
    var planner = Planner(given, "jar", target)
    expect planner.has_line(stations) == (expected is not none)
    planned = plan(given, stations, "jar", target) catch _ {
      expect expected is none
      continue
    }

    planned_count += 1
    if expect_junctions_in_place(planned.items) { split_again_count += 1 }
    junction_count = planned.items.count(item => item.machine.role is :junction(_, _))
    if junction_count >= 2 { branched_count += 1 }

    machine_count = planned.machines().count(machine => machine.role is :station(_))
    intake = planned.required_intakes()[0]
    expect expected == Best { price: planned.subtotal(), intake, machine_count, junction_count }
    expect planned.machines().all(machine => is_in_catalog(given, machine))
    expect planned.items.map(item => item.machine.role).filter(role => role is :station(_))
      == stations.map(wish => line.Role.station(wish.station))
  }

  expect 300 < planned_count < 900  // Both outcomes have to be common for this to show much.
  expect (branched_count > 20) == can_branch
  expect (split_again_count > 10) == can_branch
}
