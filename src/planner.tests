import random
import ./catalog { Count, Junction, Model, Price, RowLimit }
import ./jar_line {
  catalog_of, conveyor, filler, merger, model, order_of, outcome, packer, rinser, splitter,
}
import ./order { Order }
import ./quote { Quote }
import ./samples { catalog_json, example_order, unbranched_unlimited_catalog }
import ./small_catalogs { Best, draw_catalog, draw_wish, is_in_catalog, slow_best }
import ./summary

fn plan(given: Catalog, stations: [Wish], product: Str, target: Speed) -> Line {
  var planner = Planner(given, product, target)
  planner.cheapest_line(stations)
}

fn ids(stations: [Text], target: Speed, product: Str = "PET 0.5 l") -> Text {
  wishes = stations.map(station => Wish { station })
  planned = plan(catalog.parse(unbranched_unlimited_catalog), wishes, product, target)
  planned.machines().map(machine => machine.id).join(" ")
}

test "a model is used up to its last good product" {
  expect ids(["filler"], 12_300) == "FL-12"
  expect ids(["filler"], 12_301) == "FL-18"
}

test "later rejects call for a larger model, and its height for connectors" {
  expect ids(["filler", "capper"], 12_250) == "FL-12 CP-15"
  expect ids(["filler", "capper"], 12_264) == "FL-18 TP-30 TP-30 TP-30 TP-30 CP-15"
}

test "a dearer model that rejects less wins if it saves a larger one upstream" {
  expect ids(["filler", "capper"], each(12_251, 12_263)) == "FL-12 IC-150 CP-22"
}

test "capacity depends on the product" { expect ids(["filler"], 9_000, "Glass 0.7 l") == "FL-18" }

test "the lower of the catalog's and the order's limits holds" {
  given = catalog_of([filler])
  expect outcome(given, order_of(29_700, "filler", most: each(3, 8))) == "3 × F-10"
  expect outcome(given, order_of(29_701, "filler")).ends_with("gives 29700, with 3 side by side")
  expect outcome(given, order_of(29_700, "filler", most: 2))
    .ends_with("gives 19800, with 2 side by side")
  expect outcome(given, order_of(29_700, "filler", most: 1)).ends_with("gives 9900")
}

test "a station gets a machine more than its speed needs to match its neighbor" {
  given = catalog_of([filler, Model { ..packer, max_side_by_side: 2 }])
  expect outcome(given, order_of(19_000, "filler packer")) == "2 × F-10, 2 × P-30"
}

test "equal counts are merged and split again if nothing else joins them" {
  var given = catalog.parse(catalog_json.replace(`"LB-13"`, `"LB-13", "max_side_by_side": 2`))
  given.connectors.clear()
  given.models.retain(other => other.article.value.id is not "FL-18" | "LB-21")
  given.junctions[0].outlet.height_mm = 950
  wanted = Order { ..example_order(["filler", "labeler"]), target_per_hour: 19_000 }
  expect summary.text(Quote(given, wanted)) == """
    Offer A-2027-014 for Schwarzwälder Quellen GmbH & Co. KG

    Item  Function  Model      Supports/h           Price
       1  filler    2 × FL-12      24,428  372,000.00 EUR
       2  merger    MG-2           35,748    9,800.00 EUR
       3  splitter  SP-2           35,748   12,600.00 EUR
       4  labeler   2 × LB-13      25,818  124,000.00 EUR
          Total                            518,400.00 EUR

    Promised: 19,000 per hour of PET 0.5 l.
    Output is limited to 24,428 per hour by the filler 2 × FL-12 (item 1).

    """
}

test "a refusal names its cause" {
  expect ids(["oven"], 1) fails NoLine.unknown_station("oven")
  expect ids(["filler"], 1, "Cans") fails NoLine.wrong_product("filler", "Cans")
  expect ids(["filler", "capper"], 20_000) fails NoLine.too_slow("filler", 20_061, 17_892, 1)
  expect ids(["case packer", "filler"], 1) fails NoLine.unjoined(
    ["case packer", "filler"],
    none,
    false,
  )
}

test "stations and products have to be spelled exactly alike" {
  expect ids([each("Filler", "filler ", "fill")], 1) fails NoLine.unknown_station(_)
  expect ids(["filler"], 1, each("pet 0.5 l", "PET")) fails NoLine.wrong_product(_, _)
}

test "of two lines at one price, the one that takes in less is offered" {
  same_price = catalog.parse(unbranched_unlimited_catalog.replace("243000", "186000"))
  expect plan(same_price, [Wish { station: "filler" }], "PET 0.5 l", 10_000).machines()[0].id
    == "FL-18"
}

test "at one price, less intake comes before fewer machines" {
  wanted = order_of(19_000, "filler")
  large = model("filler", "F-20", 200_000, 20_000, rejects: 1)
  expect outcome(catalog_of([filler, large]), wanted) == "F-20"
  expect outcome(catalog_of([Model { ..large, reject_percent: 1.01 }, filler]), wanted)
    == "2 × F-10"
}

test "at one price and intake, the fewest machines are offered" {
  large = model("filler", "F-20", 214_000, 20_000, rejects: 1)
  given = catalog_of([rinser, filler, large, packer], [splitter, merger])
  wanted = order_of(19_000, "rinser filler packer")
  expect summary.text(Quote(given, wanted)) == """
    Offer A-1 for Quellen GmbH

    Item  Function  Model  Supports/h           Price
       1  rinser    R-30       29,700   20,000.00 EUR
       2  filler    F-20       19,800  214,000.00 EUR
       3  packer    P-30       30,000   50,000.00 EUR
          Total                        284,000.00 EUR

    Promised: 19,000 per hour of jar.
    Output is limited to 19,800 per hour by the filler F-20 (item 2).

    """
}

test "equal counts are merged and split again if that's cheaper, and not if it costs the same" {
  (price, between) = each((7_001, "MG-2, SP-2"), (7_000, "2 × C"), (6_999, "2 × C"))
  capper = model("capper", "K-12", 30_000, 12_000, most: 2, height_mm: 950)
  lower = Junction { ..splitter, outlet: capper.inlet }
  var given = catalog_of([filler, capper], [lower, merger])
  given.connectors = [conveyor("C", Price(price), 11_000)]
  expect outcome(given, order_of(19_000, "filler capper")) == "2 × F-10, {between}, 2 × K-12"
}

// The kinds of junction between each two stations follow from their counts, though equal counts may
// also have none. Returns whether any equal counts have them.
fn expect_junctions_in_place(items: [Item]) -> Bool {
  var earlier: Count? = none, between = List<line.Role>(), is_split_again = false
  for item in items {
    if item.machine.role is :junction(_, _) { between.push(item.machine.role) }
    if item.machine.role is not :station(_) { continue }

    var expected = List<line.Role>()
    if earlier is some(count) and (count != item.count or not between.is_empty()) {
      if count > 1 { expected.push(:junction(:merger, count)) }
      if item.count > 1 { expected.push(:junction(:splitter, item.count)) }
      if count == item.count { is_split_again = true }
    }

    expect between == expected
    between.clear()
    earlier = item.count
  }

  roles = items.map(item => item.machine.role)
  expect roles.first() is some(:station(_)) and roles.last() is some(:station(_))
  is_split_again
}

test "agrees with trying every model, count, junction and connector" {
  set_time_limit(120s)
  limit: RowLimit? = each(none, 1, 2)
  can_branch = each(false, true)
  var rng = random.new(each(1, 2)), planned_count = 0, branched_count = 0, split_again_count = 0
  for _ in 0..1_000 {
    given = draw_catalog(edit rng, limit, can_branch)
    stations = List.filled_by(1 + rng.below(4), _ => draw_wish(edit rng))
    target = 5 + rng.below(20)
    expected = slow_best(given, stations, target)
    var planner = Planner(given, "jar", target)
    expect planner.has_line(stations) == (expected is not none)
    planned = plan(given, stations, "jar", target) catch _ {
      expect expected is none
      continue
    }

    planned_count += 1
    if expect_junctions_in_place(planned.items) { split_again_count += 1 }
    junction_count = planned.items.count(item => item.machine.role is :junction(_, _))
    if junction_count >= 2 { branched_count += 1 }

    machine_count = planned.machines().count(machine => machine.role is :station(_))
    intake = planned.required_intakes()[0]
    expect expected == Best { price: planned.subtotal(), intake, machine_count, junction_count }
    expect planned.machines().all(machine => is_in_catalog(given, machine))
    expect planned.items.map(item => item.machine.role).filter(role => role is :station(_))
      == stations.map(wish => line.Role.station(wish.station))
  }

  expect 300 < planned_count < 900  // Both outcomes have to be common for this to show much.
  expect (branched_count > 20) == can_branch
  expect (split_again_count > 10) == can_branch
}
