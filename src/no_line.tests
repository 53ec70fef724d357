import random
import ./catalog { Catalog, Model }
import ./jar_line { catalog_of, filler, model, order_of, outcome, packer, rinser }
import ./order { Order }
import ./quote { Quote }
import ./samples { catalog_json, example_order }
import ./small_catalogs { chosen_stations, draw_catalog, draw_order, draw_wish, slow_best }
import ./summary

test "a refusal names the fewest machines that give the most" {
  wanted = order_of(30_000, "filler")
  twin = model("filler", "F-15", 1, 15_000, rejects: 1, most: 2)
  single = model("filler", "F-30", 1, 29_700)
  expect outcome(catalog_of([filler, twin]), wanted).ends_with("gives 29700, with 2 side by side")
  expect outcome(catalog_of([filler, single, twin]), wanted).ends_with("gives 29700")

  // A sixth, seventh or eighth of these adds less than one good product.
  wasteful = model("filler", "F-0", 1, 1, rejects: 80, most: 8)
  expect outcome(catalog_of([wasteful]), wanted).ends_with("gives 1, with 5 side by side")
}

test "a refusal only mentions junctions if a station may have several machines for the product" {
  stations = each("rinser filler", "filler packer")
  tall = model("filler", "F-T", 1, 10_000, most: 2, height_mm: 1_100)
  given = catalog_of([rinser, tall, packer])
  expect outcome(given, order_of(1, stations))
    .starts_with("no conveyors, adapters or junctions join")
  expect outcome(given, order_of(1, stations, most: 1)).starts_with("no conveyors or adapters join")

  var for_cans = filler
  for_cans.article.value.capacity_per_hour.clear()
  for_one = catalog_of([rinser, Model { ..tall, max_side_by_side: 1 }, for_cans, packer])
  expect outcome(for_one, order_of(1, stations)).starts_with("no conveyors or adapters join")
}

fn example_with_direct_joints() -> Catalog {
  Catalog { ..catalog.parse(catalog_json), max_connectors_in_a_row: 0 }
}

test "three stations are named if no model of the second fits both its neighbors" {
  wanted = example_order(["capper", "labeler", "date coder?"])
  expect summary.text(Quote(example_with_direct_joints(), wanted)) == """
    Offer A-2027-014 for Schwarzwälder Quellen GmbH & Co. KG

    Item  Function  Model  Supports/h           Price
       1  capper    CP-15      14,865   54,000.00 EUR
       2  labeler   LB-21      20,895   98,000.00 EUR
          Total                        152,000.00 EUR

    Promised: 12,000 per hour of PET 0.5 l.
    Output is limited to 14,865 per hour by the capper CP-15 (item 1).

    The optional date coder can't be added to the base line: the capper, the labeler and the date coder can't all be joined in one line for this product and speed, with at most 0 in a row.

    """
}

test "a refusal leaves out the stations before and after those that can't be joined" {
  wanted = example_order(["filler", "capper", "labeler", "date coder", "inspection"])
  expect outcome(example_with_direct_joints(), wanted)
    == "the capper, the labeler and the date coder can't all be joined in one line for this product and speed, with at most 0 in a row"
}

test "a station is named too if its rejects outgrow an earlier conveyor" {
  var given = catalog.parse(catalog_json)
  given.connectors.retain(connector => connector.article.value.id == "IC-150")
  given.connectors[0].article.value.capacity_per_hour["PET 0.5 l"] = 12_100
  expect summary.text(Quote(given, example_order(["capper", "date coder", "inspection?"]))) == """
    Offer A-2027-014 for Schwarzwälder Quellen GmbH & Co. KG

    Item  Function    Model   Supports/h          Price
       1  capper      CP-15       14,940  54,000.00 EUR
       2  conveyor    IC-150      12,100   6,400.00 EUR
       3  date coder  DC-30       30,000  14,900.00 EUR
          Total                           75,300.00 EUR

    Promised: 12,000 per hour of PET 0.5 l.
    Output is limited to 12,100 per hour by the conveyor IC-150 (item 2).

    The optional inspection can't be added to the base line: the capper, the date coder and the inspection can't all be joined in one line for this product and speed, with at most 3 in a row.

    """
}

// Returns each reason that's given for an order, with the stations of the line that it's about.
fn reasons(given: Catalog, wanted: Order) -> List<(NoLine, List<Wish>)> {
  offered = Quote(given, wanted) catch NoLine(reason) {
    return [(reason, chosen_stations(wanted, []))]
  }

  var found =
    offered.impossible.map(extra => (extra.reason, chosen_stations(wanted, [extra.position])))
  if offered.together is :impossible(reason) {
    priced = offered.extras.flat_map(extra => extra.positions)
    found.push((reason, wanted.stations_with(priced)))
  }

  found
}

test "stations that are said not to join have no line by themselves, and fewer of them do" {
  set_time_limit(120s)
  limit: RowLimit? = each(none, 1)
  can_branch = each(false, true)
  var rng = random.new(1), named_counts = Set<Int>()
  for _ in 0..400 {
    given = draw_catalog(edit rng, limit, can_branch)
    var wanted = draw_order(edit rng)
    wanted.stations.push(draw_wish(edit rng))
    target = wanted.target_per_hour
    for (reason, stations) in reasons(given, wanted) {
      message = reason.message().replace(",", "")
      if not message.contains(" join") { continue }
      named = message.words().filter(word => word.starts_with("S")).map(word => Text(word))
      named_counts.add(named.size)

      // The first that's named is the last from which there's no line to the end.
      var first = stations.size - 1
      while slow_best(given, stations[first..], target) is not none { first -= 1 }

      unjoined = stations[first..first + named.size]
      expect named == unjoined.map(wish => wish.station)
      expect slow_best(given, unjoined, target) is none
      expect slow_best(given, unjoined[..unjoined.size - 1], target) is not none
    }
  }

  expect [2, 3, 4].all(count => named_counts.has(count))
}
