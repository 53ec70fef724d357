import random
import ./catalog { Junction }
import ./jar_line { catalog_of, checkweigher, filler, merger, order_of, packer }
import ./samples {
  glass_order_json, order_json, quote_for, unbranched_catalog, unbranched_unlimited_catalog,
  with_row_limit,
}
import ./small_catalogs { chosen_stations, draw_catalog, draw_order, slow_best }

fn ids(machines: [Machine]) -> Text { machines.map(machine => machine.id).sorted().join(" ") }

test "the base line leaves the extras out" {
  base = quote_for(unbranched_unlimited_catalog).base
  expect base.subtotal() == 48_000 + 186_000 + 54_000 + 62_000 + 139_000 + 17_200 + 7 * 850
}

test "an extra that changes nothing else costs its list price" {
  coder = quote_for(unbranched_unlimited_catalog).extras[1]
  expect coder.price == 14_900 and ids(coder.added) == "DC-30" and coder.removed.is_empty()
}

test "an extra pays for the larger model and the adapters that it requires" {
  weigher = quote_for(unbranched_unlimited_catalog).extras[0]
  expect ids(weigher.added) == "CW-20 FL-18 IC-150 TP-30 TP-30 TP-30 TP-30"
  expect ids(weigher.removed) == "FL-12"
  expect weigher.price == 21_500 + 243_000 - 186_000 + 6_400 + 4 * 850
}

test "a swap of two models with one price is listed" {
  // At one price the small filler is preferred, since it needs no conveyors.
  weigher = quote_for(unbranched_unlimited_catalog.replace("243000", "186000")).extras[0]
  expect ids(weigher.added) == "CW-20 FL-18 IC-150 TP-30 TP-30 TP-30 TP-30"
  expect ids(weigher.removed) == "FL-12"
}

test "an extra that takes a junction's spare branch doesn't replace the junction" {
  wide = Junction { ..merger, max_branches: 3 }
  given = catalog_of([filler, checkweigher, packer], [wide])
  extra = Quote(given, order_of(19_800, "filler checkweigher? packer")).extras[0]
  expect extra.added.map(machine => machine.id) == ["F-10", "W-30"] and extra.removed.is_empty()
}

test "extras taken together are priced as one line, and not by adding up" {
  offered = quote_for(unbranched_unlimited_catalog)
  :priced(all) = offered.together else panic("the extras fit together")

  // Alone, the inspection needs a better capper. The checkweigher's larger filler saves that.
  expect ids(offered.extras[2].removed) == "CP-15" and ids(all.removed) == "FL-12"
  expect all.price == offered.extras[0].price + 14_900 + 33_400 - 850
}

test "an extra that saves more than it costs has a negative price" {
  cheap_camera = unbranched_unlimited_catalog.replace("33400", "100")
  inspection = quote_for(cheap_camera, order_json.replace("12000", "5000")).extras[2]
  expect ids(inspection.removed) == "TP-30" and inspection.price == -750
}

test "extras can be possible alone and impossible together" {
  offered = quote_for(unbranched_unlimited_catalog, order_json.replace("12000", "17400"))
  expect offered.extras.size == 3
  expect offered.together is :impossible(:too_slow("filler", _, 17_892, 1))
}

test "an extra that's impossible alone is left out, and the others are priced" {
  offered = quote_for(unbranched_unlimited_catalog, glass_order_json())
  reason = NoLine.wrong_product("date coder", "Glass 0.7 l")
  expect offered.impossible == [ImpossibleExtra { position: 5, reason }]
  expect offered.priced_extras().map(extra => ids(extra.added)) == ["CW-20", "VI-25", "CW-20 VI-25"]
}

test "an extra that isn't in the catalog refuses the order, before or after an impossible one" {
  misspelled = glass_order_json().replace(each("checkweigher", "inspection"), "oven")
  expect quote_for(unbranched_unlimited_catalog, misspelled) fails UnknownExtra { station: "oven" }
}

test "a limit on connectors in a row can call for another model, and rule out an extra" {
  offered =
    quote_for(with_row_limit(unbranched_catalog, "0"), order_json.replace("case packer", "capper"))
  expect ids(offered.base.machines()) == "CP-15 CP-15 FL-12 LB-21 RS-14"
  expect offered.impossible.map(extra => extra.reason) == [
    // It takes the rejects of all the later stations to call for the taller filler.
    NoLine.unjoined(["filler", "capper", "checkweigher", "labeler", "capper"], 0, false),
    :unjoined(["date coder", "capper"], 0, false),
    :unjoined(["inspection", "capper"], 0, false),
  ]
}

// Returns the total of a new order that has these extras as ordinary stations, and no others.
fn firm_total(wanted: Order, chosen: [Str]) -> Eur {
  stations = wanted.stations
    .filter(wish => not wish.optional or chosen.has(wish.station))
    .map(wish => order.Wish { station: wish.station })
  Quote(catalog.parse(unbranched_unlimited_catalog), Order { ..wanted, stations }).base.subtotal()
}

test "a customer who orders an extra pays the base total plus its price" {
  extras = ["checkweigher", "date coder", "inspection"]
  for target in 11_800..17_400 by 50 {
    offered = quote_for(unbranched_unlimited_catalog, order_json.replace("12000", "{target}"))
    for at, station in extras {
      expect firm_total(offered.order, [station])
        == offered.base.subtotal() + offered.extras[at].price
    }

    if offered.together is :priced(all) {
      expect firm_total(offered.order, extras) == offered.base.subtotal() + all.price
    }
  }
}

fn slow_total(given: Catalog, wanted: Order, chosen: [Int]) -> Eur? {
  slow_best(given, chosen_stations(wanted, chosen), wanted.target_per_hour)?.price
}

test "prices and refusals agree with trying every line" {
  set_time_limit(120s)
  limit: catalog.RowLimit? = each(none, 0, 2)
  can_branch = each(false, true)
  var rng = random.new(1), outcomes = Set<Text>()
  for _ in 0..400 {
    given = draw_catalog(edit rng, limit, can_branch)
    wanted = draw_order(edit rng)
    optional =
      List.filled_by(wanted.stations.size, at => Int(at)).filter(at => wanted.stations[at].optional)
    base = slow_total(given, wanted, []) else {
      expect Quote(given, wanted) fails NoLine(_)
      outcomes.add("no base line")
      continue
    }

    possible = optional.filter(at => slow_total(given, wanted, [at]) is not none)
    impossible = optional.filter(at => not possible.has(at))
    if not impossible.is_empty() { outcomes.add("impossible alone") }

    offered = Quote(given, wanted)
    expect offered.base.subtotal() == base
    expect offered.impossible.map(extra => Int(extra.position)) == impossible
    expect offered.extras.map(extra => some(base + extra.price))
      == possible.map(at => slow_total(given, wanted, [at]))
    match offered.together {
      :fewer_than_two => expect possible.size < 2
      :priced(all) => {
        expect possible.size >= 2 and slow_total(given, wanted, possible) == base + all.price
        outcomes.add(if impossible.is_empty() { "all together" } else { "the rest together" })
      }
      :impossible(_) => {
        expect slow_total(given, wanted, possible) is none
        outcomes.add("impossible together")
      }
    }
  }

  expect outcomes.size == 5
}
