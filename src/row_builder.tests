import random
import ./catalog
import ./samples { catalog_json }
import ./small_catalogs { draw_catalog, slow_row_price }

fn at(height_mm: Millimeters) -> Connection { Connection { height_mm } }
fn lanes(height_mm: Millimeters) -> Connection { Connection { height_mm, transfer: "multi-lane" } }

fn row(
  from: Connection,
  to: Connection,
  flow: Flow = 1,
  product: Str = "PET 0.5 l",
  limit: RowLimit? = none,
) -> Text? {
  connectors = (catalog.parse(catalog_json) catch _ { panic("the example is valid") }).connectors
  machines = try cheapest(connectors, product, flow, from, to, limit)
  machines.map(machine => machine.id).sorted().join(" ")
}

test "matching neighbors need nothing" { expect row(at(900), at(900)) == "" }

test "a plate only leads down, and only so far" {
  expect row(at(930), at(900)) == "TP-30"
  expect row(at(931), at(900)) == "TP-30 TP-30"
  expect row(at(900), at(901)) == "IC-150"
}

test "short conveyors stand in a row until a long one is cheaper" {
  expect row(at(900), at(1200)) == "IC-150 IC-150"
  expect row(at(900), at(1201)) == "IC-400"
}

test "a connector has to carry the flow and the product" {
  expect row(at(900), at(1000), 16_000) == "IC-150"
  expect row(at(900), at(1000), 16_001) == "IC-400"
  expect row(at(900), at(1000), 28_001) is none
  expect row(at(900), at(1000), product: "Cans") is none
}

test "an adapter changes the transfer, in one direction" {
  expect row(at(900), lanes(900)) == "LD-3"
  expect row(at(900), lanes(1000)) == "IC-150 LD-3"
  expect row(lanes(900), at(900)) is none
}

test "of two rows at one price, the shorter is used" {
  connectors = catalog.parse(catalog_json.replace("14800", "12800")).connectors
  machines =
    cheapest(connectors, "PET 0.5 l", 1, at(900), at(1200), none) else panic("a row exists")
  expect machines.map(machine => machine.id) == ["IC-400"]
}

test "a limit calls for dearer connectors once the cheapest are too many" {
  expect row(at(1100), at(950), limit: each(5, 100)) == "TP-30 TP-30 TP-30 TP-30 TP-30"
  expect row(at(1100), at(950), limit: each(1, 4)) == "IC-150"
  expect row(at(1100), at(900), limit: 3) == "IC-150 TP-30 TP-30"
  expect row(at(1100), at(900), limit: 2) == "IC-150 IC-150"
  expect row(at(1100), at(900), limit: 1) == "IC-400"
}

test "the cheapest way to a height is passed over if it leaves no room for the adapter" {
  expect row(at(950), lanes(900), limit: 3) == "LD-3 TP-30 TP-30"
  expect row(at(950), lanes(900), limit: 2) == "IC-150 LD-3"
  expect row(at(950), lanes(900), limit: 1) is none
}

test "with a limit of 0, neighbors have to match" {
  expect row(at(900), at(900), limit: 0) == ""
  expect row(at(901), at(900), limit: 0) is none
}

test "under any limit, the price and the length agree with trying every row" {
  var rng = random.new(1), dearer_count = 0
  for _ in 0..1_000 {
    // With more connectors, there's more often a choice between a short row and a cheap one.
    var given = draw_catalog(edit rng)
    for _ in 0..2 { given.connectors.append(draw_catalog(edit rng).connectors) }
    (from, to) = (given.models[0].outlet, given.models[0].inlet)

    var prices = List<Eur?>()  // The lowest for each limit so far.
    for limit in 0..=5 {
      given.max_connectors_in_a_row = limit
      prices.push(slow_row_price(given, from, to, 20))
      found = cheapest(given.connectors, "jar", 20, from, to, limit)
      expect found.map(machines => machines.sum(machine => machine.price)) == prices[limit]
      if found is some(machines) { expect prices.find(prices[limit]) == machines.size }
    }

    if prices.any(price => price is not none and price != prices[5]) { dearer_count += 1 }
  }

  expect dearer_count > 50  // The limit often has to cost something for this to show much.
}
