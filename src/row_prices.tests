import random
import ./catalog
import ./row_builder
import ./samples { catalog_json }
import ./small_catalogs { draw_catalog, slow_row_price }

test "whatever was asked before, a price agrees with trying every row, as far as it holds" {
  limit: RowLimit? = each(none, 0, 1, 2, 3)
  var rng = random.new(1)
  for _ in 0..100 {
    var given = draw_catalog(edit rng, limit)
    for _ in 0..2 { given.connectors.append(draw_catalog(edit rng).connectors) }

    var prices = RowPrices(given, "jar")
    for model in given.models {
      flow = 10 + rng.below(40)
      found = prices.get(model.outlet, model.inlet, flow)
      expect found.holds_up_to >= flow
      expect found.price == slow_row_price(given, model.outlet, model.inlet, flow)
      expect found.price == slow_row_price(given, model.outlet, model.inlet, found.holds_up_to)
    }
  }
}

test "over real distances, a price is that of the row that gets built" {
  limit: RowLimit? = each(none, 1, 3, 10)
  given = Catalog { ..catalog.parse(catalog_json), max_connectors_in_a_row: limit }
  var rng = random.new(1), prices = RowPrices(given, "PET 0.5 l")
  for _ in 0..300 {
    from = Connection { height_mm: rng.below(1_500) }
    to = Connection {
      height_mm: rng.below(1_500),
      transfer: if rng.below(2) == 0 { "single-lane" } else { "multi-lane" },
    }

    flow = 1_000 * (15 + rng.below(15))
    built = row_builder.cheapest(given.connectors, "PET 0.5 l", flow, from, to, limit)
    expect prices.get(from, to, flow).price == built.map(row => row.sum(machine => machine.price))
  }
}
