// Turns the catalog's models and junctions into the items that a line for one product can have.
import ./catalog { Catalog, JunctionKind }
import ./line { Item, Machine, is_station_for }
import ./listing { is_among_junctions, is_among_models }
import ./no_line { NoLine }
import ./order { Wish }

spec fn are_candidates(items: [Item], catalog: Catalog, wish: Wish, product: Str) -> Bool {
  every item in items {
    is_station_for(item, wish) and is_among_models(item, catalog.models, product)
  }
}

// Returns the models of a station that handle the product, each in every count that's allowed.
pub fn for_station(catalog: Catalog, wish: Wish, product: Str) -> List<Item> {
  claim if succeeds { are_candidates(result, catalog, wish, product) }

  station = wish.station
  if not catalog.models.any(model => model.station == station) {
    fail NoLine.unknown_station(station)
  }

  var items = List<Item>()
  for model in catalog.models {
    if model.station != station { continue }
    machine = Machine.of(
      model.article.value,
      product,
      :station(station),
      model.inlet,
      model.outlet,
      model.reject_percent,
    ) else continue

    for count in 1..=min(model.max_side_by_side, wish.max_side_by_side) {
      items.push(Item { machine, count })
    }
  }

  if items.is_empty() { fail NoLine.wrong_product(station, product) }
  items
}

pub spec fn are_junctions(items: [Item], catalog: Catalog, product: Str) -> Bool {
  every item in items { is_among_junctions(item, catalog.junctions, product) }
}

// Returns the junctions of a kind that handle the product, each with every number of branches that
// it allows.
pub fn junctions(catalog: Catalog, kind: JunctionKind, product: Str) -> List<Item> {
  claim are_junctions(result, catalog, product)

  var items = List<Item>()
  for junction in catalog.junctions {
    if junction.kind != kind { continue }
    for in_use in 2..=junction.max_branches {
      machine = Machine.of(
        junction.article.value,
        product,
        :junction(kind, in_use),
        junction.inlet,
        junction.outlet,
      ) else break

      items.push(Item { machine, count: 1 })
    }
  }

  items
}
