import format
import random
import ./catalog { Article, Model, Utilities }

const example: Str = embed "../examples/catalog.json"

fn ids(stations: [Text], target: Speed, product: Str = "PET 0.5 l") -> Text {
  planned = cheapest_line(catalog.parse(example), stations, product, target)
  planned.machines.map(machine => machine.id).join(" ")
}

test "a model is used up to its last good product" {
  expect ids(["filler"], 12_300) == "FL-12"
  expect ids(["filler"], 12_301) == "FL-18"
}

test "later rejects call for a larger model, and its height for connectors" {
  expect ids(["filler", "capper"], 12_250) == "FL-12 CP-15"
  expect ids(["filler", "capper"], 12_264) == "FL-18 TP-30 TP-30 TP-30 TP-30 CP-15"
}

test "a dearer model that rejects less wins if it saves a larger one upstream" {
  expect ids(["filler", "capper"], each(12_251, 12_263)) == "FL-12 IC-150 CP-22"
}

test "capacity depends on the product" { expect ids(["filler"], 9_000, "Glass 0.7 l") == "FL-18" }

test "a refusal names its cause" {
  expect ids(["oven"], 1) fails NoLine.unknown_station("oven")
  expect ids(["filler"], 1, "Cans") fails NoLine.wrong_product("filler", "Cans")
  expect ids(["filler", "capper"], 20_000) fails NoLine.too_slow("filler", 20_061, 17_892)
  expect ids(["case packer", "filler"], 1) fails NoLine.no_connection("case packer", "filler")
}

// The rest compares the planner with trying everything, in catalogs with four heights and two
// transfers. A connection is numbered as transfer * 4 + height.
const connection_count = 8

fn transfer(number: Int) -> Text {
  if number == 0 { "single" } else { "multi" }
}

fn connection(number: Int) -> Connection {
  Connection { height_mm: number % 4, transfer: transfer(number / 4) }
}

fn draw_article(edit rng: random.Rng, id: Str) -> format.Flat<Article> {
  product = if rng.below(10) == 0 { "other" } else { "jar" }
  var capacity_per_hour = Map<Text, Speed>()
  capacity_per_hour[product] = 15 + rng.below(40)
  utilities = Utilities { power_kw: 1 }
  format.Flat(Article { id, name: id, price_eur: Eur(rng.below(20)), capacity_per_hour, utilities })
}

fn draw_catalog(edit rng: random.Rng) -> Catalog {
  models = List.filled_by(9, n => Model {
    article: draw_article(edit rng, "M{n}"),
    station: "S{n % 3}",
    reject_percent: flow.Percent.units(rng.below(4) * 833),
    inlet: connection(rng.below(connection_count)),
    outlet: connection(rng.below(connection_count)),
  })

  connectors = List.filled_by(rng.below(8), n => Connector {
    article: draw_article(edit rng, "C{n}"),
    kind: :conveyor,
    max_rise_mm: rng.below(3),
    max_drop_mm: rng.below(3),
    inlet_transfer: transfer(rng.below(2)),
    outlet_transfer: transfer(rng.below(2)),
  })

  Catalog { supplier: "S", models, connectors }
}

fn can_join(connector: Connector, from: Connection, to: Connection) -> Bool {
  connector.inlet_transfer == from.transfer
    and connector.outlet_transfer == to.transfer
    and -connector.max_drop_mm <= to.height_mm - from.height_mm <= connector.max_rise_mm
}

// Tries every setting of every connector, even those that lead away from the goal.
fn slow_bridge_price(given: Catalog, from: Connection, to: Connection, needed: Int) -> Eur? {
  var prices = Map.of_pairs([(from, Eur(0))])
  for _ in 0..connection_count {
    for start, price in copy prices {
      for connector in given.connectors {
        article = connector.article.value
        if (article.capacity_per_hour.get("jar") else 0) < needed { continue }
        for end in 0..connection_count {
          if not can_join(connector, start, connection(end)) { continue }
          edit best = prices.get_or_insert(connection(end), price + article.price_eur)
          best = min(best, price + article.price_eur)
        }
      }
    }
  }

  prices.get(to)
}

// The lowest price at which these stations deliver `needed` good products to `next`.
fn slow_price(given: Catalog, stations: [Text], needed: Int, next: Connection?) -> Eur? {
  station = stations.last() else return Eur(0)
  given.models
    .filter(model => model.station == station)
    .filter_map(model => {
      var intake = 0
      while intake * (10_000 - model.reject_percent.units) < needed * 10_000 { intake += 1 }
      if intake > try model.article.value.capacity_per_hour.get("jar") { return none }

      var price: Eur = model.article.value.price_eur
      if next is some(inlet) {
        price += try slow_bridge_price(given, model.outlet, inlet, needed)
      }

      some(price + try slow_price(given, stations[..stations.size - 1], intake, model.inlet))
    })
    .min()
}

fn has_article(machine: Machine, article: Article) -> Bool {
  machine.id == article.id
    and machine.price == article.price_eur
    and article.capacity_per_hour.get("jar") == machine.capacity
}

fn is_in_catalog(given: Catalog, machine: Machine) -> Bool {
  match machine.role {
    :station(station) => given.models.any(model => {
      has_article(machine, model.article.value)
        and model.station == station
        and model.reject_percent == machine.rejects
        and (model.inlet, model.outlet) == (machine.inlet, machine.outlet)
    })
    :connector(_) => given.connectors.any(connector => {
      has_article(machine, connector.article.value)
        and can_join(connector, machine.inlet, machine.outlet)
    })
  }
}

test "agrees with trying every model and every connector" {
  var rng = random.new(1), planned_count = 0
  for _ in 0..1_000 {
    given = draw_catalog(edit rng)
    stations: List<Text> = List.filled_by(1 + rng.below(4), _ => "S{rng.below(3)}")
    target = 5 + rng.below(20)
    expected = slow_price(given, stations, target, none)
    planned = cheapest_line(given, stations, "jar", target) catch _ {
      expect expected is none
      continue
    }

    planned_count += 1
    expect expected == planned.total()
    expect planned.machines.all(machine => is_in_catalog(given, machine))
    expect planned.machines.map(machine => machine.role).filter(role => role is :station(_))
      == stations.map(station => line.Role.station(station))
  }

  expect 300 < planned_count < 900  // Both outcomes have to be common for this to show much.
}
