// Random catalogs that are small enough to try every line in, and the slow search that does so.
// They have three stations, four heights and two transfers, and the product is "jar".
import format
import random
import time
import ./catalog {
  Article, Catalog, Connection, Connector, Eur, Junction, JunctionKind, Model, Quantity, RowLimit,
  Utilities,
}
import ./flow { Percent, Speed }
import ./line { Machine }
import ./order { Order, Wish }

// A connection is numbered as transfer * 4 + height.
const connection_count = 8

fn transfer(number: Int) -> Text {
  if number == 0 { "single" } else { "multi" }
}

fn connection(number: Int) -> Connection {
  Connection { height_mm: number % 4, transfer: transfer(number / 4) }
}

fn draw_article(edit rng: random.Rng, id: Str, price_count: Int) -> format.Flat<Article> {
  var capacity_per_hour = Map<Text, Speed>()
  capacity_per_hour["other"] = 15 + rng.below(40)
  if rng.below(10) > 0 { capacity_per_hour["jar"] = 15 + rng.below(40) }

  utilities = Utilities {
    power_kw: Quantity.units(rng.below(9_000)),
    air_nl_per_min: Quantity.units(rng.below(9_000)),
    water_l_per_hour: Quantity.units(rng.below(9_000)),
  }

  price_eur = Eur.units(rng.below(price_count))
  format.Flat(Article { id, name: "Name of {id}", price_eur, capacity_per_hour, utilities })
}

pub fn draw_catalog(
  edit rng: random.Rng,
  limit: RowLimit? = none,
  can_branch: Bool = false,
) -> Catalog {
  // With only two prices, different lines often cost the same.
  price_count = if rng.below(2) == 0 { 2 } else { 20 }
  models = List.filled_by(9, n => Model {
    article: draw_article(edit rng, "M{n}", price_count),
    station: "S{n % 3}",
    reject_percent: Percent.units(rng.below(4) * 833),
    inlet: connection(rng.below(connection_count)),
    outlet: connection(rng.below(connection_count)),
  })

  connectors = List.filled_by(rng.below(8), n => Connector {
    article: draw_article(edit rng, "C{n}", price_count),
    kind: if rng.below(2) == 0 { :conveyor } else { :adapter },
    max_rise_mm: rng.below(3),
    max_drop_mm: rng.below(3),
    inlet_transfer: transfer(rng.below(2)),
    outlet_transfer: transfer(rng.below(2)),
  })

  var given = Catalog { supplier: "S", max_connectors_in_a_row: limit, models, connectors }
  if can_branch { add_branches(edit rng, edit given) }
  given
}

// Adds junctions, and lets machines stand side by side. They get slower, by more at each station,
// so that neighbors often differ in count.
fn add_branches(edit rng: random.Rng, edit given: Catalog) {
  for edit model in given.models {
    slowness = if model.station == "S0" { 1 } else if model.station == "S1" { 2 } else { 3 }
    model.max_side_by_side = slowness + rng.below(2)
    slow_down(edit model.article.value, slowness)
  }

  for edit connector in given.connectors {
    slow_down(edit connector.article.value, 1 + rng.below(2))
  }

  // Junctions that cost nothing make for ties between lines with different counts.
  price_count = 1 + rng.below(2) * 9
  given.junctions = List.filled_by(rng.below(16), n => Junction {
    article: draw_article(edit rng, "J{n}", price_count),
    kind: if rng.below(2) == 0 { :splitter } else { :merger },
    max_branches: 2 + rng.below(3),
    inlet: connection(rng.below(connection_count)),
    outlet: connection(rng.below(connection_count)),
  })
}

fn slow_down(edit article: Article, factor: Int) {
  if edit article.capacity_per_hour.get("jar") is some(capacity) { capacity /= factor }
}

pub fn draw_wish(edit rng: random.Rng) -> Wish {
  Wish { station: "S{rng.below(3)}", max_side_by_side: 1 + rng.below(5) }
}

pub fn draw_order(edit rng: random.Rng) -> Order {
  count = 1 + rng.below(4)
  ordinary = rng.below(count)
  Order {
    offer_number: "A-1",
    date: time.Date { year: 2027, month: 1, day: 7 },
    customer: "Ann",
    product: "jar",
    target_per_hour: 5 + rng.below(20),
    stations: List.filled_by(count, at => Wish {
      ..draw_wish(edit rng),
      optional: at != ordinary and rng.below(4) > 0,
    }),
  }
}

// Returns the ordinary stations and those at the chosen positions.
pub fn chosen_stations(wanted: Order, chosen: [Int]) -> List<Wish> {
  var stations = List<Wish>()
  for at, wish in wanted.stations {
    if chosen.has(at) or not wish.optional { stations.push(wish) }
  }

  stations
}

fn can_join(connector: Connector, from: Connection, to: Connection) -> Bool {
  connector.inlet_transfer == from.transfer
    and connector.outlet_transfer == to.transfer
    and -connector.max_drop_mm <= to.height_mm - from.height_mm <= connector.max_rise_mm
}

// Tries every setting of every connector, even those that lead away from the goal. Each round
// adds one connector to the rows so far.
pub fn slow_row_price(given: Catalog, from: Connection, to: Connection, needed: Int) -> Eur? {
  var prices = Map.of_pairs([(from, Eur(0))])
  for _ in 0..(given.max_connectors_in_a_row else connection_count) {
    before = copy prices
    for start, price in before {
      for connector in given.connectors {
        article = connector.article.value
        if (article.capacity_per_hour.get("jar") else 0) < needed { continue }
        for end in 0..connection_count {
          if not can_join(connector, start, connection(end)) { continue }
          edit best = prices.get_or_insert(connection(end), price + article.price_eur)
          best = min(best, price + article.price_eur)
        }
      }
    }

    if prices == before { break }
  }

  prices.get(to)
}

pub data Best { price: Eur, intake: Int, machine_count: Int, junction_count: Int }

// Where the rest of a line begins.
pub data Entrance { inlet: Connection, branches: Int }

// Every branch gets the same connectors.
fn slow_price_on_branches(given: Catalog, from: Connection, to: Entrance, needed: Int) -> Eur? {
  var share = 0
  while share * to.branches < needed { share += 1 }
  (try slow_row_price(given, from, to.inlet, share)) * to.branches
}

fn usable(given: Catalog, kind: JunctionKind, branches: Int, needed: Int) -> List<Junction> {
  given.junctions.filter(junction => {
    junction.kind == kind
      and junction.max_branches >= branches
      and (junction.article.value.capacity_per_hour.get("jar") else 0) >= needed
  })
}

// The lowest price of just these kinds of junction, in this order, with the connectors around them.
fn slow_route_price(
  given: Catalog,
  kinds: [JunctionKind],
  from: Connection,
  count: Int,
  to: Entrance,
  needed: Int,
) -> Eur? {
  kind = kinds.first() else return slow_price_on_branches(given, from, to, needed)
  branches_after = if kind == :merger { 1 } else { to.branches }
  usable(given, kind, max(count, branches_after), needed)
    .filter_map(junction => {
      before = try slow_price_on_branches(
        given,
        from,
        Entrance { inlet: junction.inlet, branches: count },
        needed,
      )
      after = try slow_route_price(given, kinds[1..], junction.outlet, branches_after, to, needed)
      some(before + junction.article.value.price_eur + after)
    })
    .min()
}

// The lowest price of what can stand between a station of `count` machines and the next station,
// and the fewest junctions at that price.
fn slow_gap(
  given: Catalog,
  from: Connection,
  count: Int,
  to: Entrance,
  needed: Int,
) -> (Eur, Int)? {
  var kinds = List<JunctionKind>()
  if count > 1 { kinds.push(:merger) }
  if to.branches > 1 { kinds.push(:splitter) }

  var routes: List<List<JunctionKind>> = [kinds]
  if count > 1 and count == to.branches { routes.push([]) }
  routes
    .filter_map(
      route => some((try slow_route_price(given, route, from, count, to, needed), Int(route.size)))
    )
    .min()
}

// The lowest price at which these stations deliver `needed` good products to `next`, the least that
// they take in at that price, and the fewest machines and then junctions with which they do.
pub fn slow_best(given: Catalog, wishes: [Wish], needed: Int, next: Entrance? = none) -> Best? {
  wish = wishes.last()
    else return Best { price: 0, intake: needed, machine_count: 0, junction_count: 0 }
  var lines = List<Best>()
  for model in given.models {
    if model.station != wish.station { continue }
    var intake = 0
    while intake * (10_000 - model.reject_percent.units) < needed * 10_000 { intake += 1 }

    for count in 1..=model.max_side_by_side {
      capacity = model.article.value.capacity_per_hour.get("jar") else continue
      if count > wish.max_side_by_side or intake > count * capacity { continue }

      (gap_price, junction_count) = match next {
        some(entrance) => slow_gap(given, model.outlet, count, entrance, needed) else continue
        none => (Eur(0), 0)
      }

      entrance = Entrance { inlet: model.inlet, branches: count }
      upstream = slow_best(given, wishes[..wishes.size - 1], intake, entrance) else continue
      lines.push(Best {
        price: model.article.value.price_eur * count + gap_price + upstream.price,
        intake: upstream.intake,
        machine_count: count + upstream.machine_count,
        junction_count: junction_count + upstream.junction_count,
      })
    }
  }

  lines.min_by(best => (best.price, best.intake, best.machine_count, best.junction_count))
}

fn has_article(machine: Machine, article: Article) -> Bool {
  (machine.id, machine.name) == (article.id, article.name)
    and machine.price == article.price_eur
    and article.capacity_per_hour.get("jar") == machine.capacity
    and machine.utilities == article.utilities
}

pub fn is_in_catalog(given: Catalog, machine: Machine) -> Bool {
  match machine.role {
    :station(station) => given.models.any(model => {
      has_article(machine, model.article.value)
        and model.station == station
        and model.reject_percent == machine.rejects
        and (model.inlet, model.outlet) == (machine.inlet, machine.outlet)
    })
    :connector(kind) => given.connectors.any(connector => {
      has_article(machine, connector.article.value)
        and connector.kind == kind
        and machine.rejects == 0
        and can_join(connector, machine.inlet, machine.outlet)
    })
    :junction(kind, in_use) => given.junctions.any(junction => {
      has_article(machine, junction.article.value)
        and junction.kind == kind
        and in_use <= junction.max_branches
        and machine.rejects == 0
        and (junction.inlet, junction.outlet) == (machine.inlet, machine.outlet)
    })
  }
}
