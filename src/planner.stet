// Sizes a line backward from the required output, and picks the cheapest line as a whole.
//
// Taking the cheapest model at each station wouldn't do. Its rejects can force a larger model
// upstream, or leave none that's fast enough, and its heights can call for a costly conveyor.
import ./bridge
import ./catalog { Catalog, Eur, RowLimit }
import ./flow { Flow, Speed, good_output, required_intake }
import ./line { Item, Line, Machine, station_names }
import ./listing { are_listed, is_among_models, keeps_row_limit }
import ./row_prices { RowPrices }

// Why the catalog allows no line.
pub type NoLine =
  | unknown_station(station: Text)
  | wrong_product(station: Text, product: Text)
  | too_slow(station: Text, needed: Flow, best: Flow)
  | no_connection(from: Text, to: Text, limit: RowLimit?)

pub fn NoLine.message(self) -> Text {
  match self {
    :unknown_station(station) => "the catalog has no station \"{station}\""
    :wrong_product(station, product) => "no {station} in the catalog handles \"{product}\""
    :too_slow(station, needed, best) => "the {station} has to put out {needed} good products per hour, and the best model gives {best}"
    :no_connection(from, to, limit) => {
      within = limit.map(most => ", with at most {most} in a row") else ""
      "no conveyors or adapters join the {from} to the {to} for this product and speed{within}"
    }
  }
}

spec fn are_candidates(machines: [Machine], catalog: Catalog, station: Str, product: Str) -> Bool {
  every machine in machines {
    machine.role is :station(name)
      and name == station
      and is_among_models(machine, catalog.models, product)
  }
}

// Returns the models of a station that handle the product.
fn candidates(catalog: Catalog, station: Str, product: Str) -> List<Machine> {
  claim if succeeds { are_candidates(result, catalog, station, product) }

  models = catalog.models.filter(model => model.station == station)
  if models.is_empty() { fail NoLine.unknown_station(station) }

  machines = models.filter_map(model => {
    article = model.article.value
    some(Machine {
      role: :station(station),
      id: article.id,
      name: article.name,
      price: article.price_eur,
      capacity: try article.capacity(product),
      rejects: model.reject_percent,
      inlet: model.inlet,
      outlet: model.outlet,
      utilities: article.utilities,
    })
  })

  if machines.is_empty() { fail NoLine.wrong_product(station, product) }
  machines
}

// One way to build the line from some station to its end.
data Tail {
  model: Size,   // Which of that station's candidates it starts with.
  intake: Flow,  // What that model has to take in.
  price: Eur,
  rest: Size,  // Which of the next stage's tails it goes on with, if there's a next stage.
}

// The tails are sorted by intake.
data Stage { station: Text, models: List<Machine>, tails: List<Tail> }

fn Stage.new(station: Str, take models: List<Machine>, take tails: List<Tail>) -> Stage {
  tails.sort_by_int(tail => tail.intake)
  Stage { station, models, tails }
}

// Returns what a machine has to take in to put out `output`, or none if it's too small for that.
fn intake_for(machine: Machine, output: Flow) -> Flow? {
  claim (result is not none) == (good_output(machine.capacity, machine.rejects) >= output)

  intake = required_intake(output, machine.rejects)
  if intake <= machine.capacity { intake } else { none }
}

fn check_speed(station: Str, models: [Machine], needed: Flow) {
  best = models.map(model => good_output(model.capacity, model.rejects)).max()
    else panic("a station has candidates")
  if best < needed { fail NoLine.too_slow(station, needed, best) }
}

fn last_stage(station: Str, take models: List<Machine>, target: Speed) -> Stage {
  check_speed(station, models, target)
  var tails = List<Tail>()
  for model, machine in models {
    intake = intake_for(machine, target) else continue
    tails.push(Tail { model, intake, price: machine.price, rest: 0 })
  }

  Stage(station, models, tails)
}

// Puts one model in front of each of the next stage's tails. A tail that needs more intake than an
// earlier one is only kept if it's cheaper, since otherwise no choice upstream could favor it.
fn tails_with(model: Size, machine: Machine, next: Stage, edit prices: RowPrices) -> List<Tail> {
  var tails = List<Tail>()
  var bridges =
    next.models.map(other => prices.get(machine.outlet, other.inlet, next.tails[0].intake))
  for rest, tail in next.tails {
    edit to_tail = bridges[tail.model]
    if tail.intake > to_tail.holds_up_to {
      to_tail = prices.get(machine.outlet, next.models[tail.model].inlet, tail.intake)
    }

    price = machine.price + (to_tail.price else continue) + tail.price
    if tails.last() is some(cheapest) and cheapest.price <= price { continue }
    intake = intake_for(machine, tail.intake) else break
    tails.push(Tail { model, intake, price, rest })
  }

  tails
}

fn stage_before(
  next: Stage,
  station: Str,
  take models: List<Machine>,
  edit prices: RowPrices,
) -> Stage {
  check_speed(station, models, next.tails[0].intake)
  var tails = List<Tail>()
  for model, machine in models { tails.append(tails_with(model, machine, next, edit prices)) }

  if tails.is_empty() {
    fail NoLine.no_connection(station, next.station, prices.limit)
  }

  Stage(station, models, tails)
}

// Follows the first stage's cheapest tail to the end of the line.
fn assemble(stages: [Stage], catalog: Catalog, product: Str) -> List<Item> {
  proved require every stage in stages {
    are_candidates(stage.models, catalog, stage.station, product)
  }

  claim are_listed(result, catalog, product)
  claim keeps_row_limit(result, catalog)
  claim station_names(result) == stages.map(stage => stage.station)

  var items = List<Item>()
  var chosen = stages[0].tails.find_min_by(tail => tail.price) else panic("a stage has tails")
  for at, stage in stages {
    invariant station_names(items) == stages[..at].map(done => done.station)
    invariant keeps_row_limit(items, catalog)

    // The next chain starts a new row.
    invariant if items.last() is some(previous) { previous.machine.role is :station(_) }

    tail = stage.tails[chosen]
    machine = stage.models[tail.model]
    if items.last() is some(previous) {
      chain = bridge.cheapest(
        catalog.connectors, product, tail.intake, previous.machine.outlet, machine.inlet,
        catalog.max_connectors_in_a_row,
      ) else panic("the search priced this bridge")
      items.append(chain.map(link => Item { machine: link, count: 1 }))
    }

    items.push(Item { machine, count: 1 })
    chosen = tail.rest
  }

  items
}

pub fn cheapest_line(catalog: Catalog, stations: [Text], product: Str, target: Speed) -> Line {
  require stations.size > 0
  claim if succeeds { result.promised == target }
  claim if succeeds { station_names(result.items) == stations }
  claim if succeeds { are_listed(result.items, catalog, product) }
  claim if succeeds { keeps_row_limit(result.items, catalog) }

  var stages = List<Stage>()
  var prices = RowPrices(catalog.connectors, product, catalog.max_connectors_in_a_row)
  for station in reverse stations {
    models = candidates(catalog, station, product)
    stage = match stages.last() {
      some(next) => stage_before(next, station, models, edit prices)
      none => last_stage(station, models, target)
    }

    stages.push(stage)
  }

  stages.reverse()
  Line.of(assemble(stages, catalog, product), target)
    else panic("the search only proposes lines that fit together and reach the target")
}
