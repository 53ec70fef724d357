// Sizes a line backward from the required output, and picks the cheapest line as a whole.
//
// Taking the cheapest model at each station wouldn't do. Its rejects can force a larger model
// upstream, or leave none that's fast enough, and its heights can call for a costly conveyor. Nor
// would taking the fewest machines that are fast enough, since one more can match a neighbor.
import ./bridge
import ./candidates
import ./catalog { Catalog, Count, Eur, max_count }
import ./flow { Flow, Speed, good_output, required_intake }
import ./line { Item, Line, has_stations, is_station_for, stations_among }
import ./listing { are_listed, is_listed, keeps_row_limit }
import ./no_line { NoLine, fewest_unjoined }
import ./order { Wish }
import ./row_prices { RowPrice, RowPrices }

// One way to build the line from some item to its end. The counts are narrow, since the search
// spends its time reading tails.
data Tail {
  item: Size,    // Which of its stage's items it starts with.
  intake: Flow,  // What that item has to take in.
  price: Eur,
  machine_count: i32,  // At its stations.
  junction_count: i32,
  rest: Size,  // The tail that follows: in this stage after a junction, else in the next.
}

// The line that's offered is the one with the lowest rank.
fn Tail.rank(self) -> (Eur, Flow, i32, i32) { (@price, @intake, @machine_count, @junction_count) }

// A station's candidates, the junctions that may stand before them, and the tails of both.
data Stage { wish: Wish, items: List<Item>, tails: List<Tail> }

// Returns what an item has to take in to put out `output`, or none if it's too small for that.
fn intake_for(item: Item, output: Flow) -> Flow? {
  claim (result is not none) == (good_output(item.capacity(), item.machine.rejects) >= output)

  intake = required_intake(output, item.machine.rejects)
  if intake <= item.capacity() { intake } else { none }
}

// The capacity that each of these connectors side by side needs, for them to carry `flow`.
fn flow_per_branch(flow: Flow, branches: Count) -> Flow {
  claim every capacity: Speed { (capacity >= result) == (capacity * branches >= flow) }

  flow.ceil_div(branches)
}

fn most_output(item: Item) -> Flow { good_output(item.capacity(), item.machine.rejects) }

fn check_speed(station: Str, items: [Item], needed: Flow) {
  best =
    items.min_by(item => (-most_output(item), item.count)) else panic("a station has candidates")
  if most_output(best) < needed {
    fail NoLine.too_slow(station, needed, most_output(best), best.count)
  }
}

fn last_stage(wish: Wish, take items: List<Item>, target: Speed) -> Stage {
  check_speed(wish.station, items, target)
  var tails = List<Tail>()
  for at, item in items {
    intake = intake_for(item, target) else continue
    tails.push(Tail {
      item: at,
      intake,
      price: item.price(),
      machine_count: i32(item.count),
      junction_count: 0,
      rest: 0,
    })
  }

  Stage { wish, items, tails }
}

// Returns the tails that start on this many branches, with their positions, sorted by intake.
fn Stage.tails_on(self, branches: Int) -> List<(Size, Tail)> {
  var found = List<(Size, Tail)>()
  for at, tail in @tails {
    if @items[tail.item].inlet_branches() == branches { found.push((at, tail)) }
  }

  found.sort_by_int(((_, tail)) => tail.intake)
  found
}

// Puts one item in front of each of these tails of `next`. A tail that needs more intake than an
// earlier one is only kept if it's cheaper, since otherwise no choice upstream could favor it. Of
// those with one intake, the first of the best is kept.
fn tails_with(
  at: Size,
  item: Item,
  next: Stage,
  rests: [(Size, Tail)],
  edit prices: RowPrices,
) -> List<Tail> {
  (machine_count, junction_count) = if item.machine.role is :station(_) {
    (i32(item.count), i32(0))
  } else {
    (0, 1)
  }

  var tails = List<Tail>()

  // A row is priced when a tail first needs it, and again when the flow outgrows it.
  var rows = List.filled(next.items.size, RowPrice { price: none, holds_up_to: 0 })
  for (rest, tail) in rests {
    edit row = rows[tail.item]
    if tail.intake > row.holds_up_to {
      row = row_between(item, next.items[tail.item], tail.intake, edit prices)
    }

    price = item.price() + (row.price else continue) + tail.price
    if tails.last() is some(best) and best.price < price { continue }
    intake = intake_for(item, tail.intake) else break
    longer = Tail {
      item: at,
      intake,
      price,
      machine_count: machine_count + tail.machine_count,
      junction_count: junction_count + tail.junction_count,
      rest,
    }

    if tails.last() is some(best) {
      if best.rank() <= longer.rank() { continue }
      if best.intake == intake { _ = tails.pop() }
    }

    tails.push(longer)
  }

  tails
}

// Prices the connectors between two items, on all their branches together.
fn row_between(item: Item, next: Item, flow: Flow, edit prices: RowPrices) -> RowPrice {
  branches = item.outlet_branches()
  row = prices.get(item.machine.outlet, next.machine.inlet, flow_per_branch(flow, branches))
  RowPrice {
    price: row.price.map(price => price * branches),
    holds_up_to: row.holds_up_to * branches,
  }
}

// Puts each item in front of the stage's tails that start on as many branches as it ends on.
fn tails_before(next: Stage, items: [Item], edit prices: RowPrices) -> List<Tail> {
  rests = List.filled_by(max_count, at => next.tails_on(at + 1))
  var tails = List<Tail>()
  for at, item in items {
    tails.append(tails_with(at, item, next, rests[item.outlet_branches() - 1], edit prices))
  }

  tails
}

fn Stage.put_in_front(edit self, added: [Item], edit prices: RowPrices) {
  tails = tails_before(self, added, edit prices)
  for tail in tails { @tails.push(Tail { ..tail, item: @items.size + tail.item }) }
  @items.extend(added)
}

// The stage has no tails if nothing leads from it to the next.
fn stage_before(next: Stage, wish: Wish, take items: List<Item>, edit prices: RowPrices) -> Stage {
  least = next.tails.min_by(tail => tail.intake) else panic("a stage has tails")
  check_speed(wish.station, items, least.intake)
  tails = tails_before(next, items, edit prices)
  Stage { wish, items, tails }
}

// The start of a line keeps the catalog's rules, and any connectors after it begin a new row.
spec fn can_go_on(items: [Item], catalog: Catalog, product: Str) -> Bool {
  are_listed(items, catalog, product)
    and keeps_row_limit(items, catalog)
    and if items.last() is some(last) { last.machine.role is not :connector(_) }
}

// Adds an item to the end of a line, after the connectors that lead to it.
fn connect(edit items: List<Item>, item: Item, intake: Flow, catalog: Catalog, product: Str) {
  proved require can_go_on(items, catalog, product)
  proved require is_listed(item, catalog, product) and item.machine.role is not :connector(_)
  claim can_go_on(items, catalog, product)
  claim stations_among(items) == stations_among(old items) + stations_among([item])

  if items.last() is some(previous) {
    count = item.inlet_branches()
    chain = bridge.cheapest(
      catalog.connectors,
      product,
      flow_per_branch(intake, count),
      previous.machine.outlet,
      item.machine.inlet,
      catalog.max_connectors_in_a_row,
    ) else panic("the search priced this bridge")
    items.append(chain.map(machine => Item { machine, count }))
  }

  items.push(item)
}

spec fn is_from_catalog(stage: Stage, catalog: Catalog, product: Str) -> Bool {
  are_listed(stage.items, catalog, product) and every item in stage.items {
    item.machine.role is :junction(_, _) or is_station_for(item, stage.wish)
  }
}

// Follows the first stage's best tail to the end of the line.
fn assemble(stages: [Stage], catalog: Catalog, product: Str) -> List<Item> {
  proved require every stage in stages { is_from_catalog(stage, catalog, product) }
  claim are_listed(result, catalog, product)
  claim keeps_row_limit(result, catalog)
  claim has_stations(result, stages.map(stage => stage.wish))

  var items = List<Item>()
  var chosen = stages[0].tails.find_min_by(tail => tail.rank()) else panic("a stage has tails")
  for at, stage in stages {
    loop {
      invariant has_stations(items, stages[..at].map(done => done.wish))

      tail = stage.tails[chosen]
      item = stage.items[tail.item]
      connect(edit items, item, tail.intake, catalog, product)
      chosen = tail.rest
      if item.machine.role is :station(_) { break }
    }
  }

  items
}

// The station at this position is fast enough and those after it have a line, but nothing leads
// from it to any such line. `can_branch` says whether it or the next may have several machines.
data DeadEnd { at: Size, can_branch: Bool }

type Goal = cheapest | any_line

fn search(
  goal: Goal,
  catalog: Catalog,
  stations: [Wish],
  product: Str,
  target: Speed,
  edit prices: RowPrices,
) -> Line {
  require stations.size > 0
  claim if succeeds { result.promised == target }
  claim if succeeds { has_stations(result.items, stations) }
  claim if succeeds { are_listed(result.items, catalog, product) }
  claim if succeeds { keeps_row_limit(result.items, catalog) }

  splitters = candidates.junctions(catalog, :splitter, product)
  mergers = candidates.junctions(catalog, :merger, product)

  var stages = List<Stage>()
  for at, wish in reverse stations {
    invariant stages.size == stations.size - at
    invariant every done, stage in stages { stage.wish == stations[stations.size - 1 - done] }
    invariant every stage in stages { is_from_catalog(stage, catalog, product) }

    items = candidates.for_station(catalog, wish, product)
    if edit stages.last() is some(next) {
      // The splitters go first, so that a merger can lead to one, and not the other way around.
      next.put_in_front(splitters, edit prices)
      next.put_in_front(mergers, edit prices)
    }

    var stage = match stages.last() {
      some(next) => stage_before(next, wish, items, edit prices)
      none => last_stage(wish, items, target)
    }

    if stage.tails.is_empty() and stages.last() is some(next) {
      can_branch = (stage.items + next.items).any(item => item.count > 1)
      fail DeadEnd { at, can_branch }
    }

    // An item's first tail takes in the least, so it fits behind whatever its others do.
    if goal == :any_line { stage.tails.dedup_by(tail => tail.item) }
    stages.push(stage)
  }

  stages.reverse()
  Line.of(assemble(stages, catalog, product), target)
    else panic("the search only proposes lines that fit together and reach the target")
}

// Whether `cheapest_line` would find a line. This is much quicker to ask.
pub fn has_line(
  catalog: Catalog,
  stations: [Wish],
  product: Str,
  target: Speed,
  edit prices: RowPrices,
) -> Bool {
  require stations.size > 0

  _ = search(:any_line, catalog, stations, product, target, edit prices) catch _ { return false }
  true
}

// `prices` is for the same catalog and product. A quote's lines share it, since their gaps are
// alike.
pub fn cheapest_line(
  catalog: Catalog,
  stations: [Wish],
  product: Str,
  target: Speed,
  edit prices: RowPrices,
) -> Line {
  require stations.size > 0
  claim if succeeds { result.promised == target }
  claim if succeeds { has_stations(result.items, stations) }
  claim if succeeds { are_listed(result.items, catalog, product) }
  claim if succeeds { keeps_row_limit(result.items, catalog) }

  search(
    :cheapest,
    catalog,
    stations,
    product,
    target,
    edit prices,
  ) catch DeadEnd { at, can_branch } {
    unjoined = fewest_unjoined(
      stations[at..],
      first => has_line(catalog, first, product, target, edit prices),
    )
    fail NoLine.unjoined(
      unjoined.map(wish => Text(wish.station)),
      catalog.max_connectors_in_a_row,
      can_branch,
    )
  }
}
