// Sizes a line backward from the required output, and picks the cheapest line as a whole.
//
// Taking the cheapest model at each station wouldn't do. Its rejects can force a larger model
// upstream, or leave none that's fast enough, and its heights can call for a costly conveyor. Nor
// would taking the fewest machines that are fast enough, since one more can match a neighbor.
import ./candidates { are_junctions }
import ./catalog { Catalog }
import ./flow { Flow, Speed }
import ./line { Item, Line, has_stations, is_station_for, stations_among }
import ./listing { are_listed, is_listed, keeps_row_limit }
import ./no_line { NoLine, fewest_unjoined }
import ./order { Wish }
import ./row_builder
import ./row_prices { RowPrices }
import ./stage { Stage, flow_per_branch, last_stage, stage_before }

// Plans lines from one catalog, for one product and target. A quote's lines share a planner, since
// their gaps are alike and it remembers the prices of their rows.
pub type Planner {
  pub readonly catalog: read Catalog,
  pub readonly product: Str,
  pub readonly target: Speed,
  splitters: List<Item>,
  mergers: List<Item>,
  prices: RowPrices,
}
  claim are_junctions(@splitters, @catalog, @product)
    and are_junctions(@mergers, @catalog, @product)

pub fn Planner.new(catalog: Catalog, product: Str, target: Speed) -> Planner {
  Planner {
    catalog,
    product,
    target,
    splitters: candidates.junctions(catalog, :splitter, product),
    mergers: candidates.junctions(catalog, :merger, product),
    prices: RowPrices(catalog, product),
  }
}

pub fn Planner.cheapest_line(edit self, stations: [Wish]) -> Line {
  require stations.size > 0
  claim if succeeds { result.promised == @target }
  claim if succeeds { has_stations(result.items, stations) }
  claim if succeeds { are_listed(result.items, @catalog, @product) }
  claim if succeeds { keeps_row_limit(result.items, @catalog) }

  var stages = List<Stage>()
  for at, wish in reverse stations {
    // Each station so far has its stage, from the last one backward.
    invariant stages.size == stations.size - at
    invariant every done, stage in stages { stage.wish == stations[stations.size - 1 - done] }

    // A stage only has the catalog's items, even after it gains junctions.
    invariant every stage in stages { has_listed_items(stage, @catalog, @product) }

    stage = @stage_for(wish, edit stages)
    if stage.tails.is_empty() { fail @why_unjoined(stations[at..]) }
    stages.push(stage)
  }

  stages.reverse()
  Line.of(assemble(stages, @catalog, @product), @target)
    else panic("the search only proposes lines that fit together and reach the target")
}

// Whether `cheapest_line` would find a line. This is much quicker to ask.
pub fn Planner.has_line(edit self, stations: [Wish]) -> Bool {
  require stations.size > 0

  var stages = List<Stage>()
  for wish in reverse stations {
    var stage = @stage_for(wish, edit stages) catch NoLine(_) { return false }
    if stage.tails.is_empty() { return false }
    stage.keep_least_intakes()
    stages.push(stage)
  }

  true
}

// Returns the stage of the station that stands before `later`, whose stages run backward from the
// line's end. The nearest of those gains the junctions that may stand between the two.
fn Planner.stage_for(edit self, wish: Wish, edit later: [Stage]) -> Stage {
  items = candidates.for_station(@catalog, wish, @product)
  edit next = later.last() else return last_stage(wish, items, @target)

  // The splitters go first, so that a merger can lead to one, and not the other way around.
  next.put_in_front(@splitters, edit @prices)
  next.put_in_front(@mergers, edit @prices)
  stage_before(next, wish, items, edit @prices)
}

// The first of these stations is fast enough and the rest have a line, but nothing leads from it to
// any such line.
fn Planner.why_unjoined(edit self, stations: [Wish]) -> NoLine {
  unjoined = fewest_unjoined(stations, first => @has_line(first))
  can_branch = unjoined.any(wish => {
    candidates.for_station(@catalog, wish, @product).any(item => item.count > 1)
  })

  :unjoined(unjoined.map(wish => Text(wish.station)), @catalog.max_connectors_in_a_row, can_branch)
}

// The start of a line keeps the catalog's rules, and any connectors after it begin a new row.
spec fn can_go_on(items: [Item], catalog: Catalog, product: Str) -> Bool {
  are_listed(items, catalog, product)
    and keeps_row_limit(items, catalog)
    and if items.last() is some(last) { last.machine.role is not :connector(_) }
}

// Adds an item to the end of a line, after the connectors that lead to it.
fn connect(edit items: List<Item>, item: Item, intake: Flow, catalog: Catalog, product: Str) {
  proved require can_go_on(items, catalog, product)
  proved require is_listed(item, catalog, product) and item.machine.role is not :connector(_)
  claim can_go_on(items, catalog, product)
  claim stations_among(items) == stations_among(old items) + stations_among([item])

  if items.last() is some(previous) {
    count = item.inlet_branches()
    row = row_builder.cheapest(
      catalog.connectors,
      product,
      flow_per_branch(intake, count),
      previous.machine.outlet,
      item.machine.inlet,
      catalog.max_connectors_in_a_row,
    ) else panic("the search priced this row")
    items.append(row.map(machine => Item { machine, count }))
  }

  items.push(item)
}

spec fn has_listed_items(stage: Stage, catalog: Catalog, product: Str) -> Bool {
  are_listed(stage.items, catalog, product) and every item in stage.items {
    item.machine.role is :junction(_, _) or is_station_for(item, stage.wish)
  }
}

// Follows the first stage's best tail to the end of the line.
fn assemble(stages: [Stage], catalog: Catalog, product: Str) -> List<Item> {
  proved require every stage in stages { has_listed_items(stage, catalog, product) }
  claim are_listed(result, catalog, product)
  claim keeps_row_limit(result, catalog)
  claim has_stations(result, stages.map(stage => stage.wish))

  var items = List<Item>()
  var chosen = stages[0].best_tail()
  for at, stage in stages {
    loop {
      invariant has_stations(items, stages[..at].map(done => done.wish))

      tail = stage.tails[chosen]
      item = stage.items[tail.item]
      connect(edit items, item, tail.intake, catalog, product)
      chosen = tail.rest
      if item.machine.role is :station(_) { break }
    }
  }

  items
}
