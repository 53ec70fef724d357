// One step of the planner's search: the ways to build a line from one station to its end.
import ./catalog { Count, Eur, max_count }
import ./flow { Flow, Speed, good_output, required_intake }
import ./line { Item }
import ./no_line { NoLine }
import ./order { Wish }
import ./row_prices { RowPrice, RowPrices }

// One way to build the line from some item to its end. The counts are narrow, since the search
// spends its time reading tails.
pub data Tail {
  item: Size,    // Which of its stage's items it starts with.
  intake: Flow,  // What that item has to take in.
  price: Eur,
  machine_count: i32,  // At its stations.
  junction_count: i32,
  rest: Size,  // The tail that follows: in this stage after a junction, else in the next.
}

// The line that's offered is the one with the lowest rank.
fn Tail.rank(self) -> (Eur, Flow, i32, i32) { (@price, @intake, @machine_count, @junction_count) }

// A station's candidates, the junctions that may stand before them, and the tails of both.
pub data Stage { wish: Wish, items: List<Item>, tails: List<Tail> }

// Returns what an item has to take in to put out `output`, or none if it's too small for that.
fn intake_for(item: Item, output: Flow) -> Flow? {
  claim (result is not none) == (good_output(item.capacity(), item.machine.rejects) >= output)

  intake = required_intake(output, item.machine.rejects)
  if intake <= item.capacity() { intake } else { none }
}

// The capacity that each of these connectors side by side needs, for them to carry `flow`.
pub fn flow_per_branch(flow: Flow, branches: Count) -> Flow {
  claim every capacity: Speed { (capacity >= result) == (capacity * branches >= flow) }

  flow.ceil_div(branches)
}

fn most_output(item: Item) -> Flow { good_output(item.capacity(), item.machine.rejects) }

fn check_speed(station: Str, items: [Item], needed: Flow) {
  best =
    items.min_by(item => (-most_output(item), item.count)) else panic("a station has candidates")
  if most_output(best) < needed {
    fail NoLine.too_slow(station, needed, most_output(best), best.count)
  }
}

pub fn last_stage(wish: Wish, take items: List<Item>, target: Speed) -> Stage {
  check_speed(wish.station, items, target)
  var tails = List<Tail>()
  for at, item in items {
    intake = intake_for(item, target) else continue
    tails.push(Tail {
      item: at,
      intake,
      price: item.price(),
      machine_count: i32(item.count),
      junction_count: 0,
      rest: 0,
    })
  }

  Stage { wish, items, tails }
}

// Returns the tails that start on this many branches, with their positions, sorted by intake.
fn Stage.tails_on(self, branches: Int) -> List<(Size, Tail)> {
  var found = List<(Size, Tail)>()
  for at, tail in @tails {
    if @items[tail.item].inlet_branches() == branches { found.push((at, tail)) }
  }

  found.sort_by_int(((_, tail)) => tail.intake)
  found
}

// Puts one item in front of each of these tails of `next`. A tail that needs more intake than an
// earlier one is only kept if it's cheaper, since otherwise no choice upstream could favor it. Of
// those with one intake, the first of the best is kept.
fn tails_with(
  at: Size,
  item: Item,
  next: Stage,
  rests: [(Size, Tail)],
  edit prices: RowPrices,
) -> List<Tail> {
  (machine_count, junction_count) = if item.machine.role is :station(_) {
    (i32(item.count), i32(0))
  } else {
    (0, 1)
  }

  var tails = List<Tail>()

  // A row is priced when a tail first needs it, and again when the flow outgrows it.
  var rows = List.filled(next.items.size, RowPrice { price: none, holds_up_to: 0 })
  for (rest, tail) in rests {
    edit row = rows[tail.item]
    if tail.intake > row.holds_up_to {
      row = row_between(item, next.items[tail.item], tail.intake, edit prices)
    }

    price = item.price() + (row.price else continue) + tail.price
    if tails.last() is some(best) and best.price < price { continue }
    intake = intake_for(item, tail.intake) else break
    longer = Tail {
      item: at,
      intake,
      price,
      machine_count: machine_count + tail.machine_count,
      junction_count: junction_count + tail.junction_count,
      rest,
    }

    if tails.last() is some(best) {
      if best.rank() <= longer.rank() { continue }
      if best.intake == intake { _ = tails.pop() }
    }

    tails.push(longer)
  }

  tails
}

// Prices the connectors between two items, on all their branches together.
fn row_between(item: Item, next: Item, flow: Flow, edit prices: RowPrices) -> RowPrice {
  branches = item.outlet_branches()
  row = prices.get(item.machine.outlet, next.machine.inlet, flow_per_branch(flow, branches))
  RowPrice {
    price: row.price.map(price => price * branches),
    holds_up_to: row.holds_up_to * branches,
  }
}

// Puts each item in front of the stage's tails that start on as many branches as it ends on.
fn tails_before(next: Stage, items: [Item], edit prices: RowPrices) -> List<Tail> {
  rests = List.filled_by(max_count, at => next.tails_on(at + 1))
  var tails = List<Tail>()
  for at, item in items {
    tails.append(tails_with(at, item, next, rests[item.outlet_branches() - 1], edit prices))
  }

  tails
}

pub fn Stage.put_in_front(edit self, added: [Item], edit prices: RowPrices) {
  tails = tails_before(self, added, edit prices)
  for tail in tails { @tails.push(Tail { ..tail, item: @items.size + tail.item }) }
  @items.extend(added)
}

// The stage has no tails if nothing leads from it to the next.
pub fn stage_before(
  next: Stage,
  wish: Wish,
  take items: List<Item>,
  edit prices: RowPrices,
) -> Stage {
  least = next.tails.min_by(tail => tail.intake) else panic("a stage has tails")
  check_speed(wish.station, items, least.intake)
  tails = tails_before(next, items, edit prices)
  Stage { wish, items, tails }
}

// Keeps only each item's first tail. That takes in the least, so it fits behind whatever the others
// do. There's then a line just if there was one before, though it may not be the cheapest.
pub fn Stage.keep_least_intakes(edit self) { @tails.dedup_by(tail => tail.item) }

// Returns the position of the tail to offer, if the line starts at this stage.
pub fn Stage.best_tail(self) -> Size {
  @tails.find_min_by(tail => tail.rank()) else panic("a stage has tails")
}
