// Finds the row of conveyors and adapters that leads from one station or junction to the next.
//
// This has to agree with `row_prices` on every price, and on whether there's a row at all. The
// planner chooses a line by those prices, and only builds the chosen line's rows here. If the two
// differed, it would offer a dearer line, or panic. So row_prices.tests compares them.
import ./catalog { Connection, Connector, Eur, Millimeters, RowLimit }
import ./flow { Flow }
import ./line { Machine }
import ./listing { is_among_connectors, is_connector }
import ./row_limit { cheapest_within, room_used }

fn can_carry(connector: Connector, product: Str, flow: Flow) -> Bool {
  connector.article.value.capacity(product) is some(capacity) and capacity >= flow
}

// Sets a connector to end as near to `goal` as it can. Stopping short never helps, since every
// later connector can also be set level.
fn outlet_height(connector: Connector, start: Millimeters, goal: Millimeters) -> Millimeters {
  claim -connector.max_drop_mm <= result - start <= connector.max_rise_mm
  claim every rise in -connector.max_drop_mm..=connector.max_rise_mm {
    (goal - result).abs() <= (goal - start - rise).abs()
  }

  goal.clamp(start - connector.max_drop_mm, start + connector.max_rise_mm)
}

// One of the catalog's connectors, and the heights that it's set to. The search makes very many of
// these, so they hold no text.
data Piece { connector: Size, inlet_mm: Millimeters, outlet_mm: Millimeters }

spec fn is_within_reach(piece: Piece, connector: Connector) -> Bool {
  -connector.max_drop_mm <= piece.outlet_mm - piece.inlet_mm <= connector.max_rise_mm
}

fn install(piece: Piece, connector: Connector, product: Str) -> Machine {
  proved require is_within_reach(piece, connector)
  claim is_connector(result, connector, product)

  inlet = Connection { height_mm: piece.inlet_mm, transfer: connector.inlet_transfer }
  outlet = Connection { height_mm: piece.outlet_mm, transfer: connector.outlet_transfer }
  Machine.of(connector.article.value, product, :connector(connector.kind), inlet, outlet)
    else panic("the connector handles this product")
}

// A row of connectors, of which only the last is kept. `rest` is the position, among the rows
// that the search has settled on, of the one that leads to its inlet.
data Row { price: Eur, length: Size, last: Piece?, rest: Size }

spec fn can_be_built(row: Row, connectors: [Connector]) -> Bool {
  piece = row.last else return true
  piece.connector < connectors.size and is_within_reach(piece, connectors[piece.connector])
}

fn is_better(a: Row, b: Row) -> Bool { (a.price, a.length) < (b.price, b.length) }

// Returns the cheapest row of connectors that carries `flow` and keeps the limit, and of those
// the shortest. It's empty if the two connections already match, and none if no such row joins
// them.
pub fn cheapest(
  connectors: [Connector],
  product: Str,
  flow: Flow,
  from: Connection,
  to: Connection,
  limit: RowLimit?,
) -> List<Machine>? {
  claim if result is some(machines) { is_allowed(machines, connectors, product, limit) }

  cheapest_within(limit, row => row.size, most => search(connectors, product, flow, from, to, most))
}

spec fn is_allowed(
  row: [Machine],
  connectors: [Connector],
  product: Str,
  limit: RowLimit?,
) -> Bool {
  every machine in row { is_among_connectors(machine, connectors, product) }
    and if limit is some(most) { row.size <= most }
}

// This is Dijkstra's search, over the heights and transfers that a row can end in. Under a limit,
// a dearer row to the same end is also kept if it's shorter, since it has more room left.
fn search(
  connectors: [Connector],
  product: Str,
  flow: Flow,
  from: Connection,
  to: Connection,
  limit: RowLimit?,
) -> List<Machine>? {
  claim if result is some(machines) { is_allowed(machines, connectors, product, limit) }

  usable = connectors.map(connector => can_carry(connector, product, flow))

  var settled = List<Row>(), open = Heap<Row>()
  var least_room_used = Map<Connection, Size>()
  var best_queued = Map<(Millimeters, Str, Size), Row>()
  open.push(Row { price: 0, length: 0, last: none, rest: 0 }, is_better)
  while open.pop(is_better) is some(row) {
    invariant every waiting in open.items() { can_be_built(waiting, connectors) }
    invariant every waiting in open.items() {
      if limit is some(most) { waiting.length <= most }
    }

    end = match row.last {
      some(piece) => Connection {
        height_mm: piece.outlet_mm,
        transfer: connectors[piece.connector].outlet_transfer,
      }
      none => from
    }

    if least_room_used.get(end) is some(least) and least <= room_used(row.length, limit) {
      continue
    }

    if end == to { return trace_back(row, settled, connectors, product) }
    least_room_used[end] = room_used(row.length, limit)
    if limit is some(most) and row.length == most { continue }

    rest = settled.size
    settled.push(row)
    for at, connector in connectors {
      if not usable[at] or connector.inlet_transfer != end.transfer { continue }
      outlet_mm = outlet_height(connector, end.height_mm, to.height_mm)
      last = Piece { connector: at, inlet_mm: end.height_mm, outlet_mm }
      price = row.price + connector.article.value.price_eur
      longer = Row { price, length: row.length + 1, last, rest }

      // Most rows end where a better one does. Queuing those too would be many times slower.
      outlet = (outlet_mm, connector.outlet_transfer[..], room_used(longer.length, limit))
      if best_queued.get(outlet) is some(other) and not is_better(longer, other) { continue }
      best_queued[outlet] = longer
      open.push(longer, is_better)
    }
  }

  none
}

fn trace_back(found: Row, settled: [Row], connectors: [Connector], product: Str) -> List<Machine> {
  proved require can_be_built(found, connectors)
  proved require every best in settled { can_be_built(best, connectors) }
  claim every machine in result { is_among_connectors(machine, connectors, product) }
  claim result.size == found.length

  var machines = List<Machine>(), row = found
  for _ in 0..found.length {
    piece = row.last else panic("a row has as many pieces as its length")
    machines.push(install(piece, connectors[piece.connector], product))
    row = settled[row.rest]
  }

  machines.reverse()
  machines
}
