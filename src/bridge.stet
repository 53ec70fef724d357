// Finds the conveyors and adapters that lead from one station or junction to the next.
import ./catalog { Connection, Connector, Eur, Millimeters, RowLimit }
import ./flow { Flow }
import ./line { Machine }
import ./listing { is_among_connectors, is_connector }

fn can_carry(connector: Connector, product: Str, flow: Flow) -> Bool {
  connector.article.value.capacity(product) is some(capacity) and capacity >= flow
}

// Sets a connector to end as near to `goal` as it can. Stopping short never helps, since every
// later connector can also be set level.
fn outlet_height(connector: Connector, start: Millimeters, goal: Millimeters) -> Millimeters {
  claim -connector.max_drop_mm <= result - start <= connector.max_rise_mm
  claim every rise in -connector.max_drop_mm..=connector.max_rise_mm {
    (goal - result).abs() <= (goal - start - rise).abs()
  }

  goal.clamp(start - connector.max_drop_mm, start + connector.max_rise_mm)
}

// One of the catalog's connectors, and the heights that it's set to. The search makes very many of
// these, so they hold no text.
data Link { connector: Size, inlet_mm: Millimeters, outlet_mm: Millimeters }

spec fn is_within_reach(link: Link, connector: Connector) -> Bool {
  -connector.max_drop_mm <= link.outlet_mm - link.inlet_mm <= connector.max_rise_mm
}

fn install(link: Link, connector: Connector, product: Str) -> Machine {
  proved require is_within_reach(link, connector)
  claim is_connector(result, connector, product)

  inlet = Connection { height_mm: link.inlet_mm, transfer: connector.inlet_transfer }
  outlet = Connection { height_mm: link.outlet_mm, transfer: connector.outlet_transfer }
  Machine.of(connector.article.value, product, :connector(connector.kind), inlet, outlet)
    else panic("the connector handles this product")
}

// A chain of connectors, of which only the last is kept. `rest` is the position, among the chains
// that the search has settled on, of the one that leads to its inlet.
data Chain { price: Eur, length: Size, last: Link?, rest: Size }

spec fn can_be_built(chain: Chain, connectors: [Connector]) -> Bool {
  link = chain.last else return true
  link.connector < connectors.size and is_within_reach(link, connectors[link.connector])
}

fn is_better(a: Chain, b: Chain) -> Bool { (a.price, a.length) < (b.price, b.length) }

// Returns the cheapest chain of connectors that carries `flow` and keeps the limit, and of those
// the shortest. It's empty if the two connections already match, and none if no such chain joins
// them.
pub fn cheapest(
  connectors: [Connector],
  product: Str,
  flow: Flow,
  from: Connection,
  to: Connection,
  limit: RowLimit?,
) -> List<Machine>? {
  claim if result is some(machines) { is_allowed(machines, connectors, product, limit) }

  // The search is quicker without a limit. Trying that first also settles ties the same way with
  // and without a limit, wherever the limit isn't exceeded.
  unlimited = try search(connectors, product, flow, from, to, none)
  if limit is not some(most) or unlimited.size <= most { return unlimited }
  search(connectors, product, flow, from, to, limit)
}

spec fn is_allowed(
  chain: [Machine],
  connectors: [Connector],
  product: Str,
  limit: RowLimit?,
) -> Bool {
  every machine in chain { is_among_connectors(machine, connectors, product) }
    and if limit is some(most) { chain.size <= most }
}

// This is Dijkstra's search, over the heights and transfers that a chain can end in. Under a limit,
// a dearer chain to the same end is also kept if it's shorter, since it has more room left.
fn search(
  connectors: [Connector],
  product: Str,
  flow: Flow,
  from: Connection,
  to: Connection,
  limit: RowLimit?,
) -> List<Machine>? {
  claim if result is some(machines) { is_allowed(machines, connectors, product, limit) }

  usable = connectors.map(connector => can_carry(connector, product, flow))

  var settled = List<Chain>(), open = Heap<Chain>()
  var least_room_used = Map<Connection, Size>()
  var best_queued = Map<(Millimeters, Str, Size), Chain>()
  open.push(Chain { price: 0, length: 0, last: none, rest: 0 }, is_better)
  while open.pop(is_better) is some(chain) {
    invariant every waiting in open.items() { can_be_built(waiting, connectors) }
    invariant every waiting in open.items() {
      if limit is some(most) { waiting.length <= most }
    }

    end = match chain.last {
      some(link) => Connection {
        height_mm: link.outlet_mm,
        transfer: connectors[link.connector].outlet_transfer,
      }
      none => from
    }

    if least_room_used.get(end) is some(least) and least <= room_used(chain, limit) { continue }
    if end == to { return trace_back(chain, settled, connectors, product) }
    least_room_used[end] = room_used(chain, limit)
    if limit is some(most) and chain.length == most { continue }

    rest = settled.size
    settled.push(chain)
    for at, connector in connectors {
      if not usable[at] or connector.inlet_transfer != end.transfer { continue }
      outlet_mm = outlet_height(connector, end.height_mm, to.height_mm)
      last = Link { connector: at, inlet_mm: end.height_mm, outlet_mm }
      price = chain.price + connector.article.value.price_eur
      longer = Chain { price, length: chain.length + 1, last, rest }

      // Most chains end where a better one does. Queuing those too would be many times slower.
      outlet = (outlet_mm, connector.outlet_transfer[..], room_used(longer, limit))
      if best_queued.get(outlet) is some(other) and not is_better(longer, other) { continue }
      best_queued[outlet] = longer
      open.push(longer, is_better)
    }
  }

  none
}

// How many of a chain's connectors count against the limit.
fn room_used(chain: Chain, limit: RowLimit?) -> Size {
  if limit is none { 0 } else { chain.length }
}

fn trace_back(
  found: Chain,
  settled: [Chain],
  connectors: [Connector],
  product: Str,
) -> List<Machine> {
  proved require can_be_built(found, connectors)
  proved require every best in settled { can_be_built(best, connectors) }
  claim every machine in result { is_among_connectors(machine, connectors, product) }
  claim result.size == found.length

  var machines = List<Machine>(), chain = found
  for _ in 0..found.length {
    link = chain.last else panic("a chain has as many links as its length")
    machines.push(install(link, connectors[link.connector], product))
    chain = settled[chain.rest]
  }

  machines.reverse()
  machines
}
