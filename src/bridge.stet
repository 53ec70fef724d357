// Finds the conveyors and adapters that lead from one station's outlet to the next one's inlet.
import ./catalog { Connection, Connector, Eur, Millimeters }
import ./flow { Flow }
import ./line { Machine }

pub fn can_carry(connector: Connector, product: Str, flow: Flow) -> Bool {
  connector.article.value.capacity(product) is some(capacity) and capacity >= flow
}

// Sets a connector to end as near to `goal` as it can. Stopping short never helps, since every
// later connector can also be set level.
fn outlet_height(connector: Connector, start: Millimeters, goal: Millimeters) -> Millimeters {
  claim -connector.max_drop_mm <= result - start <= connector.max_rise_mm

  goal.clamp(start - connector.max_drop_mm, start + connector.max_rise_mm)
}

fn install(connector: Connector, product: Str, inlet: Connection, goal: Connection) -> Machine {
  article = connector.article.value
  height_mm = outlet_height(connector, inlet.height_mm, goal.height_mm)
  Machine {
    role: :connector(connector.kind),
    id: article.id,
    name: article.name,
    price: article.price_eur,
    capacity: article.capacity(product) else panic("the connector handles this product"),
    rejects: 0,
    inlet: Connection { height_mm: inlet.height_mm, transfer: connector.inlet_transfer },
    outlet: Connection { height_mm, transfer: connector.outlet_transfer },
    utilities: article.utilities,
  }
}

// A chain of connectors, of which only the last is kept. The rest is the best chain to its inlet.
data Chain { price: Eur, length: Int, last: Machine? }

fn is_better(a: Chain, b: Chain) -> Bool { (a.price, a.length) < (b.price, b.length) }

// Returns the cheapest chain of connectors that carries `flow`, and of those the shortest. It's
// empty if the two connections already match, and none if no chain joins them.
pub fn cheapest(
  connectors: [Connector],
  product: Str,
  flow: Flow,
  from: Connection,
  to: Connection,
) -> List<Machine>? {
  // This is Dijkstra's search, over the connections that a chain can end in.
  var reached_by = Map<Connection, Chain>(), open = Heap<Chain>()
  open.push(Chain { price: 0, length: 0, last: none }, is_better)
  while open.pop(is_better) is some(chain) {
    end = chain.last?.outlet else from
    if reached_by.has(end) { continue }
    reached_by[end] = chain
    if end == to { return trace_back(reached_by, to) }

    for connector in connectors {
      if connector.inlet_transfer == end.transfer and can_carry(connector, product, flow) {
        next = install(connector, product, end, to)
        price = chain.price + next.price
        open.push(Chain { price, length: chain.length + 1, last: next }, is_better)
      }
    }
  }

  none
}

fn trace_back(reached_by: Map<Connection, Chain>, to: Connection) -> List<Machine> {
  var machines = List<Machine>(), end = to
  while reached_by[end].last is some(machine) {
    machines.push(machine)
    end = machine.inlet
  }

  machines.reverse()
  machines
}
