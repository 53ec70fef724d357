fn machine(capacity: Speed, rejects: RejectRate = 0) -> Machine {
  Machine {
    role: :station("filler"),
    id: "F",
    name: "Filler",
    price: 100.25,
    capacity,
    rejects,
    inlet: Connection { height_mm: 900 },
    outlet: Connection { height_mm: 900 },
    utilities: Utilities { power_kw: 1 },
  }
}

fn item(capacity: Speed, rejects: RejectRate = 0, count: Count = 1) -> Item {
  Item { machine: machine(capacity, rejects), count }
}

fn line_of(take items: List<Item>, promised: Speed = 1) -> Line {
  Line.of(items, promised) else panic("the line should be valid")
}

expect Line.of([], 1) is none
expect line_of([item(10), item(10)]).subtotal() == 200.50

test "neighbors need the same height and the same transfer" {
  inlet = each(Connection { height_mm: 901 }, Connection { height_mm: 900, transfer: "cases" })
  misfit = Item { machine: Machine { ..machine(10), inlet }, count: 1 }
  expect Line.of([item(10), misfit], 10) is none
  expect Line.of([misfit, item(10)], 10) is not none
}

test "the promise has to survive a machine's own rejects and later ones" {
  items: List<Item> = [item(1_000, 10), item(5_000, 10)]
  expect Line.of(items, 810) is not none
  expect Line.of(items, 811) is none
}

test "the limit needn't be the machine with the lowest capacity" {
  line = line_of([item(1_000), item(5_000, 20), item(900)])
  expect line.limit() == Limit { output: 800, positions: [0] }
}

test "machines that tie all limit the line" {
  line = line_of([item(2_000), item(1_000, 10), item(900)])
  expect line.limit() == Limit { output: 900, positions: [1, 2] }
}

test "the intakes grow from the end of the line to its start" {
  line = line_of([item(2_000, 10), item(2_000), item(2_000, 10)], 810)
  expect line.required_intakes() == [1_000, 900, 900]
}

test "neighbors need the same number of branches" {
  expect Line.of([item(10, count: 2), item(10, count: each(1, 3))], 10) is none
  expect line_of([item(10, count: 2), item(10, count: 2)]).subtotal() == 401
}

test "an item's good output is rounded down once" {
  // Each of the two would give 9,949 alone.
  expect line_of([item(10_050, 1, count: 2)]).supported_by(0) == 19_899
  expect Line.of([item(10_050, 1, count: 2)], 19_900) is none
}

test "an item can take in more than any one machine" {
  line = line_of([item(1_000_000_000, 87.5, count: 8)], 1_000_000_000)
  expect line.required_intakes() == [8_000_000_000]
}

fn line_costing(prices: [Price]) -> Line {
  line_of(prices.map(price => Item { machine: Machine { ..machine(10), price }, count: 1 }))
}

test "a discount is rounded to the nearest cent, and half a cent goes to the customer" {
  expect line_costing([0.09]).discount(5) == 0
  expect line_costing([0.10]).discount(5) == 0.01
  expect line_costing([0.30]).discount(5) == 0.02
  expect line_costing([50]).total(99.99) == 0
  expect line_costing([50.01]).total(99.99) == 0.01
  expect line_costing([0]).total(99.99) == 0
}

test "a discount is rounded once, and not for each item" {
  expect line_costing([0.04, 0.03, 0.03]).discount(5) == 0.01
}

test "a discount is exact even if the cents times the rate don't fit in an Int" {
  dearest = Item { machine: Machine { ..machine(10), price: 100_000_000 }, count: 8 }
  long = Line { items: List.filled(20_000, dearest), promised: 1 }
  expect long.subtotal() == 16_000_000_000_000 and long.total(99.99) == 1_600_000_000
}
