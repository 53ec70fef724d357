fn machine(capacity: Speed, rejects: RejectRate = 0) -> Machine {
  Machine {
    role: :station("filler"),
    id: "F",
    name: "Filler",
    price: 100.25,
    capacity,
    rejects,
    inlet: Connection { height_mm: 900 },
    outlet: Connection { height_mm: 900 },
    utilities: Utilities { power_kw: 1 },
  }
}

fn line_of(take machines: List<Machine>, promised: Speed = 1) -> Line {
  Line.of(machines, promised) else panic("the line should be valid")
}

expect Line.of([], 1) is none
expect line_of([machine(10), machine(10)]).total() == 200.50

test "neighbors need the same height and the same transfer" {
  inlet = each(Connection { height_mm: 901 }, Connection { height_mm: 900, transfer: "cases" })
  expect Line.of([machine(10), Machine { ..machine(10), inlet }], 10) is none
  expect Line.of([Machine { ..machine(10), inlet }, machine(10)], 10) is not none
}

test "the promise has to survive a machine's own rejects and later ones" {
  machines: List<Machine> = [machine(1_000, 10), machine(5_000, 10)]
  expect Line.of(machines, 810) is not none
  expect Line.of(machines, 811) is none
}

test "the limit needn't be the machine with the lowest capacity" {
  line = line_of([machine(1_000), machine(5_000, 20), machine(900)])
  expect line.limit() == Limit { output: 800, positions: [0] }
}

test "machines that tie all limit the line" {
  line = line_of([machine(2_000), machine(1_000, 10), machine(900)])
  expect line.limit() == Limit { output: 900, positions: [1, 2] }
}

test "the intakes grow from the end of the line to its start" {
  line = line_of([machine(2_000, 10), machine(2_000), machine(2_000, 10)], 810)
  expect line.required_intakes() == [1_000, 900, 900]
}
