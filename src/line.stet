// A production line. Only `Line.of` makes one, so every line that's offered keeps the claims below.
import ./catalog { Connection, ConnectorKind, Eur, Price, Utilities }
import ./flow { Flow, RejectRate, Speed, good_output, passing_share, whole }

pub type Role = station(Text) | connector(ConnectorKind)

// A model or a connector as it stands in a line, set up for the line's product.
pub data Machine {
  role: Role,
  id: Text,
  name: Text,
  price: Price,
  capacity: Speed,
  rejects: RejectRate,
  inlet: Connection,
  outlet: Connection,
  utilities: Utilities,
}

// The stations among these machines, in their order.
pub spec fn station_names(machines: [Machine]) -> [Text] {
  machines.flat_map(machine => if machine.role is :station(name) { [name] } else { [] })
}

pub type Line { pub readonly machines: List<Machine>, pub readonly promised: Speed }
  claim @machines.size > 0
  // Every neighboring pair has matching connections.
  claim every at in 1..@machines.size { @machines[at - 1].outlet == @machines[at].inlet }
  // Every machine supports the promised output, after its own rejects and all later ones.
  claim every at, machine in @machines { can_yield(machine.capacity, @machines[at..], @promised) }
  // It does so in whole products too.
  claim is_fast_enough(@machines, @promised)

// Whether `intake` products leave at least `output` good ones after these machines. It works in
// exact fractions, so it shares none of the code's rounding.
spec fn can_yield(intake: Int, machines: [Machine], output: Int) -> Bool {
  output * yield_denominator(machines) <= intake * yield_numerator(machines)
}

spec fn yield_numerator(machines: [Machine]) -> Int {
  last = machines.last() else return 1
  yield_numerator(machines[..machines.size - 1]) * passing_share(last.rejects)
}

spec fn yield_denominator(machines: [Machine]) -> Int {
  claim result >= 1

  if machines.size == 0 { 1 } else { yield_denominator(machines[..machines.size - 1]) * whole }
}

// What these machines leave of `intake`, if each one passes on only whole products.
spec fn whole_yield(intake: Int, machines: [Machine]) -> Int {
  first = machines.first() else return intake
  whole_yield(intake * passing_share(first.rejects) / whole, machines[1..])
}

spec fn is_fast_enough(machines: [Machine], output: Int) -> Bool {
  every at, machine in machines { whole_yield(machine.capacity, machines[at..]) >= output }
}

// Whether `needed` products, or any more, leave `output` good ones, and no fewer do.
spec fn is_least_intake(needed: Int, machines: [Machine], output: Int) -> Bool {
  every intake: Flow {
    (intake >= needed) == (whole_yield(intake, machines) >= output)
  }
}

// Returns how many of `intake` products are still good after these machines.
fn after_rejects(intake: Flow, machines: [Machine]) -> Flow {
  claim result == whole_yield(intake, machines)
  claim can_yield(intake, machines, result)
  claim not can_yield(intake, machines, result + machines.size + 1)

  var good: Flow = intake
  for at, machine in machines {
    // What's left still has the remaining machines to pass.
    invariant whole_yield(good, machines[at..]) == whole_yield(intake, machines)
    invariant can_yield(intake, machines[..at], good)
    invariant not can_yield(intake, machines[..at], good + at + 1)

    good = good_output(good, machine.rejects)
  }

  good
}

// Returns none unless the machines fit together and can keep the promise.
pub fn Line.of(take machines: List<Machine>, promised: Speed) -> Line? {
  claim if result is some(line) { line.machines == old machines and line.promised == promised }

  if machines.is_empty() { return none }
  for at, machine in machines {
    if at > 0 and machines[at - 1].outlet != machine.inlet { return none }
    if after_rejects(machine.capacity, machines[at..]) < promised { return none }
  }

  Line { machines, promised }
}

// Returns the good output at the end of the line that one machine can support at full capacity.
pub fn Line.supported_by(self, at: Size) -> Flow {
  require at < @machines.size
  claim result == whole_yield(@machines[at].capacity, @machines[at..])
  claim can_yield(@machines[at].capacity, @machines[at..], result)

  // Rounding loses at most one product for each machine.
  claim not can_yield(@machines[at].capacity, @machines[at..], result + @machines.size - at + 1)

  after_rejects(@machines[at].capacity, @machines[at..])
}

// The most that a line can put out, and the positions of all the machines that hold it to that.
pub data Limit { output: Flow, positions: List<Size> }

pub fn Line.limit(self) -> Limit {
  claim result.output >= @promised
  claim every at in 0..@machines.size { result.output <= @supported_by(at) }
  claim every at in 0..@machines.size {
    result.positions.has(at) == (@supported_by(at) == result.output)
  }

  claim result.positions.size > 0 and every at in result.positions { at < @machines.size }

  var limit = Limit { output: @supported_by(0), positions: [0] }
  for at in 1..@machines.size {
    output = @supported_by(at)
    if output < limit.output {
      limit = Limit { output, positions: [at] }
    } else if output == limit.output {
      limit.positions.push(at)
    }
  }

  limit
}

pub fn Line.total(self) -> Eur {
  claim result.units == @machines.sum(machine => machine.price.units)

  @machines.sum(machine => machine.price)
}

// Returns what each machine has to take in for the line to reach its promised output.
pub fn Line.required_intakes(self) -> List<Flow> {
  claim result.size == @machines.size
  claim every at, needed in result { is_least_intake(needed, @machines[at..], @promised) }

  // No machine is asked for more than it can take in.
  claim every at, needed in result { needed <= @machines[at].capacity }

  var intakes: List<Flow> = List.filled(@machines.size, 0), needed: Flow = @promised
  for at, machine in reverse @machines {
    invariant is_least_intake(needed, @machines[at..], @promised)

    needed = Flow.of(flow.required_intake(needed, machine.rejects))
      else panic("no machine has to take in more than its capacity")
    intakes[at] = needed
  }

  intakes
}
