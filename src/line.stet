// A production line. Only `Line.of` makes one, so every line that's offered keeps the claims below.
import ./catalog {
  Article, Branches, Connection, ConnectorKind, Count, Eur, JunctionKind, Price, Utilities,
}
import ./flow { Flow, RejectRate, Speed, good_output, passing_share, whole }
import ./order { DiscountRate, Wish }

pub type Role = station(Text) | connector(ConnectorKind) | junction(JunctionKind, in_use: Branches)

// A model, a connector or a junction as it stands in a line, set up for the line's product.
pub data Machine {
  role: Role,
  id: Text,
  name: Text,
  price: Price,
  capacity: Speed,
  rejects: RejectRate,
  inlet: Connection,
  outlet: Connection,
  utilities: Utilities,
}

// Returns none if the article doesn't handle the product.
pub fn Machine.of(
  article: Article,
  product: Str,
  take role: Role,
  take inlet: Connection,
  take outlet: Connection,
  rejects: RejectRate = 0,
) -> Machine? {
  capacity = try article.capacity(product)
  Machine {
    role,
    id: article.id,
    name: article.name,
    price: article.price_eur,
    capacity,
    rejects,
    inlet,
    outlet,
    utilities: article.utilities,
  }
}

// One machine, or several alike that stand side by side, each on its own branch.
pub data Item { machine: Machine, count: Count }

pub fn Item.capacity(self) -> Flow { @count * @machine.capacity }

pub fn Item.price(self) -> Eur { @machine.price * @count }

pub fn Item.inlet_branches(self) -> Count {
  if @machine.role is :junction(:merger, in_use) { in_use } else { @count }
}

pub fn Item.outlet_branches(self) -> Count {
  if @machine.role is :junction(:splitter, in_use) { in_use } else { @count }
}

pub spec fn is_station_for(item: Item, wish: Wish) -> Bool {
  item.machine.role is :station(name)
    and name == wish.station
    and item.count <= wish.max_side_by_side
}

pub spec fn stations_among(items: [Item]) -> [Item] {
  items.filter(item => item.machine.role is :station(_))
}

// The stations among these items are just the ones that were asked for, in their order.
pub spec fn has_stations(items: [Item], wishes: [Wish]) -> Bool {
  stations = stations_among(items)
  stations.size == wishes.size and every at, wish in wishes { is_station_for(stations[at], wish) }
}

pub type Line { pub readonly items: List<Item>, pub readonly promised: Speed }
  claim @items.size > 0
  // Every neighboring pair has matching connections.
  claim every at in 1..@items.size { @items[at - 1].machine.outlet == @items[at].machine.inlet }
  claim every at in 1..@items.size {
    @items[at - 1].outlet_branches() == @items[at].inlet_branches()
  }
  // Every item supports the promised output, after its own rejects and all later ones.
  claim every at, item in @items { can_yield(item.capacity(), @items[at..], @promised) }
  // It does so in whole products too.
  claim is_fast_enough(@items, @promised)

// Whether `intake` products leave at least `output` good ones after these items. It works in
// exact fractions, so it shares none of the code's rounding.
spec fn can_yield(intake: Int, items: [Item], output: Int) -> Bool {
  output * yield_denominator(items) <= intake * yield_numerator(items)
}

spec fn yield_numerator(items: [Item]) -> Int {
  last = items.last() else return 1
  yield_numerator(items[..items.size - 1]) * passing_share(last.machine.rejects)
}

spec fn yield_denominator(items: [Item]) -> Int {
  claim result >= 1

  if items.size == 0 { 1 } else { yield_denominator(items[..items.size - 1]) * whole }
}

// What these items leave of `intake`, if each one passes on only whole products.
spec fn whole_yield(intake: Int, items: [Item]) -> Int {
  first = items.first() else return intake
  whole_yield(intake * passing_share(first.machine.rejects) / whole, items[1..])
}

spec fn is_fast_enough(items: [Item], output: Int) -> Bool {
  every at, item in items { whole_yield(item.capacity(), items[at..]) >= output }
}

// Whether `needed` products, or any more, leave `output` good ones, and no fewer do.
spec fn is_least_intake(needed: Int, items: [Item], output: Int) -> Bool {
  every intake: Flow { (intake >= needed) == (whole_yield(intake, items) >= output) }
}

// Returns how many of `intake` products are still good after these items.
fn after_rejects(intake: Flow, items: [Item]) -> Flow {
  claim result == whole_yield(intake, items)
  claim can_yield(intake, items, result)
  claim not can_yield(intake, items, result + items.size + 1)

  var good: Flow = intake
  for at, item in items {
    // What's left still has the remaining items to pass.
    invariant whole_yield(good, items[at..]) == whole_yield(intake, items)
    invariant can_yield(intake, items[..at], good)
    invariant not can_yield(intake, items[..at], good + at + 1)

    good = good_output(good, item.machine.rejects)
  }

  good
}

// Returns none unless the items fit together and can keep the promise.
pub fn Line.of(take items: List<Item>, promised: Speed) -> Line? {
  claim if result is some(line) { line.items == old items and line.promised == promised }

  if items.is_empty() { return none }
  for at, item in items {
    invariant every done in 0..at { can_yield(items[done].capacity(), items[done..], promised) }

    if at > 0 and items[at - 1].machine.outlet != item.machine.inlet { return none }
    if at > 0 and items[at - 1].outlet_branches() != item.inlet_branches() { return none }
    if after_rejects(item.capacity(), items[at..]) < promised { return none }
  }

  Line { items, promised }
}

// Returns the good output at the end of the line that one item can support at full capacity.
pub fn Line.supported_by(self, at: Size) -> Flow {
  require at < @items.size
  claim result == whole_yield(@items[at].count * @items[at].machine.capacity, @items[at..])
  claim can_yield(@items[at].capacity(), @items[at..], result)

  // Rounding loses at most one product for each item.
  claim not can_yield(@items[at].capacity(), @items[at..], result + @items.size - at + 1)

  after_rejects(@items[at].capacity(), @items[at..])
}

// The most that a line can put out, and the positions of all the items that hold it to that.
pub data Limit { output: Flow, positions: List<Size> }

pub fn Line.limit(self) -> Limit {
  claim result.output >= @promised
  claim every at in 0..@items.size { result.output <= @supported_by(at) }
  claim every at in 0..@items.size {
    result.positions.has(at) == (@supported_by(at) == result.output)
  }

  claim result.positions.size > 0 and every at in result.positions { at < @items.size }

  var limit = Limit { output: @supported_by(0), positions: [0] }
  for at in 1..@items.size {
    output = @supported_by(at)
    if output < limit.output {
      limit = Limit { output, positions: [at] }
    } else if output == limit.output {
      limit.positions.push(at)
    }
  }

  limit
}

pub fn Line.subtotal(self) -> Eur {
  claim result.units == cents_on_all_branches(@items)

  @items.sum(item => item.price())
}

// It's rounded once for the whole line, and half a cent goes to the customer.
pub fn Line.discount(self, rate: DiscountRate) -> Eur {
  claim result.units == cents_off(cents_on_all_branches(@items), rate)
  claim 0 <= result.units <= cents_on_all_branches(@items)

  @subtotal().mul_div(rate.units, whole, :half_up) else panic("a discount is at most the subtotal")
}

pub fn Line.total(self, rate: DiscountRate) -> Eur {
  claim result.units == cents_to_pay(cents_on_all_branches(@items), rate)

  @subtotal() - @discount(rate)
}

pub spec fn cents_off(subtotal: Int, rate: DiscountRate) -> Int {
  // It's the nearest cent, and the higher of two that are equally near.
  claim -5_000 < result * 10_000 - subtotal * rate.units <= 5_000

  (subtotal * rate.units + 5_000).floor_div(10_000)
}

pub spec fn cents_to_pay(subtotal: Int, rate: DiscountRate) -> Int {
  subtotal - cents_off(subtotal, rate)
}

// This is why the search for the cheapest line can ignore the discount.
pub proof fn cheaper_line_never_costs_more(cheaper: Int, dearer: Int, rate: DiscountRate) {
  require cheaper <= dearer
  claim cents_to_pay(cheaper, rate) <= cents_to_pay(dearer, rate)
}

pub spec fn cents(machines: [Machine]) -> Int { machines.sum(machine => machine.price.units) }

// Machines are the same article wherever they stand, and however they're set up.
pub spec fn quantity(machines: [Machine], article: (Text, Price)) -> Int {
  machines.count(machine => (machine.id, machine.price) == article)
}

pub spec fn cents_on_all_branches(items: [Item]) -> Int {
  items.sum(item => item.count * item.machine.price.units)
}

pub spec fn quantity_on_all_branches(items: [Item], article: (Text, Price)) -> Int {
  items.sum(item => if (item.machine.id, item.machine.price) == article {
    Int(item.count)
  } else {
    0
  })
}

// Returns every machine on every branch.
pub fn Line.machines(self) -> List<Machine> {
  claim cents(result) == cents_on_all_branches(@items)
  claim every article: (Text, Price) {
    quantity(result, article) == quantity_on_all_branches(@items, article)
  }

  @items.flat_map(item => List.filled(item.count, item.machine))
}

// Returns what each item has to take in for the line to reach its promised output.
pub fn Line.required_intakes(self) -> List<Flow> {
  claim result.size == @items.size
  claim every at, needed in result { is_least_intake(needed, @items[at..], @promised) }

  // No item is asked for more than it can take in.
  claim every at, needed in result { needed <= @items[at].capacity() }

  var intakes: List<Flow> = List.filled(@items.size, 0), needed: Flow = @promised
  for at, item in reverse @items {
    invariant is_least_intake(needed, @items[at..], @promised)

    needed = Flow.of(flow.required_intake(needed, item.machine.rejects))
      else panic("no item has to take in more than its capacity")
    intakes[at] = needed
  }

  intakes
}
