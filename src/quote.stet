// Prices an order. An extra is priced by planning the whole line again with it.
import ./catalog { Catalog, Eur, Price }
import ./line {
  Line, Machine, cents, cents_on_all_branches, cents_to_pay, has_stations, quantity,
  quantity_on_all_branches,
}
import ./listing { are_listed, keeps_row_limit }
import ./no_line { NoLine }
import ./order { DiscountRate, Order, Wish, expected_stations }
import ./planner { Planner }

// The line with one or more extras, and how it differs from the base line.
pub data Extra {
  positions: List<Size>,  // Of its optional stations, among the order's.
  line: Line,
  price: Eur,  // It's negative if the extra saves more than it costs, as by replacing a conveyor.
  discount: Eur,  // What has been taken off the price. It can be negative too.
  added: List<Machine>,
  removed: List<Machine>,
}

// An optional station that the catalog has, but that can't be added to the base line alone.
pub data ImpossibleExtra {
  position: Size,
  reason: NoLine,
  partner: Size? = none,  // The position of the first priced extra that it can be added along with.
}

// All the priced extras at once. Each may be possible alone when they aren't together.
pub type Together = fewer_than_two | priced(Extra) | impossible(NoLine)

pub type Quote {
  pub readonly supplier: Text,
  pub readonly order: Order,
  pub readonly base: Line,
  pub readonly extras: List<Extra>,
  pub readonly impossible: List<ImpossibleExtra>,
  pub readonly together: Together,
}
  claim @base.promised == @order.target_per_hour
  claim every extra in @extras { is_fair(extra, @base, @order.discount_percent) }
  claim if @together is :priced(extra) { is_fair(extra, @base, @order.discount_percent) }
  // Each line has the stations that its name says.
  claim is_ordered(@base, @order, [])
  claim every extra in @extras { is_ordered(extra.line, @order, extra.positions) }
  claim if @together is :priced(extra) {
    extra.positions == @extras.flat_map(alone => alone.positions)
      and is_ordered(extra.line, @order, extra.positions)
  }
  // Each optional station is either priced or impossible, and several priced ones are also tried
  // together.
  claim are_one_each(@extras, @impossible, @order.stations)
  claim (@together is :fewer_than_two) == (@extras.size < 2)

spec fn is_ordered(line: Line, order: Order, positions: [Size]) -> Bool {
  has_stations(line.items, expected_stations(order.stations, positions))
}

// Between them, the two lists have each optional station once and nothing else.
spec fn are_one_each(extras: [Extra], impossible: [ImpossibleExtra], wishes: [Wish]) -> Bool {
  priced = extras.map(extra => if extra.positions is [chosen] { Int(chosen) } else { -1 })
  left_out = impossible.map(extra => Int(extra.position))
  are_in_sequence(priced, wishes.size)
    and are_in_sequence(left_out, wishes.size)
    and every at, wish in wishes {
      wish.optional == (priced.has(at) or left_out.has(at))
        and not (priced.has(at) and left_out.has(at))
    }
}

spec fn are_in_sequence(positions: [Int], station_count: Int) -> Bool {
  every at, position in positions {
    0 <= position < station_count and (at == 0 or positions[at - 1] < position)
  }
}

// Making the listed changes to the base line gives the extra's line, and none undoes another.
spec fn lists_the_changes(extra: Extra, base: Line) -> Bool {
  every article: (Text, Price) {
    added = quantity(extra.added, article)
    removed = quantity(extra.removed, article)
    quantity_on_all_branches(base.items, article) + added - removed
        == quantity_on_all_branches(extra.line.items, article)
      and (added == 0 or removed == 0)
  }
}

// The price is the difference in the totals, the listed changes less the discount add up to it, and
// the customer is promised the same output. The discount is less than a cent from its percentage.
spec fn is_fair(extra: Extra, base: Line, rate: DiscountRate) -> Bool {
  catalog_price = cents(extra.added) - cents(extra.removed)
  cents_to_pay(cents_on_all_branches(base.items), rate) + extra.price.units
      == cents_to_pay(cents_on_all_branches(extra.line.items), rate)
    and extra.price.units == catalog_price - extra.discount.units
    and -10_000 < extra.discount.units * 10_000 - catalog_price * rate.units < 10_000
    and lists_the_changes(extra, base)
    and extra.line.promised == base.promised
}

fn compare(base: Line, take extended: Line, positions: [Size], rate: DiscountRate) -> Extra {
  require extended.promised == base.promised
  claim is_fair(result, base, rate)
  claim result.line == old extended and result.positions == positions

  (before, after) = (base.machines(), extended.machines())
  var added = List<Machine>(), removed = copy before
  for at, machine in after {
    invariant cents(added) - cents(removed) == cents(after[..at]) - cents(before)
    invariant every article: (Text, Price) {
      quantity(added, article) - quantity(removed, article)
        == quantity(after[..at], article) - quantity(before, article)
    }

    invariant every article: (Text, Price) {
      quantity(added, article) == 0 or quantity(removed, article) == 0
    }

    match removed.find_where(other => other.id == machine.id and other.price == machine.price) {
      some(kept) => _ = removed.remove(kept)
      none => added.push(machine)
    }
  }

  // Rounding the extra's own discount could leave its price a cent away from the change in totals.
  price = extended.total(rate) - base.total(rate)
  discount = extended.discount(rate) - base.discount(rate)
  Extra { positions, line: extended, price, discount, added, removed }
}

spec fn follows_catalog(line: Line, catalog: Catalog, product: Str) -> Bool {
  are_listed(line.items, catalog, product) and keeps_row_limit(line.items, catalog)
}

fn plan(edit planner: Planner, order: Order, positions: [Size]) -> Line {
  claim if succeeds { is_ordered(result, order, positions) }
  claim if succeeds { follows_catalog(result, planner.catalog, planner.product) }

  planner.cheapest_line(order.stations_with(positions))
}

// An optional station that isn't in the catalog is likely a misspelling, so it refuses the order.
pub data UnknownExtra { station: Text }

spec fn all_lines_follow_catalog(quote: Quote, catalog: Catalog) -> Bool {
  product = quote.order.product
  follows_catalog(quote.base, catalog, product)
    and every extra in quote.extras { follows_catalog(extra.line, catalog, product) }
    and if quote.together is :priced(all) { follows_catalog(all.line, catalog, product) }
}

pub fn Quote.new(catalog: Catalog, order: Order) -> Quote {
  claim if succeeds {
    result.order == order and result.supplier == catalog.supplier
  }

  claim if succeeds { all_lines_follow_catalog(result, catalog) }

  var planner = Planner(catalog, order.product, order.target_per_hour)
  base = plan(edit planner, order, [])

  var extras = List<Extra>(), impossible = List<ImpossibleExtra>()
  for position, wish in order.stations {
    invariant are_one_each(extras, impossible, order.stations[..position])

    // Each line so far keeps what `plan` claimed of it.
    invariant every extra in extras { is_ordered(extra.line, order, extra.positions) }
    invariant every extra in extras { follows_catalog(extra.line, catalog, order.product) }

    if not wish.optional { continue }
    extended = plan(edit planner, order, [position]) catch reason {
      if reason is :unknown_station(station) { fail UnknownExtra { station } }
      impossible.push(ImpossibleExtra { position, reason })
      continue
    }

    extras.push(compare(base, extended, [position], order.discount_percent))
  }

  priced = extras.flat_map(extra => extra.positions)

  // A partner is worth trying even if a station is too slow, since it may make room for a model
  // with fewer rejects.
  for edit extra in impossible {
    position = extra.position
    extra.partner =
      priced.first_where(other => planner.has_line(order.stations_with([position, other])))
  }

  var together = Together.fewer_than_two
  if priced.size >= 2 {
    together = Together.priced(
      compare(base, plan(edit planner, order, priced), priced, order.discount_percent)
    ) catch reason {
      Together.impossible(reason)
    }
  }

  Quote { supplier: catalog.supplier, order, base, extras, impossible, together }
}

// Returns each extra alone, and then all of them together if that has a price.
pub fn Quote.priced_extras(self) -> List<read Extra> {
  var priced = List<read Extra>()
  for extra in @extras { priced.push(extra) }
  if @together is :priced(extra) { priced.push(extra) }
  priced
}
