// Prices an order. An extra is priced by planning the whole line again with it.
import ./catalog { Catalog, Eur, Price }
import ./line { Line, Machine }
import ./order { Order, Selection }
import ./planner { NoLine }

// The line with one or more extras, and how it differs from the base line.
pub data Extra {
  selection: Selection,
  line: Line,
  price: Eur,  // It's negative if the extra saves more than it costs, as by replacing a conveyor.
  added: List<Machine>,
  removed: List<Machine>,
}

// All the extras at once. Each may be possible alone when they aren't together.
pub type Together = fewer_than_two | priced(Extra) | impossible(NoLine)

pub type Quote {
  pub readonly supplier: Text,
  pub readonly order: Order,
  pub readonly base: Line,
  pub readonly extras: List<Extra>,
  pub readonly together: Together,
}
  claim @base.promised == @order.target_per_hour
  claim every extra in @extras { is_fair(extra, @base) }
  claim if @together is :priced(extra) { is_fair(extra, @base) }

spec fn cents(machines: [Machine]) -> Int { machines.sum(machine => machine.price.units) }

// Machines are the same article wherever they stand, and whatever heights they're set to.
spec fn quantity(machines: [Machine], article: (Text, Price)) -> Int {
  machines.count(machine => (machine.id, machine.price) == article)
}

// Making the listed changes to the base line gives the extra's line, and none undoes another.
spec fn lists_the_changes(extra: Extra, base: Line) -> Bool {
  every article: (Text, Price) {
    added = quantity(extra.added, article)
    removed = quantity(extra.removed, article)
    quantity(base.machines, article) + added - removed == quantity(extra.line.machines, article)
      and (added == 0 or removed == 0)
  }
}

// The price is the difference in the totals, the listed changes add up to it, and the customer is
// promised the same output.
spec fn is_fair(extra: Extra, base: Line) -> Bool {
  cents(base.machines) + extra.price.units == cents(extra.line.machines)
    and extra.price.units == cents(extra.added) - cents(extra.removed)
    and lists_the_changes(extra, base)
    and extra.line.promised == base.promised
}

fn compare(base: Line, take extended: Line, selection: Selection) -> Extra {
  require extended.promised == base.promised
  claim is_fair(result, base)

  var added = List<Machine>(), removed = copy base.machines
  for at, machine in extended.machines {
    invariant cents(added) - cents(removed) == cents(extended.machines[..at]) - cents(base.machines)
    invariant every article: (Text, Price) {
      quantity(added, article) - quantity(removed, article)
        == quantity(extended.machines[..at], article) - quantity(base.machines, article)
    }

    invariant every article: (Text, Price) {
      quantity(added, article) == 0 or quantity(removed, article) == 0
    }

    match removed.find_where(other => other.id == machine.id and other.price == machine.price) {
      some(kept) => _ = removed.remove(kept)
      none => added.push(machine)
    }
  }

  price = extended.total() - base.total()
  Extra { selection, line: extended, price, added, removed }
}

fn plan(catalog: Catalog, order: Order, selection: Selection) -> Line {
  planner.cheapest_line(
    catalog,
    order.stations_with(selection),
    order.product,
    order.target_per_hour,
  )
}

pub data ImpossibleExtra { station: Text, reason: NoLine }

pub fn Quote.new(catalog: Catalog, order: Order) -> Quote {
  base = plan(catalog, order, :no_extras)

  var extras = List<Extra>()
  for position, wish in order.stations {
    if not wish.optional { continue }
    extended = plan(catalog, order, :only(position)) catch reason {
      fail ImpossibleExtra { station: wish.station, reason }
    }

    extras.push(compare(base, extended, :only(position)))
  }

  var together = Together.fewer_than_two
  if extras.size >= 2 {
    together = Together.priced(
      compare(base, plan(catalog, order, :all_extras), :all_extras)
    ) catch reason {
      Together.impossible(reason)
    }
  }

  Quote { supplier: catalog.supplier, order, base, extras, together }
}

// Returns each extra alone, and then all of them together if that has a price.
pub fn Quote.priced_extras(self) -> List<Extra> {
  if @together is :priced(extra) { @extras + [extra] } else { @extras }
}
