// Phrases that the summary and the documents share.
import ./catalog { Eur }
import ./line { Item, Line }
import ./order { DiscountRate, Order }
import ./quote { Extra, Quote }

pub fn euros(amount: Eur) -> Text { "{amount.text().with_commas()} EUR" }

pub fn role(item: Item) -> Text {
  match item.machine.role {
    :station(station) => station
    :connector(kind) => kind.name
    :junction(kind, _) => kind.name
  }
}

pub fn model(item: Item) -> Text {
  if item.count == 1 { item.machine.id } else { "{item.count} × {item.machine.id}" }
}

pub fn item_name(item: Item) -> Text { "{role(item)} {model(item)}" }

// A row below a line's items. Only the discount's has a percentage.
pub data TotalRow { label: Text, percent: Text = "", amount: Eur, is_total: Bool = false }

pub fn total_rows(line: Line, rate: DiscountRate) -> List<TotalRow> {
  claim if rate > 0 {
    result.size == 3 and result[0].amount + result[1].amount == result[2].amount
  }

  total = TotalRow { label: "Total", amount: line.total(rate), is_total: true }
  if rate == 0 { return [total] }
  [
    TotalRow { label: "Subtotal", amount: line.subtotal() },
    TotalRow { label: "Discount", percent: "{rate} %", amount: -line.discount(rate) },
    total,
  ]
}

pub fn extra_name(extra: Extra, order: Order) -> Text {
  if extra.positions is [position] { return station_name(order, position) }
  has_all = extra.positions.size == order.stations.count(wish => wish.optional)
  if has_all { "all extras together" } else { "all priced extras together" }
}

// Returns one paragraph for each.
pub fn impossible_extras(quote: Quote) -> List<Text> {
  quote.impossible.map(extra => {
    name = station_name(quote.order, extra.position)
    refusal = "The optional {name} can't be added to the base line: {extra.reason.message()}."
    partner = station_name(quote.order, extra.partner else return refusal)
    "{refusal} It can be added along with the optional {partner}."
  })
}

// A station that the order lists more than once is numbered, as in "labeler no. 2".
fn station_name(order: Order, position: Size) -> Text {
  name = order.stations[position].station
  if order.stations.count(wish => wish.station == name) == 1 { return name }
  "{name} no. {order.stations[..position].count(wish => wish.station == name) + 1}"
}

pub fn limit(line: Line) -> Text {
  found = line.limit()
  names = found.positions.map(at => "the {item_name(line.items[at])} (item {at + 1})")
  "Output is limited to {found.output.with_commas()} per hour by {names.join(" and ")}."
}

expect euros(1_234_567.5) == "1,234,567.50 EUR"
expect euros(-750) == "-750.00 EUR"
