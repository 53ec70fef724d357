// The offer: what the line costs, and what each extra changes.
import markup
import /src/line { Item, Line, Machine }
import /src/order { DiscountRate }
import /src/quote { Extra, Quote }
import /src/wording { euros }
import ./layout { Column, Row }

fn description(item: Item) -> Text {
  machine = item.machine
  if item.count == 1 { machine.name } else { "{machine.name}, {euros(machine.price)} each" }
}

fn line_prices(base: Line, rate: DiscountRate) -> Html {
  columns: List<Column> = [
    :numbers("Item"),
    :words("Function"),
    :words("Model"),
    :words("Description"),
    :numbers("Price"),
  ]
  var rows = List<Row>()
  for at, item in base.items {
    rows.push(Row {
      cells: [
        "{at + 1}",
        wording.role(item),
        wording.model(item),
        description(item),
        euros(item.price()),
      ],
    })
  }

  for row in wording.total_rows(base, rate) {
    cells: List<Text> = ["", row.label, row.percent, "", euros(row.amount)]
    rows.push(Row { cells, is_marked: row.is_total })
  }

  "<h2>Base line</h2>\n{layout.grid(columns, rows)}"
}

fn changes(verb: Str, machines: [Machine]) -> List<Text> {
  machines.group_by(machine => machine.id).map((id, alike) => {
    "{verb} {alike.size} × {id} {alike[0].name}: {euros(alike.sum(machine => machine.price))}"
  })
}

fn extra_row(extra: Extra, quote: Quote) -> Row {
  name = wording.extra_name(extra, quote.order)
  rate = quote.order.discount_percent
  var details = changes("Adds", extra.added) + changes("Removes", extra.removed)
  if rate > 0 { details.push("Discount {rate} %: {euros(-extra.discount)}") }
  Row { cells: [name, details.join("\n"), euros(extra.price), euros(extra.line.total(rate))] }
}

fn combination_note(quote: Quote) -> Html {
  match quote.together {
    :fewer_than_two => ""
    :priced(_) => """
      <p>Each price is for that extra alone. Extras affect each other, so their prices can't be
      added up. Please ask us for the price of any combination that isn't listed.</p>

      """
    :impossible(_) => """
      <p>Each price is for that extra alone. <strong>These extras can't all be combined in one
      line.</strong> Please ask us about any combination.</p>

      """
  }
}

fn extra_prices(quote: Quote) -> Html {
  columns: List<Column> = [
    :words("Extra"),
    :words("Changes to the base line"),
    :numbers("Price"),
    :numbers("Total with it"),
  ]
  rows = quote.priced_extras().map(extra => extra_row(extra, quote))
  "{layout.grid(columns, rows)}{combination_note(quote)}"
}

pub fn page(quote: Quote) -> Html {
  var body: List<Html> = [line_prices(quote.base, quote.order.discount_percent)]
  if quote.order.stations.any(wish => wish.optional) { body.push("<h2>Optional extras</h2>\n") }
  if not quote.extras.is_empty() { body.push(extra_prices(quote)) }
  for paragraph in wording.impossible_extras(quote) { body.push("<p>{paragraph}</p>\n") }
  body.push("<p>All prices are net, and exclude VAT.</p>\n")
  layout.page("Offer", quote, body)
}
