// The utilities list: what the customer's site has to supply to each machine, and in all.
import markup
import /src/catalog { Quantity }
import /src/line { Item, Line }
import /src/quote { Quote }
import /src/wording
import ./layout { Column, Row }

const columns: List<Column> = [
  :numbers("Item"),
  :words("Machine"),
  :numbers("Power (kW)"),
  :numbers("Compressed air (Nl/min)"),
  :numbers("Water (l/h)"),
]

const legend: Html = "<p>Totals are for all machines running at once, at their rated use.</p>\n"

fn amount(quantity: Quantity) -> Text { quantity.text().without_trailing_zeros().with_commas() }

fn amounts(items: [Item]) -> List<Text> {
  [
    amount(items.sum(item => item.machine.utilities.power_kw * item.count)),
    amount(items.sum(item => item.machine.utilities.air_nl_per_min * item.count)),
    amount(items.sum(item => item.machine.utilities.water_l_per_hour * item.count)),
  ]
}

fn list(supplied: Line) -> Html {
  var rows = List<Row>()
  for at, item in supplied.items {
    rows.push(Row { cells: ["{at + 1}", wording.item_name(item)] + amounts([item]) })
  }

  rows.push(Row { cells: ["", "Total"] + amounts(supplied.items), is_marked: true })
  layout.grid(columns, rows)
}

pub fn page(quote: Quote) -> Html {
  layout.page("Utilities list", quote, [legend, layout.section_per_line(quote, list)])
}
