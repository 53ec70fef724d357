// The utilities list: what the customer's site has to supply to each machine, and in all.
import markup
import /src/catalog { Quantity }
import /src/line { Line, Machine }
import /src/quote { Quote }
import /src/wording
import ./layout { Column, Row }

const columns: List<Column> = [
  :numbers("Item"),
  :words("Machine"),
  :numbers("Power (kW)"),
  :numbers("Compressed air (Nl/min)"),
  :numbers("Water (l/h)"),
]

const legend: Html = "<p>Totals are for all machines running at once, at their rated use.</p>\n"

fn amount(quantity: Quantity) -> Text { quantity.text().without_trailing_zeros().with_commas() }

fn amounts(machines: [Machine]) -> List<Text> {
  [
    amount(machines.sum(machine => machine.utilities.power_kw)),
    amount(machines.sum(machine => machine.utilities.air_nl_per_min)),
    amount(machines.sum(machine => machine.utilities.water_l_per_hour)),
  ]
}

fn list(supplied: Line) -> Html {
  var rows = List<Row>()
  for at, machine in supplied.machines {
    rows.push(Row { cells: ["{at + 1}", wording.machine_name(machine)] + amounts([machine]) })
  }

  rows.push(Row { cells: ["", "Total"] + amounts(supplied.machines), is_marked: true })
  layout.grid(columns, rows)
}

pub fn page(quote: Quote) -> Html {
  layout.page("Utilities list", quote, [legend, layout.section_per_line(quote, list)])
}
