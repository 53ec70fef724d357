// The technical sheet: how the machines connect, how they were sized, and which limits the output.
import markup
import /src/catalog { Connection, Count }
import /src/line { Line }
import /src/quote { Quote }
import /src/wording
import ./layout { Column, Row }

const columns: List<Column> = [
  :numbers("Item"),
  :words("Machine"),
  :numbers("Inlet"),
  :numbers("Outlet"),
  :numbers("Rejects"),
  :numbers("Required intake"),
  :numbers("Capacity"),
  :numbers("Supported output"),
]

const legend: Html = """
  <p>Rates are in products per hour. A machine's required intake is what it has to take in for the
  promised output, and its capacity is the most that it can. Its supported output is what's left of
  that capacity at the end of the line, after its own rejects and all later ones.</p>

  """

fn connection(end: Connection, branches: Count) -> Text {
  third_line = if branches == 1 { "" } else { "\n{branches} branches" }
  "{end.height_mm} mm\n{end.transfer}{third_line}"
}

fn sheet(sized: Line) -> Html {
  limiting = sized.limit().positions
  intakes = sized.required_intakes()
  var rows = List<Row>()
  for at, item in sized.items {
    cells: List<Text> = [
      "{at + 1}",
      wording.item_name(item),
      connection(item.machine.inlet, item.inlet_branches()),
      connection(item.machine.outlet, item.outlet_branches()),
      "{item.machine.rejects} %",
      intakes[at].with_commas(),
      item.capacity().with_commas(),
      sized.supported_by(at).with_commas(),
    ]
    rows.push(Row { cells, is_marked: limiting.has(at) })
  }

  "<p><strong>{wording.limit(sized)}</strong></p>\n{layout.grid(columns, rows)}"
}

pub fn page(quote: Quote) -> Html {
  layout.page("Technical sheet", quote, [legend, layout.section_per_line(quote, sheet)])
}
