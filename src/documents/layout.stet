// The page and the tables that all the documents are made of.
import markup
import /src/line { Line }
import /src/quote { Quote }
import /src/wording

const style: Html = embed "style.html"

pub type Column = words(Text) | numbers(Text)

// A marked row stands out, as a total does.
pub data Row { cells: List<Text>, is_marked: Bool = false }

fn Column.heading(self) -> Html {
  match self {
    :words(title) => "<th>{title}</th>"
    :numbers(title) => "<th class='number'>{title}</th>"
  }
}

fn Column.cell(self, text: Str) -> Html {
  match self {
    :words(_) => "<td>{text}</td>"
    :numbers(_) => "<td class='number'>{text}</td>"
  }
}

fn Row.html(self, columns: [Column]) -> Html {
  require @cells.size == columns.size

  cells = List.filled_by(columns.size, at => columns[at].cell(@cells[at]))
  if @is_marked { "<tr class='marked'>{cells}</tr>\n" } else { "<tr>{cells}</tr>\n" }
}

pub fn grid(columns: [Column], rows: [Row]) -> Html {
  headings = columns.map(column => column.heading())
  body = rows.map(row => row.html(columns))
  "<table>\n<thead><tr>{headings}</tr></thead>\n<tbody>\n{body}</tbody>\n</table>\n"
}

// Returns a section for the base line, and one for each other line that the offer prices.
pub fn section_per_line(quote: Quote, describe: fn(Line) -> Html) -> Html {
  var sections: List<Html> = ["<h2>Base line</h2>\n{describe(quote.base)}"]
  for extra in quote.priced_extras() {
    sections.push("<h2>With {wording.extra_name(extra, quote.order)}</h2>\n{describe(extra.line)}")
  }

  "{sections}"
}

pub fn page(title: Str, quote: Quote, body: [Html]) -> Html {
  order = quote.order
  """
    <!doctype html>
    <html lang="en">
    <head>
    <meta charset="utf-8">
    <title>{title} {order.offer_number}</title>
    {style}</head>
    <body>
    <p>{quote.supplier}</p>
    <h1>{title}</h1>
    <dl>
    <dt>Offer number</dt><dd>{order.offer_number}</dd>
    <dt>Date</dt><dd>{order.date}</dd>
    <dt>Customer</dt><dd>{order.customer}</dd>
    <dt>Product</dt><dd>{order.product}</dd>
    <dt>Promised output</dt><dd>{quote.base.promised.with_commas()} good products per hour</dd>
    </dl>
    {body}</body>
    </html>

    """
}
