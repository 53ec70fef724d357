// What the sales engineer sees in the terminal.
import printf
import unicode
import ./line { Line }
import ./order { DiscountRate }
import ./quote { Extra, Quote }
import ./wording { euros }

fn line_table(base: Line, rate: DiscountRate) -> Text {
  var rows: List<List<Text>> = [["Item", "Function", "Model", "Supports/h", "Price"]]
  for at, item in base.items {
    supported = base.supported_by(at).with_commas()
    rows.push(["{at + 1}", wording.role(item), wording.model(item), supported, euros(item.price())])
  }

  for row in wording.total_rows(base, rate) {
    rows.push(["", row.label, row.percent, "", euros(row.amount)])
  }

  unicode.format_table(rows, [:right, :left, :left, :right, :right])
}

fn extra_row(extra: Extra, quote: Quote) -> List<Text> {
  total = extra.line.total(quote.order.discount_percent)
  [wording.extra_name(extra, quote.order), euros(extra.price), euros(total)]
}

fn extras_table(quote: Quote) -> Text {
  var rows: List<List<Text>> = [["Extra", "Price", "Total with it"]]
  for extra in quote.priced_extras() { rows.push(extra_row(extra, quote)) }

  prices = unicode.format_table(rows, [:left, :right, :right])
  :impossible(reason) = quote.together else return prices
  prices + sentence("The extras can't all be combined: {reason.message()}.")
}

fn sentence(text: Str) -> Text { "{printf.replace_control_chars(text)}\n" }

pub fn text(quote: Quote) -> Text {
  order = quote.order
  promise = "Promised: {quote.base.promised.with_commas()} per hour of {order.product}."
  var parts: List<Text> = [
    sentence("Offer {order.offer_number} for {order.customer}"),
    line_table(quote.base, order.discount_percent),
    sentence(promise) + sentence(wording.limit(quote.base)),
  ]

  var extras = if quote.extras.is_empty() { "" } else { extras_table(quote) }
  for impossible in wording.impossible_extras(quote) { extras.add(sentence(impossible)) }
  if not extras.is_empty() { parts.push(extras) }
  parts.join("\n")
}
