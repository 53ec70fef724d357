import /src/catalog
import /src/page_reader { readable }
import /src/samples {
  catalog_json, example_order, glass_order_json, order_json, palletizer_catalog, quote_for,
  twin_fillers, unbranched_unlimited_catalog, with_discount,
}

fn offer_for(order_text: Str) -> Text {
  readable(page(quote_for(unbranched_unlimited_catalog, order_text)))
}

test "says who offers what to whom" {
  expected = """
    Müller Verpackungstechnik GmbH
    Offer

    Offer numberA-2027-014
    Date2027-01-07
    CustomerSchwarzwälder Quellen GmbH &amp; Co. KG
    ProductPET 0.5 l
    """
  expect offer_for(order_json).contains(expected)
}

test "lists the line, its total and the promise" {
  text = offer_for(order_json)
  expect text.contains("12,000 good products per hour")
  expect text.contains("\n2|filler|FL-12|Filler, 24 valves|186,000.00 EUR|\n")
  expect text.contains("\n12|adapter|LD-3|Lane divider|17,200.00 EUR|\n")
  expect text.contains("\n|Total|||512,150.00 EUR|\n")
}

test "says what makes up an extra's price" {
  expected = """
    checkweigher|Adds 1 × IC-150 Incline conveyor, 2 m: 6,400.00 EUR
    Adds 1 × FL-18 Filler, 36 valves: 243,000.00 EUR
    Adds 1 × CW-20 Checkweigher with pusher: 21,500.00 EUR
    Adds 4 × TP-30 Roller transfer plate, 0.5 m: 3,400.00 EUR
    Removes 1 × FL-12 Filler, 24 valves: 186,000.00 EUR|88,300.00 EUR|600,450.00 EUR|
    """
  expect offer_for(order_json).contains(expected)
}

test "offers all the extras together only if they can be combined" {
  expect offer_for(order_json).contains("|135,750.00 EUR|647,900.00 EUR|")
  clashing = offer_for(order_json.replace("12000", "17400"))
  expect clashing.contains("can't all be combined") and not clashing.contains("all extras together")
}

test "names an impossible extra, and offers the others together" {
  (_, some(extras)) =
    offer_for(glass_order_json()).cut_text("Optional extras") else panic("there's a section")
  expect extras.contains("\nall priced extras together|")
  expect extras.contains(
    "\nThe optional date coder can&#39;t be added to the base line: no date coder in the catalog handles &quot;Glass 0.7 l&quot;.\n"
  )
}

test "says that an impossible extra fits behind a priced one" {
  wanted = example_order(["labeler", "case packer?", "palletizer?"])
  expect readable(page(Quote(catalog.parse(palletizer_catalog), wanted)))
    .contains("at most 3 in a row. It can be added along with the optional case packer.\n")
}

test "an order with no extras has no section for them" {
  expect not offer_for(order_json.replace("true", "false")).contains("extra")
}

test "a name can't add markup" {
  html = page(quote_for(unbranched_unlimited_catalog, order_json.replace("Quellen", "<b>"))).text()
  expect html.contains("Schwarzwälder &lt;b&gt; GmbH &amp; Co. KG")
}

test "an item of several machines has their count, the price of each and the price of all" {
  expect readable(line_prices(twin_fillers(), 0))
    .contains("\n1|filler|2 × FL-12|Filler, 24 valves, 186,000.00 EUR each|372,000.00 EUR|\n")
}

test "an extra that calls for a second filler adds one, and the junctions" {
  text = readable(page(quote_for(catalog_json.replace("243000", "900000"))))
  expected = """
    checkweigher|Adds 1 × SP-2 Two-way splitter: 12,600.00 EUR
    Adds 1 × FL-12 Filler, 24 valves: 186,000.00 EUR
    Adds 1 × MG-2 Two-way merger: 9,800.00 EUR
    Adds 1 × CW-20 Checkweigher with pusher: 21,500.00 EUR|229,900.00 EUR|744,200.00 EUR|
    """
  expect text.contains(expected)
}

test "a discount follows the items and each extra's changes, which keep their catalog prices" {
  text = readable(page(quote_for(catalog_json, with_discount(order_json, "3.5"))))
  ending = """
    |139,000.00 EUR|
    |Subtotal|||514,300.00 EUR|
    |Discount|3.50 %||-18,000.50 EUR|
    |Total|||496,299.50 EUR|
    """
  coder = ": 14,900.00 EUR\nDiscount 3.50 %: -521.50 EUR|14,378.50 EUR|510,678.00 EUR|"
  expect text.contains(ending) and text.contains(coder)
}

test "an extra's discount is positive if it saves money, and has no sign if it's nothing" {
  // The camera replaces an adapter of 850 EUR.
  (camera_price, expected) = each(("100", "26.25 EUR|-723.75 EUR|"), ("850", "0.00 EUR|0.00 EUR|"))
  offered = quote_for(
    unbranched_unlimited_catalog.replace("33400", camera_price),
    with_discount(order_json.replace("12000", "5000"), "3.5"),
  )
  expect readable(page(offered)).contains(": 850.00 EUR\nDiscount 3.50 %: {expected}")
}
