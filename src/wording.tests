import ./samples { order_json, quote_for, unbranched_unlimited_catalog }

test "machines that tie for the limit are all named" {
  // The rinser's 12,413 leave just the 12,400 that the filler can take.
  tied =
    quote_for(unbranched_unlimited_catalog.replace(`"PET 0.5 l": 14000`, `"PET 0.5 l": 12413`)).base
  expect limit(tied)
    == "Output is limited to 12,139 per hour by the rinser RS-14 (item 1) and the filler FL-12 (item 2)."
}

test "an adapter can be the limit" {
  slow_divider = unbranched_unlimited_catalog.replace("26000", "12100")
  expect limit(quote_for(slow_divider).base)
    == "Output is limited to 12,075 per hour by the adapter LD-3 (item 12)."
}

test "extras of one kind are numbered by their place among all stations of that kind" {
  labelers = order_json.replace("checkweigher", "labeler").replace("inspection", "labeler")
  offered = quote_for(unbranched_unlimited_catalog, labelers)
  expect offered.priced_extras().map(extra => extra_name(extra, offered.order))
    == ["labeler no. 1", "date coder", "labeler no. 3", "all extras together"]
}
