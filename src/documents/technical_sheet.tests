import /src/page_reader { readable }
import /src/samples { quote_for, twin_fillers, unbranched_unlimited_catalog }

test "shows each machine's connections and rates" {
  text = readable(page(quote_for(unbranched_unlimited_catalog)))
  expect text.contains(
    "\n2|filler FL-12|1100 mm\nsingle-lane|1100 mm\nsingle-lane|0.80 %|12,258|12,400|12,139|"
  )
  expect text.contains(
    "\n13|case packer PK-16|900 mm\nmulti-lane|700 mm\ncases|0.20 %|12,025|16,000|15,968|"
  )
}

test "names the limit of each line, which an extra can move" {
  text = readable(page(quote_for(unbranched_unlimited_catalog)))
  expect text.contains(
    "Base line\nOutput is limited to 12,139 per hour by the filler FL-12 (item 2)."
  )
  expect text.contains(
    "With checkweigher\nOutput is limited to 12,883 per hour by the labeler LB-13"
  )
}

test "marks only the limiting machine's row" {
  html = sheet(quote_for(unbranched_unlimited_catalog).base).text()
  expect html.count("marked") == 1 and html.contains("<tr class='marked'><td class='number'>2<")
}

test "an item of several machines has their branches, and the rates of them all" {
  text = readable(sheet(twin_fillers()))
  end = "1100 mm\nsingle-lane\n2 branches"
  expect text.contains("\n1|filler 2 × FL-12|{end}|{end}|0.80 %|19,154|24,800|24,601|")
  expect text.contains("limited to 24,601 per hour by the filler 2 × FL-12 (item 1).")
}
