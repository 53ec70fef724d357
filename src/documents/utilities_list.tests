import /src/page_reader { readable }
import /src/samples { quote_for, twin_fillers, unbranched_unlimited_catalog }

test "lists what each machine uses, and adds up the stations and the connectors" {
  text = readable(list(quote_for(unbranched_unlimited_catalog).base))
  expect text.contains("\n2|filler FL-12|7.5|420|300|\n")
  expect text.contains("\n12|adapter LD-3|0.75|0|0|\n")
  expect text.contains("\n|Total|26.45|1,520|1,200|\n")
}

test "an extra's list has the larger model and the conveyor that it requires" {
  (_, some(section)) = readable(page(quote_for(unbranched_unlimited_catalog)))
      .cut_text("With checkweigher")
    else panic("each extra has a section")
  expect section.lines().first_where(row => row.starts_with("|Total")) == "|Total|31.1|1,740|1,350|"
}

test "counts the machine on each branch" {
  expect readable(list(twin_fillers()))
    .contains("\n1|filler 2 × FL-12|15|840|600|\n|Total|15|840|600|\n")
}
