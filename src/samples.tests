// The files in examples/, for tests to read and vary.
import ./catalog
import ./line { Item, Line }
import ./order { Order, Wish }
import ./quote { Quote }

pub const catalog_json: Str = embed "../examples/catalog.json"
pub const order_json: Str = embed "../examples/order.json"
pub const example_summary: Str = embed "../examples/summary.txt"

const limit_field = `"max_connectors_in_a_row": 3,`

// These two change nothing but the example's limit on connectors in a row.
pub fn without_row_limit(catalog_text: Str) -> Text { catalog_text.replace(limit_field, "") }

pub fn with_row_limit(catalog_text: Str, limit: Str) -> Text {
  catalog_text.replace(limit_field, limit_field.replace("3", limit))
}

// No station may have several machines side by side.
pub const unbranched_catalog: Text = catalog_json.replace(`"max_side_by_side": 2,`, "")

// Its lines have long rows of connectors to list.
pub const unbranched_unlimited_catalog: Text = without_row_limit(unbranched_catalog)

// Its palletizer only fits behind a case packer.
pub const palletizer_catalog: Text = catalog_json.replace(
  `"models": [`,
  """
    "models": [\{
      "id": "PL-16", "name": "Layer palletizer", "station": "palletizer", "price_eur": 120000,
      "capacity_per_hour": \{"PET 0.5 l": 16000}, "reject_percent": 0, "utilities": \{"power_kw": 9},
      "inlet": \{"height_mm": 700, "transfer": "cases"},
      "outlet": \{"height_mm": 500, "transfer": "pallets"}
    },
    """,
)

// The optional date coder doesn't handle glass.
pub fn glass_order_json() -> Text {
  order_json.replace("PET 0.5 l", "Glass 0.7 l").replace("12000", "7000")
}

pub fn with_discount(order_text: Str, percent: Str) -> Text {
  order_text.replace(`"stations"`, "\"discount_percent\": {percent}, \"stations\"")
}

// The example order with another target and other stations, which are given as JSON.
pub fn order_json_with(target: Int, stations: [Str]) -> Text {
  start = order_json.cut('[').0.replace("12000", "{target}")
  "{start}[{stations.join(", ")}]}"
}

pub const bottling_stations = [
  `{"station": "rinser"}`,
  `{"station": "filler"}`,
  `{"station": "capper"}`,
]

// A station that ends in "?" is optional.
pub fn wish_for(name: Str) -> Wish {
  Wish { station: name.trim_suffix("?"), optional: name.ends_with("?") }
}

// The example order with other stations.
pub fn example_order(stations: [Str]) -> Order {
  Order { ..order.parse(order_json), stations: stations.map(name => wish_for(name)) }
}

pub fn quote_for(catalog_text: Str = catalog_json, order_text: Str = order_json) -> Quote {
  Quote(catalog.parse(catalog_text), order.parse(order_text))
}

// A line of just two of the example's small fillers.
pub fn twin_fillers() -> Line {
  twins = Item { ..quote_for(unbranched_unlimited_catalog).base.items[1], count: 2 }
  Line.of([twins], 19_000) else panic("two fillers are fast enough")
}
