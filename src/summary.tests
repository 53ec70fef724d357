// Worked examples of machines side by side, from a catalog to the summary or the refusal.
import format
import time
import ./catalog { Article, Catalog, Connection, Count, Millimeters, Model, Price, Utilities }
import ./flow { RejectRate, Speed }
import ./order { Order, Wish }
import ./planner { NoLine }

fn article(id: Str, price_eur: Price, capacity: Speed) -> format.Flat<Article> {
  var capacity_per_hour = Map<Text, Speed>()
  capacity_per_hour["jar"] = capacity
  format.Flat(Article {
    id,
    name: id,
    price_eur,
    capacity_per_hour,
    utilities: Utilities { power_kw: 1.5 },
  })
}

fn model(
  station: Str,
  id: Str,
  price: Price,
  capacity: Speed,
  rejects: RejectRate = 0,
  most: Count = 1,
  height_mm: Millimeters = 1_000,
) -> Model {
  Model {
    article: article(id, price, capacity),
    station,
    reject_percent: rejects,
    inlet: Connection { height_mm },
    outlet: Connection { height_mm },
    max_side_by_side: most,
  }
}

const rinser = model("rinser", "R-30", 20_000, 30_000)
const filler = model("filler", "F-10", 100_000, 10_000, rejects: 1, most: 3)
const packer = model("packer", "P-30", 50_000, 30_000)

fn catalog_of(take models: List<Model>) -> Catalog {
  Catalog { supplier: "Müller", max_connectors_in_a_row: none, models }
}

// A station that ends in "?" is optional. The hall has room for `most` of each side by side.
fn order_of(target_per_hour: Speed, stations: Str, most: Count = 8) -> Order {
  Order {
    offer_number: "A-1",
    date: time.Date { year: 2027, month: 1, day: 8 },
    customer: "Quellen GmbH",
    product: "jar",
    target_per_hour,
    stations: stations.words().map(word => Wish {
      station: word.trim_suffix("?"),
      optional: word.ends_with("?"),
      max_side_by_side: most,
    }),
  }
}

// Returns the base line's models, or why there's no line.
fn outcome(given: Catalog, wanted: Order) -> Text {
  offered = Quote(given, wanted) catch NoLine(reason) { return reason.message() }
  offered.base.items.map(item => wording.model(item)).join(", ")
}

test "the lower of the catalog's and the order's limits holds" {
  given = catalog_of([filler])
  expect outcome(given, order_of(29_700, "filler", most: each(3, 8))) == "3 × F-10"
  expect outcome(given, order_of(29_701, "filler")).ends_with("gives 29700, with 3 side by side")
  expect outcome(given, order_of(29_700, "filler", most: 2))
    .ends_with("gives 19800, with 2 side by side")
  expect outcome(given, order_of(29_700, "filler", most: 1)).ends_with("gives 9900")
}

test "a refusal names the fewest machines that give the most" {
  wanted = order_of(30_000, "filler")
  twin = model("filler", "F-15", 1, 15_000, rejects: 1, most: 2)
  single = model("filler", "F-30", 1, 29_700)
  expect outcome(catalog_of([filler, twin]), wanted).ends_with("gives 29700, with 2 side by side")
  expect outcome(catalog_of([filler, single, twin]), wanted).ends_with("gives 29700")

  // A sixth, seventh or eighth of these adds less than one good product.
  wasteful = model("filler", "F-0", 1, 1, rejects: 80, most: 8)
  expect outcome(catalog_of([wasteful]), wanted).ends_with("gives 1, with 5 side by side")
}

test "a refusal only mentions junctions if a station may have several machines for the product" {
  stations = each("rinser filler", "filler packer")
  tall = model("filler", "F-T", 1, 10_000, most: 2, height_mm: 1_100)
  given = catalog_of([rinser, tall, packer])
  expect outcome(given, order_of(1, stations))
    .starts_with("no conveyors, adapters or junctions join")
  expect outcome(given, order_of(1, stations, most: 1)).starts_with("no conveyors or adapters join")

  var for_cans = filler
  for_cans.article.value.capacity_per_hour.clear()
  for_one = catalog_of([rinser, Model { ..tall, max_side_by_side: 1 }, for_cans, packer])
  expect outcome(for_one, order_of(1, stations)).starts_with("no conveyors or adapters join")
}

test "a station gets a machine more than its speed needs to match its neighbor" {
  given = catalog_of([filler, Model { ..packer, max_side_by_side: 2 }])
  expect outcome(given, order_of(19_000, "filler packer")) == "2 × F-10, 2 × P-30"
}

test "at one price, less intake comes before fewer machines" {
  wanted = order_of(19_000, "filler")
  large = model("filler", "F-20", 200_000, 20_000, rejects: 1)
  expect outcome(catalog_of([filler, large]), wanted) == "F-20"
  expect outcome(catalog_of([Model { ..large, reject_percent: 1.01 }, filler]), wanted)
    == "2 × F-10"
}

test "eight of the fastest and dearest machines can be offered" {
  largest = model("filler", "F", 100_000_000, 1_000_000_000, rejects: 87.5, most: 8)
  printed = text(Quote(catalog_of([largest]), order_of(1_000_000_000, "filler")))
  expect printed.contains("8 × F  1,000,000,000  800,000,000.00 EUR")
}
