// Hand-made machines for the product "jar", from which tests put together their worked examples.
import format
import time
import ./catalog {
  Article, Branches, Catalog, Connection, Connector, Count, Junction, JunctionKind, Millimeters,
  Model, Price, Utilities,
}
import ./flow { RejectRate, Speed }
import ./no_line { NoLine }
import ./order { DiscountRate, Order, Wish }
import ./quote { Quote }
import ./samples { wish_for }
import ./wording

fn article(id: Str, price_eur: Price, capacity: Speed) -> format.Flat<Article> {
  var capacity_per_hour = Map<Text, Speed>()
  capacity_per_hour["jar"] = capacity
  format.Flat(Article {
    id,
    name: id,
    price_eur,
    capacity_per_hour,
    utilities: Utilities { power_kw: 1.5 },
  })
}

pub fn model(
  station: Str,
  id: Str,
  price: Price,
  capacity: Speed,
  rejects: RejectRate = 0,
  most: Count = 1,
  height_mm: Millimeters = 1_000,
) -> Model {
  Model {
    article: article(id, price, capacity),
    station,
    reject_percent: rejects,
    inlet: Connection { height_mm },
    outlet: Connection { height_mm },
    max_side_by_side: most,
  }
}

pub fn junction(
  kind: JunctionKind,
  id: Str,
  price: Price,
  capacity: Speed,
  max_branches: Branches = 2,
) -> Junction {
  end = Connection { height_mm: 1_000 }
  Junction { article: article(id, price, capacity), kind, max_branches, inlet: end, outlet: end }
}

pub fn conveyor(id: Str, price: Price, capacity: Speed) -> Connector {
  Connector {
    article: article(id, price, capacity),
    kind: :conveyor,
    max_rise_mm: 100,
    max_drop_mm: 100,
  }
}

pub const splitter = junction(:splitter, "SP-2", 8_000, 40_000)
pub const merger = junction(:merger, "MG-2", 6_000, 40_000)
pub const rinser = model("rinser", "R-30", 20_000, 30_000)
pub const filler = model("filler", "F-10", 100_000, 10_000, rejects: 1, most: 3)
pub const checkweigher = model("checkweigher", "W-30", 15_000, 30_000, rejects: 2)
pub const packer = model("packer", "P-30", 50_000, 30_000)

pub fn catalog_of(take models: List<Model>, take junctions: List<Junction> = []) -> Catalog {
  Catalog { supplier: "Müller", max_connectors_in_a_row: none, models, junctions }
}

// Each word is a station, as `wish_for` reads it. The hall has room for `most` of each side by
// side.
pub fn order_of(
  target_per_hour: Speed,
  stations: Str,
  most: Count = 8,
  discount_percent: DiscountRate = 0,
) -> Order {
  Order {
    offer_number: "A-1",
    date: time.Date { year: 2027, month: 1, day: 8 },
    customer: "Quellen GmbH",
    product: "jar",
    target_per_hour,
    stations: stations.words().map(word => Wish { ..wish_for(word), max_side_by_side: most }),
    discount_percent,
  }
}

// Returns the base line's models, or why there's no line.
pub fn outcome(given: Catalog, wanted: Order) -> Text {
  offered = Quote(given, wanted) catch NoLine(reason) { return reason.message() }
  offered.base.items.map(item => wording.model(item)).join(", ")
}
