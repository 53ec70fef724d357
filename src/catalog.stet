// What the machine builder sells. These types are also the format of the catalog's JSON file.
import format
import json { Json }
import ./flow { RejectRate, Speed }
import ./german_figures

pub type Name = Text where not it.is_blank(), "can't be blank"

// The upper bounds are far beyond any real machine, and keep the arithmetic in range.
pub type Eur = Decimal(2)
pub type Price = Eur where 0 <= it <= 100_000_000
pub type Millimeters = Int where 0 <= it <= 20_000
pub type Quantity = Decimal(3)
pub type Consumption = Quantity where 0 <= it <= 1_000_000

// The most conveyors and adapters that may stand in a row. Those side by side count once.
pub type RowLimit = Int where 0 <= it <= 100

pub const max_count = 8

// A number of machines side by side, or of the branches that they stand on.
pub type Count = Int where 1 <= it <= max_count

pub type Branches = Int where 2 <= it <= max_count

const default_transfer = "single-lane"

// A machine's inlet or outlet. `transfer` says how products cross it, as in "multi-lane".
pub data Connection { height_mm: Millimeters, transfer: Name = default_transfer }

pub data Utilities {
  power_kw: Consumption,
  air_nl_per_min: Consumption = 0,
  water_l_per_hour: Consumption = 0,
}

// What models, connectors and junctions have in common.
pub data Article {
  id: Name,
  name: Name,
  price_eur: Price,
  capacity_per_hour: Map<Text, Speed>,  // The most that it takes in, for each product it handles.
  utilities: Utilities,
}

// A machine that can be one station of a line.
pub data Model {
  article: format.Flat<Article>,
  station: Name,
  reject_percent: RejectRate,
  inlet: Connection,
  outlet: Connection,
  max_side_by_side: Count = 1,
}

pub type ConnectorKind = conveyor | adapter

// Equipment that goes between stations. It rejects nothing, can stand at any height, and can be set
// to any rise or drop up to its limits.
pub data Connector {
  article: format.Flat<Article>,
  kind: ConnectorKind,
  max_rise_mm: Millimeters = 0,
  max_drop_mm: Millimeters = 0,
  inlet_transfer: Name = default_transfer,
  outlet_transfer: Name = default_transfer,
}

pub type JunctionKind = splitter | merger

// Equipment that leads from one branch to several, or from several to one. It rejects nothing, and
// its capacity is for all its branches together.
pub data Junction {
  article: format.Flat<Article>,
  kind: JunctionKind,
  max_branches: Branches,
  inlet: Connection,
  outlet: Connection,
}

pub data Catalog {
  supplier: Name,
  max_connectors_in_a_row: RowLimit?,
  models: List<Model>,
  connectors: List<Connector> = [],
  junctions: List<Junction> = [],
}

Catalog is Json { null_is_none = false }

pub data RepeatedId { id: Text }

// A product's name, and the id of an article that spells it that way.
pub data Spelling { product: Text, id: Text }

pub data TwoSpellings { first: Spelling, second: Spelling }

pub fn Article.capacity(self, product: Str) -> Speed? { @capacity_per_hour.get(product) }

fn check_ids(articles: [Article]) {
  var seen = Set<Text>()
  for article in articles {
    if seen.has(article.id) { fail RepeatedId { id: article.id } }
    seen.add(article.id)
  }
}

// Two names with the same key are taken for a product and a misspelling of it.
fn product_key(name: Str) -> Text { name.replace(" ", "").replace(",", ".").lower_ascii() }

// A machine whose product is misspelled would silently be left out of every offer.
fn check_spellings(articles: [Article]) {
  var seen = Map<Text, Spelling>()
  for article in articles {
    for product, _ in article.capacity_per_hour {
      spelling = Spelling { product, id: article.id }
      first = seen.get_or_insert(product_key(product), spelling)
      if first.product != product { fail TwoSpellings { first, second: spelling } }
    }
  }
}

pub fn parse(source: [u8]) -> Catalog {
  // This comes first, or a price such as 21.555 would be refused without the advice on thousands.
  german_figures.check_places(source)

  catalog = german_figures.decode<Catalog>(source)
  articles = catalog.models.map(model => model.article.value)
    + catalog.connectors.map(connector => connector.article.value)
    + catalog.junctions.map(junction => junction.article.value)
  check_ids(articles)
  check_spellings(articles)
  catalog
}
