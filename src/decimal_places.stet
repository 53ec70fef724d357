// Refuses a catalog in which a point may stand for thousands, as in the German 48.000. A Decimal
// can't tell that from 48, so this reads the figures as they're written.
import json { Json, Tree }

// A figure may be in quotes, and may have an exponent.
fn count_places(figure: Tree) -> Int {
  written: Str = match figure {
    :number(number) => number.source
    :text(text) => text
    else => return 0
  }

  (_, some(fraction)) = written.cut('.') else return 0
  fraction.skip(0, ascii_set("0123456789"))
}

type Figure = Tree
  where count_places(it) <= 2,
    "must have at most 2 digits after the point. Write thousands without a point"

// Whether a field is needed, and whether it's a number at all, is left to the catalog's own types.
data Utilities { air_nl_per_min: Figure = :null, water_l_per_hour: Figure = :null }
data Article { price_eur: Figure = :null, utilities: Utilities? }
data Catalog { models: List<Article>?, connectors: List<Article>?, junctions: List<Article>? }

Catalog is Json

pub fn check(source: [u8]) {
  _ = json.decode_strict<Catalog>(source, ignores_unknown_names: true)
}
