// Refuses figures that are written the German way, and says how to write them. Some are syntax
// errors in JSON, such as 3,5 or 1.048.000, and `decode` explains those. Others are valid but would
// mean something else, such as 48.000, and `check_places` finds those.
import json { Json, Tree }

// Reads either file strictly.
pub fn decode<T: Json + Owned>(source: [u8], ignores_unknown_names: Bool = false) -> T {
  json.decode_strict<T>(source, ignores_unknown_names) catch e {
    fail explain_separator(source, e) else e
  }
}

const figure_bytes = ascii_set("0123456789.,+-eE")

fn has_wrong_separator(figure: [u8]) -> Bool {
  var point_count = 0
  for at in 1..figure.size - 1 {
    if not figure[at - 1].is_digit() or not figure[at + 1].is_digit() { continue }
    if figure[at] == ',' { return true }
    if figure[at] == '.' { point_count += 1 }
  }

  point_count > 1
}

// Returns the innermost value that a document ends with, if that's a field's. Directly in a list, a
// comma between digits is no mistake.
fn last_field(document: json.Doc) -> json.Node? {
  var node = document.root(), is_field = false
  loop {
    (node, is_field) = match node.value() {
      :object(members) => ((try members.list().last()).value, true)
      :list(items) => (try items.list().last(), false)
      else => return if is_field { node } else { none }
    }
  }
}

// Returns an error that names the figure's field, or none if the error has another cause.
fn explain_separator(source: [u8], e: json.Error) -> json.Error? {
  if e.cause != :not_json { return none }
  start = 1 + try source[..try e.offset].find_last_where(byte => not figure_bytes.has(byte))
  figure = try source[start..source.skip(start, figure_bytes)].utf8()
  if not has_wrong_separator(figure) { return none }

  // A syntax error has no path. So the file is read again as if it ended with the figure in quotes.
  before = (try source[..start].utf8()).trim_prefix("\u{feff}")
  shortened = try json.complete_partial(before + json.quote(figure))
  document = json.parse_with(shortened, json.Options { allow_duplicates: true }) catch _ {
    return none
  }

  field = try last_field(document)
  if field.as_text() != figure { return none }

  advice = field.error("write decimals with a point, and thousands without a separator")
  json.Error { ..advice, offset: start }
}

// Refuses a catalog in which a point may stand for thousands. A Decimal can't tell 48.000 from 48,
// so this reads the figures as they're written.
pub fn check_places(source: [u8]) { _ = decode<Catalog>(source, ignores_unknown_names: true) }

// A figure may be in quotes, and may have an exponent.
fn count_places(figure: Tree) -> Int {
  written: Str = match figure {
    :number(number) => number.source
    :text(text) => text
    else => return 0
  }

  (_, some(fraction)) = written.cut('.') else return 0
  fraction.skip(0, ascii_set("0123456789"))
}

type Figure = Tree
  where count_places(it) <= 2,
    "must have at most 2 digits after the point. Write thousands without a point"

// Whether a field is needed, and whether it's a number at all, is left to the catalog's own types.
data Utilities { air_nl_per_min: Figure = :null, water_l_per_hour: Figure = :null }
data Article { price_eur: Figure = :null, utilities: Utilities? }
data Catalog { models: List<Article>?, connectors: List<Article>?, junctions: List<Article>? }

Catalog is Json
