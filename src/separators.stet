// Explains the syntax error that a figure such as 3,5 or 1.048.000 causes.
import json

const figure_bytes = ascii_set("0123456789.,+-eE")

fn has_wrong_separator(figure: [u8]) -> Bool {
  var point_count = 0
  for at in 1..figure.size - 1 {
    if not figure[at - 1].is_digit() or not figure[at + 1].is_digit() { continue }
    if figure[at] == ',' { return true }
    if figure[at] == '.' { point_count += 1 }
  }

  point_count > 1
}

// Returns the innermost value that a document ends with, if that's a field's. Directly in a list, a
// comma between digits is no mistake.
fn last_field(document: json.Doc) -> json.Node? {
  var node = document.root(), is_field = false
  loop {
    (node, is_field) = match node.value() {
      :object(members) => ((try members.list().last()).value, true)
      :list(items) => (try items.list().last(), false)
      else => return if is_field { node } else { none }
    }
  }
}

// Returns an error that names the figure's field, or none if the error has another cause.
pub fn explain(source: [u8], e: json.Error) -> json.Error? {
  if e.cause != :not_json { return none }
  start = 1 + try source[..try e.offset].find_last_where(byte => not figure_bytes.has(byte))
  figure = try source[start..source.skip(start, figure_bytes)].utf8()
  if not has_wrong_separator(figure) { return none }

  // A syntax error has no path. So the file is read again as if it ended with the figure in quotes.
  before = (try source[..start].utf8()).trim_prefix("\u{feff}")
  shortened = try json.complete_partial(before + json.quote(figure))
  document = json.parse_with(shortened, json.Options { allow_duplicates: true }) catch _ {
    return none
  }

  field = try last_field(document)
  if field.as_text() != figure { return none }

  advice = field.error("write decimals with a point, and thousands without a separator")
  json.Error { ..advice, offset: start }
}
