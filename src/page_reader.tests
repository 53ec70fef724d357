// Reads a page back, as plain text or as its sections, rows and figures.
import markup

// Returns a page without its tags, and with a bar after each cell.
pub fn readable(page: Html) -> Text {
  with_bars = page.text().replace("</td>", "|")
  with_bars.split('<').map(piece => piece.cut('>').1 else piece).join("")
}

pub data Row { cells: List<Text>, is_marked: Bool }
pub data Section { title: Text, html: Text, rows: List<Row> }

// Returns each piece of `html` that's between `start` and the next `end`.
pub fn between(html: Str, start: Str, end: Str) -> List<Text> {
  html.split_text(start).list()[1..].map(piece => Text(piece.cut_text(end).0))
}

fn read_row(html: Str) -> Row {
  cells = between(html, "<td", "</td>").map(cell => Text(cell.cut('>').1 else panic("a tag ends")))
  Row { cells, is_marked: html.starts_with(" class='marked'") }
}

pub fn sections(page: Html) -> List<Section> {
  between(page.text(), "<h2>", "</body>").map(html => Section {
    title: html.cut('<').0,
    html,
    rows: between(html, "<tbody>", "</tbody>")
      .flat_map(body => between(body, "<tr", "</tr>"))
      .map(row => read_row(row)),
  })
}

// Reads a cell such as "1,200.5 EUR" as a count of its last decimal place.
pub fn number(cell: Str, places: Size = 0) -> Int {
  (units, fraction) = cell.cut(' ').0.cut('.')
  (units.replace(",", "") + (fraction else "").pad_end(places, '0')).to_int() else panic("a number")
}

// Reads an inlet or an outlet, which only has a third line if it's on several branches.
pub fn branches(cell: Str) -> Int {
  [_, _, third] = cell.lines() else return 1
  expect number(third) > 1 and third.ends_with(" branches")
  number(third)
}

// Returns each word that stands before " EUR".
pub fn amounts(text: Str) -> List<Text> {
  pieces = text.split_text(" EUR").list()
  pieces[..pieces.size - 1].map(piece => Text(piece.words().last() else panic("there's an amount")))
}

// On the technical sheet and the utilities list, an item is named like "S1 M4" or "S1 2 × M4".
pub fn Row.id(self) -> Text { @cells[1].cut_last(' ').1 else panic("an item has an id") }

pub fn Row.count(self) -> Int {
  if @cells[1].words().list() is [_, count, "×", _] { number(count) } else { 1 }
}

pub fn Section.ids(self) -> List<Text> { @rows.flat_map(row => List.filled(row.count(), row.id())) }
