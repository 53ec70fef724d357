// Finds every place of one kind in a file, for tests that damage each in turn.

// A piece of a file, with all that's before and after it.
pub data Place { before: Text, written: Text, after: Text }

fn place_at(file: Str, start: Int, end: Int) -> Place {
  Place { before: file[..start], written: file[start..end], after: file[end..] }
}

pub fn Place.line(self) -> Int { @before.count("\n") + 1 }

// Returns the whole file, with other text in this place.
pub fn Place.replaced_by(self, text: Str) -> Text { @before + text + @after }

pub fn places_of(file: Str, wanted: Str) -> List<Place> {
  var places = List<Place>(), end = 0
  while file[end..].find_bytes(wanted) is some(distance) {
    start = end + distance
    end = start + wanted.size
    places.push(place_at(file, start, end))
  }

  expect not places.is_empty()
  places
}

// Returns the unquoted figures that directly follow a label.
pub fn figures_after(file: Str, label: Str) -> List<Place> {
  figures = places_of(file, label)
    .map(place => place.before.size + label.size)
    .filter(start => file[start].is_digit())
    .map(start => place_at(file, start, file.skip(start, ascii_set("0123456789."))))
  expect not figures.is_empty()
  figures
}

// Returns the fields' names, each with its quotes.
pub fn field_names(file: Str) -> List<Place> {
  places_of(file, `": `).map(place => {
    start = place.before.find_last('"') else panic("a field's name is quoted")
    place_at(file, start, place.before.size + 1)
  })
}
