import random
import server/scenarios { CommandResult, run_command, write_file }
import ./main { refusal, with_tool }
import ./places { places_of }
import ./samples { catalog_json, example_summary, with_row_limit, without_row_limit }

test "reads the example catalog" {
  catalog = parse(catalog_json)
  filler = catalog.models[2]
  expect filler.station == "filler" and filler.reject_percent == 0.8
  expect filler.inlet == Connection { height_mm: 1100, transfer: "single-lane" }
  expect filler.article.value.price_eur == 186_000
  expect filler.article.value.capacity("Glass 0.7 l") == 8_000
  expect filler.article.value.capacity("Cans") is none
  expect catalog.connectors[3].outlet_transfer == "multi-lane"
}

table Mistake    | right: Str              | wrong: Str              | path: Str {
  rejects_all    | `"reject_percent": 0.8` | `"reject_percent": 100` | "models[2].reject_percent"
  negative_price | `"price_eur": 48000`    | `"price_eur": -1`       | "models[0].price_eur"
  part_of_a_cent | `"price_eur": 850`      | `"price_eur": 850.005`  | "connectors[0].price_eur"
  underground    | `"height_mm": 930`      | `"height_mm": -1`       | "models[10].outlet.height_mm"
  blank_id       | `"RS-14"`               | `" "`                   | "models[0].id"
  misspelled     | `"outlet_transfer"`     | `"outlet_transfers"`    | "connectors[3].outlet_transfers"
}

test "a mistake is refused with its place" {
  mistake = each(Mistake.all)
  _ = parse(catalog_json.replace(mistake.right, mistake.wrong)) catch json.Error(e) {
    expect e.path == mistake.path
    return
  }

  expect false
}

expect parse(catalog_json.replace("12400", "0")) fails json.Error { .. }
expect parse(catalog_json.replace("TP-30", "RS-14")) fails RepeatedId { id: "RS-14" }

table Bound | field: Str       | now: Str | highest: Str | too_high: Str {
  rate      | "PET 0.5 l"      | "12400"  | "1000000000" | "1000000001"
  height    | "height_mm"      | "930"    | "20000"      | "20001"
  reach     | "max_drop_mm"    | "400"    | "20000"      | "20001"
  price     | "price_eur"      | "48000"  | "100000000"  | "100000000.01"
  utility   | "power_kw"       | "7.5"    | "1000000"    | "1000000.001"
  rejects   | "reject_percent" | "0.8"    | "99.99"      | "99.991"
}

test "a number is accepted up to its bound, and no further" {
  bound = each(Bound.all)
  field = "\"{bound.field}\": "
  expect parse(catalog_json.replace(field + bound.now, field + bound.highest)) succeeds
  expect parse(catalog_json.replace(field + bound.now, field + bound.too_high)) fails json.Error {
    ..,
  }
}

test "a limit on connectors in a row is a whole number from 0 to 100, or is left out" {
  expect parse(without_row_limit(catalog_json)).max_connectors_in_a_row is none
  for limit in [0, 100] {
    expect parse(with_row_limit(catalog_json, "{limit}")).max_connectors_in_a_row == limit
  }

  for wrong in ["-1", "101", "2.5", "1.000", `"3"`, "null"] {
    expect parse(with_row_limit(catalog_json, wrong)) fails json.Error {
      path: "max_connectors_in_a_row",
      ..,
    }
  }
}

test "a price, air or water with up to two places is read as it's written" {
  (number, cents) = each(
    ("48000", 48_000_00),
    ("48000.5", 48_000_50),
    ("48000.50", 48_000_50),
    ("48.00", 48_00),
    ("4.85e+04", 48_500_00),
    (`"48000.50"`, 48_000_50),
  )
  text = catalog_json
    .replace(": 48000,", ": {number},")
    .replace(`150, "water_l_per_hour": 900`, "{number}, \"water_l_per_hour\": {number}")
  rinser = parse(text).models[0].article.value
  expect rinser.price_eur.units == cents
  expect rinser.utilities.air_nl_per_min.units == cents * 10
  expect rinser.utilities.water_l_per_hour.units == cents * 10
}

test "power, a reject rate and a name may have three digits after a point" {
  text =
    catalog_json.replace("2.2", "1.500").replace("0.1,", "0.100,").replace("24 grip", "1.100 grip")
  rinser = parse(text).models[0]
  expect rinser.article.value.utilities.power_kw == 1.5 and rinser.reject_percent == 0.1
  expect rinser.article.value.name == "Rinser, 1.100 grippers"
}

// Otherwise one of two capacities would silently win.
expect parse(catalog_json.replace("Glass 0.7 l", "PET 0.5 l")) fails json.Error { .. }

test "a model may stand 1 to 8 times side by side, and once if that's left out" {
  several = catalog_json.replace(`"RS-14"`, `"RS-14", "max_side_by_side": MOST`)
  expect parse(catalog_json).models[0].max_side_by_side == 1
  for most in [1, 8] {
    expect parse(several.replace("MOST", "{most}")).models[0].max_side_by_side == most
  }

  for wrong in ["0", "9", "1.5", "null"] {
    expect parse(several.replace("MOST", wrong)) fails json.Error {
      path: "models[0].max_side_by_side",
      ..,
    }
  }
}

const one_junction = """
  \{"supplier": "S", "models": [], "junctions": [\{
    "id": "J", "name": "Junction", "kind": "merger", "max_branches": 2, "price_eur": 8000,
    "capacity_per_hour": \{"jar": 9}, "inlet": \{"height_mm": 900}, "outlet": \{"height_mm": 950},
    "utilities": \{"power_kw": 1, "air_nl_per_min": 3000, "water_l_per_hour": 4000}
  }], "connectors": [\{
    "id": "C", "name": "Conveyor", "kind": "conveyor", "price_eur": 1,
    "capacity_per_hour": \{}, "utilities": \{"power_kw": 1}
  }]}
  """

expect parse(one_junction).junctions[0].max_branches == 2
expect parse(one_junction.replace(": 2", ": 8")).junctions[0].max_branches == 8
expect parse(one_junction.replace(`"J"`, `"C"`)) fails RepeatedId { id: "C" }

test "a mistake in a junction is refused with its place" {
  (right, wrong, field) = each(
    (": 2", ": 1", "max_branches"),
    (": 2", ": 9", "max_branches"),
    ("merger", "conveyor", "kind"),
    ("8000", "8.000", "price_eur"),
    ("3000", "3.000", "utilities.air_nl_per_min"),
    ("4000", "4.000", "utilities.water_l_per_hour"),
    (`"J"`, `"J", "reject_percent": 0`, "reject_percent"),
    (`"J"`, `"J", "max_side_by_side": 2`, "max_side_by_side"),
  )
  _ = parse(one_junction.replace(right, wrong)) catch json.Error(e) {
    expect e.path == "junctions[0].{field}"
    return
  }

  expect false
}

fn two_spellings(first: Str, first_id: Str, second: Str, second_id: Str) -> CommandResult {
  refusal(
    2,
    "catalog: a product is spelled \"{first}\" in {first_id}, but \"{second}\" in {second_id}",
  )
}

test "a product that's misspelled in one model is refused" with scenarios {
  with_tool(() => {
    write_file("catalog", catalog_json.replace(`"PET 0.5 l": 12400`, `"PET 0,5 l": 12400`))
    expect run_command("catalog order") == two_spellings("PET 0.5 l", "RS-14", "PET 0,5 l", "FL-12")
  })
}

// Adds and drops spaces, changes capitals, and puts a comma for a point.
fn respell(edit rng: random.Rng, product: Str) -> Text {
  var spelling = " ".repeat(rng.below(2))
  for character in product.chars {
    written = "{character}"
    spelling.add(match rng.below(12) {
      0 => written.upper_ascii()
      1 => written.lower_ascii()
      2 => written + " "
      3..=6 => written.replace(" ", "").replace(".", ",")
      else => written
    })
  }

  spelling
}

test "a product may not have a second spelling anywhere, whatever the order uses" with scenarios {
  product = each("PET 0.5 l", "Glass 0.7 l")
  is_beside_the_right_one = each(false, true)
  var rng = random.new(1)
  with_tool(() => {
    for place in places_of(catalog_json, product)[1..] {
      id = (place.before.split_text(`"id": "`).last() else panic("there's an id")).cut('"').0
      var spelling: Text = product
      while spelling == product { spelling = respell(edit rng, product) }

      kept = if is_beside_the_right_one { product + `": 1, "` } else { "" }
      write_file("catalog", place.replaced_by(kept + spelling))
      expect run_command("catalog order") == two_spellings(product, "RS-14", spelling, id)
    }
  })
}

test "names that differ in any other way are different products" with scenarios {
  (one, other) = each(
    ("PET 1.5 l", "PET 15 l"),
    ("PET 1,5 l", "PET 1 5 l"),
    ("PET 1.5 l", "PET 1.50 l"),
    ("PET 1.5 l", "PET-1.5 l"),
    ("Öl", "öl"),
  )
  with_tool(() => {
    more = "12400, \"{one}\": 1, \"{other}\": 1"
    write_file("catalog", catalog_json.replace("12400", more))
    expect run_command("catalog order") == CommandResult { stdout: example_summary }
  })
}
