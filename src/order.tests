import ./samples { order_json, with_discount }

fn names(wishes: [Wish]) -> Text { wishes.map(wish => wish.station).join(",") }

test "an extra takes its listed place in the line" {
  wanted = parse(order_json)
  expect names(wanted.stations_with([])) == "rinser,filler,capper,labeler,case packer"
  expect names(wanted.stations_with([3])) == "rinser,filler,capper,checkweigher,labeler,case packer"
  expect wanted.stations_with([3, 5, 6]).size == 8
  expect names(wanted.stations_with([5])) == "rinser,filler,capper,labeler,date coder,case packer"
  expect names(wanted.stations_with([6, 3]))
    == "rinser,filler,capper,checkweigher,labeler,inspection,case packer"
}

test "an order needs a station that isn't optional" {
  (start, _) = order_json.cut('[')
  stations = each("[]", `[{"station": "filler", "optional": true}]`)
  expect parse(start + stations + "}") fails json.Error { path: "stations", .. }
}

test "the target is a whole number above zero" {
  expect parse(order_json.replace("12000", each("0", "-5", "1.5", "1000000001"))) fails json.Error {
    path: "target_per_hour",
    ..,
  }
}

// Otherwise a misspelling would put an extra into the base price.
expect parse(order_json.replace("optional", "optinal")) fails json.Error { .. }

test "a station may be limited to 1 to 8 machines side by side" {
  limited = order_json.replace(`"filler"`, `"filler", "max_side_by_side": MOST`)
  expect parse(order_json).stations[1].max_side_by_side == 8
  for most in [1, 8] {
    expect parse(limited.replace("MOST", "{most}")).stations[1].max_side_by_side == most
  }

  for wrong in ["0", "9", "1.5", "null"] {
    expect parse(limited.replace("MOST", wrong)) fails json.Error {
      path: "stations[1].max_side_by_side",
      ..,
    }
  }
}

expect parse(order_json).discount_percent == 0

test "a discount is written like a reject rate" {
  (written, hundredths) =
    each(("0", 0), ("0.01", 1), ("3.500", 350), (`"3.5"`, 350), ("99.99", 9_999))
  expect parse(with_discount(order_json, written)).discount_percent.units == hundredths
}
