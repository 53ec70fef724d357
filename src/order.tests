const example: Str = embed "../examples/order.json"

test "an extra takes its listed place in the line" {
  wanted = parse(example)
  expect wanted.stations_with(:no_extras).join(",") == "rinser,filler,capper,labeler,case packer"
  expect wanted.stations_with(:only(3)).join(",")
    == "rinser,filler,capper,checkweigher,labeler,case packer"
  expect wanted.stations_with(:all_except([])).size == 8
  expect wanted.stations_with(:all_except([3, 6])).join(",")
    == "rinser,filler,capper,labeler,date coder,case packer"
}

test "an order needs a station that isn't optional" {
  (start, _) = example.cut('[')
  stations = each("[]", `[{"station": "filler", "optional": true}]`)
  expect parse(start + stations + "}") fails json.Error { path: "stations", .. }
}

test "the target is a whole number above zero" {
  expect parse(example.replace("12000", each("0", "-5", "1.5", "1000000001"))) fails json.Error {
    path: "target_per_hour",
    ..,
  }
}

// Otherwise a misspelling would put an extra into the base price.
expect parse(example.replace("optional", "optinal")) fails json.Error { .. }
