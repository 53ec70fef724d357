// These tests run the real main on a simulated machine.
import server/scenarios {
  CommandResult, check_all_or_nothing, check_concurrent, run_command, write_file,
}
import ./places { field_names }
import ./samples {
  bottling_stations, catalog_json, example_summary, glass_order_json, order_json, order_json_with,
  unbranched_catalog, unbranched_unlimited_catalog, with_discount, with_row_limit,
}

// The machine starts with the example's two files, named "catalog" and "order".
pub fn with_tool(scene: fn()) {
  scenarios.run(
    main,
    autostart: false,
    files: [("catalog", catalog_json), ("order", order_json)],
    scene,
  )
}

pub fn run_with_order(text: Str) -> CommandResult {
  write_file("order", text)
  run_command("catalog order")
}

pub fn refusal(exit_code: u8, message: Str) -> CommandResult {
  CommandResult { exit_code, stderr: "quotepack: {message}\n" }
}

test "prints the example's summary" with scenarios {
  with_tool(() => {
    expect run_command("catalog order") == CommandResult { stdout: example_summary }
  })
}

test "the example is offered at 19,000, unless the hall only has room for one filler"
    with scenarios {
  faster = order_json.replace("12000", "19000")
  with_tool(() => {
    expect run_with_order(faster).stdout.contains("2 × FL-12      24,355  372,000.00 EUR")
    expect run_with_order(faster.replace(`"filler"`, `"filler", "max_side_by_side": 1`)) == refusal(
      1,
      "the filler has to put out 19193 good products per hour, and the best model gives 17892",
    )
  })
}

test "an impossible extra ends the summary, and is on no page but the offer" with scenarios {
  ending = """
    Output is limited to 7,832 per hour by the filler FL-12 (item 2).

    Extra                               Price   Total with it
    checkweigher                21,500.00 EUR  533,650.00 EUR
    inspection                  32,550.00 EUR  544,700.00 EUR
    all priced extras together  54,050.00 EUR  566,200.00 EUR
    The optional date coder can't be added to the base line: no date coder in the catalog handles "Glass 0.7 l".

    """
  with_tool(() => {
    write_file("catalog", unbranched_unlimited_catalog)
    write_file("order", glass_order_json())
    outcome = run_command("catalog order -o pack")
    expect outcome.exit_code == 0 and outcome.stdout.ends_with(ending)
    for page in [saved("pack/technical-sheet.html"), saved("pack/utilities.html")] {
      expect page.contains("With all priced extras together") and not page.contains("date coder")
    }
  })
}

test "an order that can't be met exits with 1" with scenarios {
  with_tool(() => {
    expect run_with_order(order_json.replace("12000", "30000")) == refusal(
      1,
      "the case packer has to put out 30000 good products per hour, and the best model gives 25948",
    )
    expect run_with_order(order_json_with(35_785, [`{"station": "filler"}`])) == refusal(
      1,
      "the filler has to put out 35785 good products per hour, and the best model gives 35784, with 2 side by side",
    )
    expect run_with_order(order_json.replace("inspection", "oven"))
      == refusal(1, `with the optional oven, the catalog has no station "oven"`)
  })
}

test "a refusal gives the catalog's limit on connectors in a row, if it has one" with scenarios {
  with_tool(() => {
    write_file("catalog", with_row_limit(unbranched_catalog, "1"))
    expect run_command("catalog order") == refusal(
      1,
      "no conveyors or adapters join the labeler to the case packer for this product and speed, with at most 1 in a row",
    )
    write_file("catalog", unbranched_unlimited_catalog)
    expect run_with_order(order_json.replace("rinser", "case packer")) == refusal(
      1,
      "no conveyors or adapters join the case packer to the filler for this product and speed",
    )
  })
}

test "bad input exits with 2, and says where it is" with scenarios {
  with_tool(() => {
    expect run_command("catalog x") == refusal(2, "x: no such file or folder")
    expect run_with_order(order_json.replace("A-2027-014", ""))
      == refusal(2, `order, line 2: "offer_number": can't be blank`)
    write_file("catalog", catalog_json.replace("RS-24", "RS-14"))
    expect run_command("catalog order") == refusal(2, `catalog: the id "RS-14" is used twice`)
    write_file("catalog", catalog_json.replace("MG-2", "TP-30"))
    expect run_command("catalog order") == refusal(2, `catalog: the id "TP-30" is used twice`)
  })
}

test "an order of nothing but extras is bad input" with scenarios {
  extras = [`{"station": "filler", "optional": true}`, `{"station": "capper", "optional": true}`]
  with_tool(() => {
    expect run_with_order(order_json_with(12_000, extras))
      == refusal(2, `order, line 7: "stations": needs a station that isn't optional`)
  })
}

test "an unknown field or a product with a bad capacity is named" with scenarios {
  with_tool(() => {
    expect run_with_order(order_json.replace("optional", "extra"))
      == refusal(2, `order: "stations[3].extra": line 11: the name at column 33 isn't allowed here`)
    expect run_with_order(order_json.replace("optional", "optinal")) == refusal(
      2,
      `order: "stations[3].optinal": line 11: optinal isn't allowed here. Did you mean optional?`,
    )
    write_file("catalog", catalog_json.replace(`"Glass 0.7 l": 9000`, `"Glass 0.7 l": 0`))
    expect run_command("catalog order") == refusal(
      2,
      `catalog, line 7: "models[0].capacity_per_hour.Glass 0.7 l": must be at least 1`,
    )
  })
}

test "a discount that isn't 0 to 99.99 in whole hundredths is refused by name" with scenarios {
  wrong =
    each("100", "3.125", "99.995", "0.001", "-0.01", "1e30", "null", "true", `"3,5"`, `"3.5 %"`)
  with_tool(() => {
    outcome = run_with_order(with_discount(order_json, wrong))
    expect outcome.exit_code == 2 and outcome.stdout == ""
    expect outcome.stderr.starts_with(`quotepack: order, line 7: "discount_percent": `)
  })
}

test "a syntax error's line is given once, at the start and at the end of a file too"
    with scenarios {
  (text, message) = each(
    ("", "order, line 1: must be JSON, but is empty"),
    ("\{?\n}", "order, line 1: must be JSON, but has a syntax error at byte 1"),
    ("\{\n?}", "order: must be JSON, but has a syntax error at line 2, column 1"),
    ("\{\n", "order, line 2: must be JSON, but ends too soon"),
  )
  with_tool(() => { expect run_with_order(text) == refusal(2, message) })
}

// What can be slipped in before any field. No field may be null, so each one is always wrong.
type Slip = new_field | repeated_field | stray_character

test "a slip before any field is reported with its name, and with its line once" with scenarios {
  (file, text) = each(("catalog", catalog_json), ("order", order_json))
  slip = each(Slip.all)
  with_tool(() => {
    for place in field_names(text) {
      field = place.written.trim_chars(`"`)
      (inserted, name) = match slip {
        :new_field => (`"colour": null, `, "colour")
        :repeated_field => ("\"{field}\": null, ", field)
        :stray_character => ("?", "")
      }

      write_file(file, place.replaced_by(inserted + place.written))
      outcome = run_command("catalog order")
      expect outcome.exit_code == 2 and outcome.stderr.starts_with("quotepack: {file}")
      expect outcome.stderr.contains(name)
      [_, after_line] = outcome.stderr.split_text("line ").list() else panic("one line is given")
      expect after_line.split_in(ascii_set(":,")).first() == "{place.line()}"
    }
  })
}

test "damaged input is quoted or refused, and never panics" (
  position: u16,
  new_byte: u8?,
  in_order: Bool,
) with scenarios {
  var input = copy (if in_order { order_json } else { catalog_json }).bytes
  index = Int(position) % input.size
  if new_byte is some(byte) { input[index] = byte } else { input.truncate(index) }
  with_tool(() => {
    write_file(if in_order { "order" } else { "catalog" }, input)
    outcome = run_command("catalog order")
    expect outcome.exit_code <= 2 and outcome.stdout.is_empty() == (outcome.exit_code != 0)
  })
}

fn saved(path: Str) -> Text {
  scenarios.read_file(path) else panic("the file should be there")
}

test "writes the three documents" with scenarios {
  with_tool(() => {
    expect run_command("catalog order --out pack") == CommandResult { stdout: example_summary }
    expect saved("pack/offer.html").contains("<h1>Offer</h1>")
    expect saved("pack/technical-sheet.html").contains("<h1>Technical sheet</h1>")
    expect saved("pack/utilities.html").contains("<h1>Utilities list</h1>")
  })
}

test "an earlier pack is never replaced" with scenarios {
  with_tool(() => {
    expect run_command("catalog order -o pack").exit_code == 0
    sent = saved("pack/offer.html")
    write_file("order", order_json.replace("12000", "15000"))
    expect run_command("catalog order -o pack").exit_code == 3
    expect saved("pack/offer.html") == sent
  })
}

test "a second order leaves all three pages of the first untouched" with scenarios {
  expected = """
    Offer A-2027-014 for Schwarzwälder Quellen GmbH & Co. KG

    Item  Function  Model  Supports/h           Price
       1  rinser    RS-14      13,818   48,000.00 EUR
       2  filler    FL-12      12,250  186,000.00 EUR
       3  capper    CP-15      14,940   54,000.00 EUR
          Total                        288,000.00 EUR

    Promised: 12,000 per hour of PET 0.5 l.
    Output is limited to 12,250 per hour by the filler FL-12 (item 2).

    Extra                 Price   Total with it
    checkweigher  21,500.00 EUR  309,500.00 EUR

    """
  paths = ["pack/offer.html", "pack/technical-sheet.html", "pack/utilities.html"]
  with_tool(() => {
    weigher = `{"station": "checkweigher", "optional": true}`
    write_file("order", order_json_with(12_000, bottling_stations + [weigher]))
    expect run_command("catalog order --out pack") == CommandResult { stdout: expected }
    sent = paths.map(path => saved(path))

    write_file("order", order_json.replace("12000", "15000"))
    expect run_command("catalog order -o pack")
      == refusal(3, "couldn't make the folder pack: it already exists")
    expect paths.map(path => saved(path)) == sent
  })
}

test "an order that's refused leaves no folder behind" with scenarios {
  with_tool(() => {
    write_file("catalog", unbranched_catalog)
    write_file("backward", order_json.replace("rinser", "case packer"))
    expect run_command("catalog backward -o pack") == refusal(
      1,
      "no conveyors or adapters join the case packer to the filler for this product and speed, with at most 3 in a row",
    )
    expect run_command("catalog order -o pack").exit_code == 0
  })
}

test "an input file is never replaced" with scenarios {
  with_tool(() => {
    expect run_command("catalog order -o order")
      == refusal(3, "couldn't make the folder order: it already exists")
    expect saved("order") == order_json
  })
}

table Outcome | order: Str | folder: Str | exit_code: Int | exit_code_if_unread: Int {
  quoted      | "order"    | "pack"      | 0              | 4
  no_offer    | "faster"   | "pack"      | 1              | 1
  bad_input   | "missing"  | "pack"      | 2              | 2
  not_saved   | "order"    | "catalog"   | 3              | 3
}

test "the exit code says whether there's a pack, even if nobody reads the output" with scenarios {
  outcome = each(Outcome.all)
  is_read = each(true, false)
  with_tool(() => {
    write_file("faster", order_json.replace("12000", "30000"))
    process = scenarios.start_command("catalog {outcome.order} -o {outcome.folder}")
    if not is_read { process.close_output() }
    exit_code = process.wait_for_exit(10s) else panic("the run ends")
    expect exit_code == if is_read { outcome.exit_code } else { outcome.exit_code_if_unread }
    expect (scenarios.read_file("pack/offer.html") is not none) == (exit_code is 0 | 4)
    expect process.stderr().starts_with("quotepack: ") == (exit_code != 0)
  })
}

test "whatever fails, the pack is whole or absent" with scenarios {
  with_tool(() => check_all_or_nothing("catalog order -o pack"))
}

test "two runs into one folder don't mix their documents" with scenarios {
  with_tool(() => {
    write_file("faster", order_json.replace("12000", "15000"))
    check_concurrent("catalog order -o pack", "catalog faster -o pack", busy: ["busy"])
  })
}
