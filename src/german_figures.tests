// These tests run the whole command, since its message has to give the figure's line too.
import random
import server/scenarios { CommandResult, run_command, write_file }
import ./main { refusal, run_with_order, with_tool }
import ./places { figures_after }
import ./samples { catalog_json, order_json, with_discount }

const too_many_places =
  "must have at most 2 digits after the point. Write thousands without a point"

test "a price or a water use that's written the German way is refused" with scenarios {
  (plain, german, place) = each(
    (": 48000,", ": 48.000,", `line 6: "models[0].price_eur"`),
    (`: 1500}`, `: 1.500}`, `line 15: "models[1].utilities.water_l_per_hour"`),
  )
  with_tool(() => {
    write_file("catalog", catalog_json.replace(plain, german))
    expect run_command("catalog order -o pack") == refusal(2, "catalog, {place}: {too_many_places}")
    expect scenarios.read_file("pack/offer.html") is none
  })
}

test "no price, air or water anywhere in the catalog may have a third place" with scenarios {
  field = each("price_eur", "air_nl_per_min", "water_l_per_hour")
  number = each("7.000", "21.500", "1.234", "0.000", "5.0001", "4.800e1", `"7.000"`, `"7\u002e000"`)
  with_tool(() => {
    for place in figures_after(catalog_json, "\"{field}\": ") {
      write_file("catalog", place.replaced_by(number))
      outcome = run_command("catalog order")
      expect outcome.exit_code == 2 and outcome.stdout == ""
      expect outcome.stderr.starts_with("quotepack: catalog, line {place.line()}: ")
      expect outcome.stderr.ends_with(".{field}\": {too_many_places}\n")
    }
  })
}

const separator_advice = "write decimals with a point, and thousands without a separator"

test "a discount with a German comma is refused with its field, its line and advice"
    with scenarios {
  with_tool(() => {
    expect run_with_order(with_discount(order_json, "3,5"))
      == refusal(2, "order, line 7: \"discount_percent\": {separator_advice}")
  })
}

test "a reject rate or a price with German separators is refused the same way" with scenarios {
  (plain, german, place) = each(
    ("0.8", "0,8", `line 20: "models[2].reject_percent"`),
    ("48000", "48.000,00", `line 6: "models[0].price_eur"`),
    ("48000", "1.048.000", `line 6: "models[0].price_eur"`),
  )
  with_tool(() => {
    write_file("catalog", catalog_json.replace(plain, german))
    expect run_command("catalog order") == refusal(2, "catalog, {place}: {separator_advice}")
  })
}

// Draws groups of digits, with a comma or at least two points between them.
fn draw_separated_figure(edit rng: random.Rng) -> Text {
  var figure = "-".repeat(rng.below(2)) + rng.below(100).zero_pad(rng.below(3))
  while not (figure.has(',') or figure.count(".") > 1) or rng.below(3) == 0 {
    figure.add(if rng.below(2) == 0 { "," } else { "." })
    figure.add(rng.below(100).zero_pad(rng.below(4)))
  }

  figure
}

test "any figure with separators is reported where a wrong value in its place is" with scenarios {
  (file, text) = each(("catalog", catalog_json), ("order", with_discount(order_json, "3")))
  byte_order_mark = each("", "\u{feff}")
  var rng = random.new(1 + byte_order_mark.size)
  with_tool(() => {
    for place in figures_after(text, ": ") {
      write_file(file, byte_order_mark + place.replaced_by("true"))
      heading = Text(run_command("catalog order").stderr.cut_text(`": `).0)
      expect heading.starts_with("quotepack: {file}, line {place.line()}: ")

      write_file(file, byte_order_mark + place.replaced_by(draw_separated_figure(edit rng)))
      expect run_command("catalog order")
        == CommandResult { exit_code: 2, stderr: "{heading}\": {separator_advice}\n" }
    }
  })
}

test "any other slip near a comma or a point is still called a syntax error" with scenarios {
  wrong = each(
    "3,",
    "3, 5",
    ",5",
    "3.5.",
    "3..5",
    "3.5%",
    `"3",5`,
    "true,5",
    "[3,5,]",
    "x3,5",
    `"\3,5"`,
    "\"a: 3,5\n\"",
    `? "later": 3,5`,
  )
  with_tool(() => {
    outcome = run_with_order(with_discount(order_json, wrong))
    expect outcome.exit_code == 2
    expect outcome.stderr.starts_with(
      "quotepack: order: must be JSON, but has a syntax error at line 7"
    )
  })
}
