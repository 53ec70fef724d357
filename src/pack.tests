// The proofs end at the Quote. These tests read the pages as a customer would, and check the rules
// on what's printed there, against the catalog and the order.
import random
import ./catalog { Article, Catalog }
import ./flow { Percent }
import ./order { Order, Wish }
import ./page_reader { Row, Section, amounts, between, branches, number, sections }
import ./small_catalogs { draw_catalog, draw_order, draw_wish, slow_best }
import ./summary

data Pack {
  given: Catalog,
  wanted: Order,
  prices: List<Section>,
  sheets: List<Section>,
  utilities: List<Section>,
}

fn read_pack(given: Catalog, offered: Quote) -> Pack {
  Pack {
    given,
    wanted: offered.order,
    prices: sections(offer.page(offered)),
    sheets: sections(technical_sheet.page(offered)),
    utilities: sections(utilities_list.page(offered)),
  }
}

fn Pack.impossible_names(self) -> List<Text> {
  @prices[1..].flat_map(section => between(section.html, "<p>The optional ", " can"))
}

fn draw_packs() -> List<Pack> {
  var rng = random.new(1), packs = List<Pack>()
  while packs.size < 400 {
    given = draw_catalog(edit rng, can_branch: packs.size >= 200)
    wanted = draw_order(edit rng)
    offered = Quote(given, wanted) catch _ { continue }
    packs.push(read_pack(given, offered))
  }

  packs
}

// These are too rare for `draw_packs` to have any.
fn draw_packs_whose_extras_save_money() -> List<Pack> {
  var rng = random.new(3), packs = List<Pack>()
  while packs.size < 10 {
    stations = List.filled_by(3, at => Wish { ..draw_wish(edit rng), optional: at == 1 })
    given = draw_catalog(edit rng)
    offered = Quote(given, Order { ..draw_order(edit rng), stations }) catch _ { continue }
    if offered.extras.any(extra => extra.price < 0) { packs.push(read_pack(given, offered)) }
  }

  packs
}

// Quotes the pack's order again. Half of the rates are multiples of 25 %, which often leave half a
// cent.
fn Pack.draw_discounted(self, edit rng: random.Rng) -> Quote {
  hundredths = if rng.below(2) == 0 { 2_500 * (1 + rng.below(3)) } else { 1 + rng.below(9_999) }
  Quote(@given, Order { ..@wanted, discount_percent: Percent.units(hundredths) })
}

fn find_article(given: Catalog, id: Str) -> Article {
  articles = given.models.map(model => model.article.value)
    + given.connectors.map(connector => connector.article.value)
    + given.junctions.map(junction => junction.article.value)
  articles.first_where(article => article.id == id) else panic("the id is in the catalog")
}

fn Section.cents(self, given: Catalog) -> Int {
  @ids().sum(id => find_article(given, id).price_eur.units)
}

fn survivors(intake: Int, rows: [Row]) -> Int {
  var good = intake
  for row in rows { good -= (good * number(row.cells[4], 2)).ceil_div(10_000) }
  good
}

// Makes changes such as "Adds 2 × C1 Name of C1: 0.04 EUR" to a list of ids.
fn with_changes(take ids: List<Text>, changes: Str, given: Catalog) -> List<Text> {
  for change in changes.lines() {
    [verb, count, "×", id, .., price, "EUR"] = change.words().list() else panic("a change")
    expect number(price, 2) == number(count) * find_article(given, id).price_eur.units
    for _ in 0..number(count) {
      if verb == "Adds" {
        ids.push(id)
      } else {
        _ = ids.remove(ids.find(id) else panic("it's there"))
      }
    }
  }

  ids.sorted()
}

// Returns the position of each optional station, by the name that the customer should read.
fn extras_by_name(wanted: Order) -> Map<Text, Size> {
  var positions = Map<Text, Size>(), seen = Map<Text, Int>()
  for at, wish in wanted.stations {
    seen.increment(wish.station)
    if not wish.optional { continue }
    is_repeated = wanted.stations.count(other => other.station == wish.station) > 1
    name: Text = if is_repeated { "{wish.station} no. {seen[wish.station]}" } else { wish.station }
    positions[name] = at
  }

  positions
}

// Whether the order gets an offer once the extras at these positions are ordinary stations.
fn is_offered_with(given: Catalog, wanted: Order, chosen: [Size]) -> Bool {
  var firm = copy wanted
  for at in chosen { firm.stations[at].optional = false }
  is_offered = (Quote(given, firm).order == firm) catch _ { false }

  ordinary = firm.stations.filter(wish => not wish.optional)
  expect is_offered == (slow_best(given, ordinary, firm.target_per_hour) is not none)
  is_offered
}

// What the customer pays, in cents. Half a cent isn't charged.
fn expected_total(subtotal: Int, rate: Percent) -> Int {
  exact = subtotal * (10_000 - rate.units)
  exact / 10_000 + if exact % 10_000 > 5_000 { 1 } else { 0 }
}

test "on the sheet, neighbors fit, the promise holds, and just the slowest machines are named" {
  var tie_count = 0
  for pack in draw_packs() {
    for sheet in pack.sheets {
      limit = sheet.rows.map(row => number(row.cells[7])).min() else panic("a line has machines")
      expect limit >= pack.wanted.target_per_hour and sheet.html.contains("limited to {limit} per")
      if sheet.rows.count(row => row.is_marked) > 2 { tie_count += 1 }

      for at, row in sheet.rows {
        [item, name, inlet, _, _, intake, capacity, supported] = row.cells else panic("8 columns")
        expect number(item) == at + 1
        expect at == 0 or inlet == sheet.rows[at - 1].cells[3]
        expect find_article(pack.given, row.id()).capacity_per_hour["jar"] * row.count()
          == number(capacity)
        expect number(supported) == survivors(number(capacity), sheet.rows[at..])
        expect survivors(number(intake) - 1, sheet.rows[at..]) < pack.wanted.target_per_hour
        expect survivors(number(intake), sheet.rows[at..]) >= pack.wanted.target_per_hour
        expect row.is_marked == (number(supported) == limit)
        expect row.is_marked == sheet.html.contains("the {name} (item {item})")
      }
    }
  }

  expect tie_count > 0
}

test "on the sheet, branches only change at a junction, and every count is allowed" {
  var junction_count = 0
  for pack in draw_packs() {
    for row in pack.sheets.flat_map(sheet => sheet.rows) {
      (inlets, outlets) = (branches(row.cells[2]), branches(row.cells[3]))
      if pack.given.junctions.first_where(other => other.article.value.id == row.id())
          is some(junction) {
        junction_count += 1
        (trunk, several) = if junction.kind == :splitter {
          (inlets, outlets)
        } else {
          (outlets, inlets)
        }

        expect row.cells[1] == "{junction.kind.name} {row.id()}"
        expect trunk == 1 and 2 <= several <= junction.max_branches
      } else {
        expect inlets == row.count() and outlets == row.count()
      }

      for model in pack.given.models {
        if model.article.value.id == row.id() { expect row.count() <= model.max_side_by_side }
      }
    }

    stations = pack.sheets[0].rows.filter(row => row.id().starts_with("M"))
    for at, wish in pack.wanted.stations.filter(wish => not wish.optional) {
      expect stations[at].count() <= wish.max_side_by_side
    }
  }

  expect junction_count > 50
}

test "the offer has each optional station once, with a price or as impossible" {
  var mixed_count = 0
  for pack in draw_packs() {
    names = extras_by_name(pack.wanted).keys()
    impossible = pack.impossible_names()
    priced = pack.prices[1..]
      .flat_map(section => section.rows.map(row => row.cells[0]))
      .filter(name => not name.ends_with("together"))
    expect impossible == names.filter(name => not priced.has(name))
    expect priced == names.filter(name => not impossible.has(name))
    expect pack.prices[1..].any(section => section.html.contains("<table>")) == (priced.size > 0)
    if priced.size > 0 and impossible.size > 0 { mixed_count += 1 }
  }

  expect mixed_count > 0
}

test "an impossible extra is paired with the first priced one that it can be ordered with" {
  set_time_limit(120s)
  can_branch = each(false, true)
  var rng = random.new(1), outcomes = Set<Text>()
  for _ in 0..1_500 {
    given = draw_catalog(edit rng, 1, can_branch)
    ordinary = [rng.below(5), rng.below(5)]
    stations =
      List.filled_by(5, at => Wish { ..draw_wish(edit rng), optional: not ordinary.has(at) })
    wanted = Order { ..draw_order(edit rng), stations }
    offered = Quote(given, wanted) catch _ { continue }

    page = offer.page(offered).text().replace("&#39;", "'").replace("&quot;", `"`)
    sentences = between(page, "<p>The optional ", "</p>")
    expect between(summary.text(offered), "\nThe optional ", "\n") == sentences

    positions = extras_by_name(wanted)
    impossible = sentences.map(sentence => Text(sentence.cut_text(" can't").0))
    priced = positions.keys().filter(name => not impossible.has(name))
    for at, sentence in sentences {
      position = positions[impossible[at]]
      partners = priced.filter(name => is_offered_with(given, wanted, [position, positions[name]]))
      expect between(sentence, ". It can be added along with the optional ", "\n")
        == partners.first_items(1).map(name => "{name}.")

      if partners.size > 1 { outcomes.add("several") }
      outcomes.add(match partners.first() {
        some(name) => if positions[name] < position { "earlier" } else { "later" }
        none => "none"
      })
    }
  }

  expect outcomes.keys().sorted() == ["earlier", "later", "none", "several"]
}

test "the offer's prices and changes are those of the lines on the sheet" {
  for pack in draw_packs() {
    base = pack.sheets[0]
    items = pack.prices[0].rows
    expect items.size == base.rows.size + 1
    expect number(items[base.rows.size].cells[4], 2) == base.cents(pack.given)
    for at, row in base.rows {
      [item, function, model, description, price] = items[at].cells else panic("5 columns")
      article = find_article(pack.given, row.id())
      expect item == row.cells[0] and "{function} {model}" == row.cells[1]
      expect description
        == article.name + if row.count() == 1 { "" } else { ", {article.price_eur} EUR each" }
      expect number(price, 2) == article.price_eur.units * row.count()
    }

    priced_count = pack.wanted.stations.count(wish => wish.optional) - pack.impossible_names().size
    extras = pack.prices[1..].flat_map(section => section.rows)
    clash = pack.prices.any(section => section.html.contains("can't all be combined"))
    has_sum_warning = pack.prices.any(section => section.html.contains("Extras affect each other"))
    expect has_sum_warning == (priced_count >= 2 and not clash)
    expect extras.size == priced_count + if has_sum_warning { 1 } else { 0 }
    expect extras.size == pack.sheets.size - 1
    for at, sheet in pack.sheets[1..] {
      [name, changes, price, total] = extras[at].cells else panic("4 columns")
      expect sheet.title == "With {name}"
      expect number(total, 2) == sheet.cents(pack.given)
      expect number(price, 2) == sheet.cents(pack.given) - base.cents(pack.given)
      expect with_changes(base.ids(), changes, pack.given) == sheet.ids().sorted()
    }
  }
}

test "the utilities list has each line on the sheet, with the catalog's figures and their sums" {
  for pack in draw_packs() {
    expect pack.utilities.map(list => list.title) == pack.sheets.map(sheet => sheet.title)
    for line_number, sheet in pack.sheets {
      rows = pack.utilities[line_number].rows
      expect rows.map(row => row.cells[1]) == sheet.rows.map(row => row.cells[1]) + ["Total"]

      var totals = [0, 0, 0]
      for row in rows[..sheet.rows.size] {
        use = find_article(pack.given, row.id()).utilities
        amounts = [use.power_kw.units, use.air_nl_per_min.units, use.water_l_per_hour.units].map(
          amount => amount * row.count()
        )
        expect row.cells[2..].map(cell => number(cell, 3)) == amounts
        for at, amount in amounts { totals[at] += amount }
      }

      expect rows[sheet.rows.size].cells[2..].map(cell => number(cell, 3)) == totals
    }
  }
}

test "with a discount, the offer keeps its items and changes, and its amounts add up" {
  var rng = random.new(2), extra_signs = Set<Int>(), cent_away_count = 0
  for pack in draw_packs() + draw_packs_whose_extras_save_money() {
    offered = pack.draw_discounted(edit rng)
    rate = offered.order.discount_percent
    prices = sections(offer.page(offered))
    item_count = pack.sheets[0].rows.size
    expect prices[0].rows[..item_count] == pack.prices[0].rows[..item_count]

    subtotal = pack.sheets[0].cents(pack.given)
    base_total = expected_total(subtotal, rate)
    ending = prices[0].rows[item_count..]
    expect ending.map(row => number(row.cells[4], 2))
      == [subtotal, base_total - subtotal, base_total]
    expect ending.map(row => row.is_marked) == [false, false, true]

    extras = prices[1..].flat_map(section => section.rows)
    plain_extras = pack.prices[1..].flat_map(section => section.rows)
    expect extras.size == plain_extras.size
    for at, plain in plain_extras {
      [name, details, price, total] = extras[at].cells else panic("4 columns")
      (changes, some(discount)) = details.cut_text("\nDiscount {rate} %: ") else panic("it's shown")
      expect name == plain.cells[0] and changes == plain.cells[1]

      catalog_price = number(plain.cells[2], 2)
      expect number(total, 2) == expected_total(number(plain.cells[3], 2), rate)
      expect number(price, 2) == number(total, 2) - base_total
      expect number(price, 2) == catalog_price + number(discount, 2)
      extra_signs.add(number(discount, 2).sign())
      if catalog_price > 0 and number(price, 2) != expected_total(catalog_price, rate) {
        cent_away_count += 1
      }
    }
  }

  expect extra_signs.size == 3 and cent_away_count > 0
}

test "with a discount, the summary has the offer's amounts, and the other pages stay as they were" {
  var rng = random.new(2)
  for pack in draw_packs() {
    offered = pack.draw_discounted(edit rng)
    figures = between(offer.page(offered).text(), "<td class='number'>", "</td>")
    expect amounts(summary.text(offered)) == amounts(figures.join(" "))

    plain = Quote(pack.given, pack.wanted)
    expect technical_sheet.page(offered).text() == technical_sheet.page(plain).text()
    expect utilities_list.page(offered).text() == utilities_list.page(plain).text()
  }
}
