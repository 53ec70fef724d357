// Worked examples, from a catalog to the summary.
import server/scenarios { CommandResult, run_command, write_file }
import ./catalog { Connection, Model }
import ./jar_line {
  catalog_of, checkweigher, conveyor, filler, junction, merger, model, order_of, outcome, packer,
  rinser, splitter,
}
import ./main { run_with_order, with_tool }
import ./samples {
  bottling_stations, catalog_json, example_order, glass_order_json, order_json, order_json_with,
  palletizer_catalog, unbranched_catalog, unbranched_unlimited_catalog,
}

// The base line

test "without a limit, any number of connectors may stand in a row" with scenarios {
  expected = """
    Offer A-2027-014 for Schwarzwälder Quellen GmbH & Co. KG

    Item  Function     Model  Supports/h           Price
       1  rinser       RS-14      13,693   48,000.00 EUR
       2  filler       FL-12      12,139  186,000.00 EUR
       3  capper       CP-15      14,805   54,000.00 EUR
       4  adapter      TP-30      19,820      850.00 EUR
       5  adapter      TP-30      19,820      850.00 EUR
       6  adapter      TP-30      19,820      850.00 EUR
       7  adapter      TP-30      19,820      850.00 EUR
       8  adapter      TP-30      19,820      850.00 EUR
       9  labeler      LB-13      12,883   62,000.00 EUR
      10  adapter      TP-30      19,960      850.00 EUR
      11  adapter      TP-30      19,960      850.00 EUR
      12  adapter      LD-3       25,948   17,200.00 EUR
      13  case packer  PK-16      15,968  139,000.00 EUR
          Total                           512,150.00 EUR

    Promised: 12,000 per hour of PET 0.5 l.
    Output is limited to 12,139 per hour by the filler FL-12 (item 2).

    Extra                         Price   Total with it
    checkweigher          88,300.00 EUR  600,450.00 EUR
    date coder            14,900.00 EUR  527,050.00 EUR
    inspection            64,350.00 EUR  576,500.00 EUR
    all extras together  135,750.00 EUR  647,900.00 EUR

    """
  with_tool(() => {
    write_file("catalog", unbranched_unlimited_catalog)
    expect run_command("catalog order") == CommandResult { stdout: expected }
  })
}

test "the summary names both machines that tie for the limit" with scenarios {
  expected = """
    Offer A-2027-014 for Schwarzwälder Quellen GmbH & Co. KG

    Item  Function  Model  Supports/h           Price
       1  rinser    RS-14      12,250   48,000.00 EUR
       2  filler    FL-12      12,250  186,000.00 EUR
       3  capper    CP-15      14,940   54,000.00 EUR
          Total                        288,000.00 EUR

    Promised: 12,000 per hour of PET 0.5 l.
    Output is limited to 12,250 per hour by the rinser RS-14 (item 1) and the filler FL-12 (item 2).

    """
  with_tool(() => {
    write_file("catalog", catalog_json.replace(`"PET 0.5 l": 14000`, `"PET 0.5 l": 12413`))
    expect run_with_order(order_json_with(12_000, bottling_stations))
      == CommandResult { stdout: expected }
  })
}

// Machines side by side

test "two fillers stand between a splitter and a merger, and their output is rounded once" {
  just_enough = model("filler", "F-10", 100_000, 10_050, rejects: 1, most: 3)
  given = catalog_of([rinser, just_enough, packer], [splitter, merger])
  wanted = order_of(19_899, "rinser filler packer")
  expect text(Quote(given, wanted)) == """
    Offer A-1 for Quellen GmbH

    Item  Function  Model     Supports/h           Price
       1  rinser    R-30          29,700   20,000.00 EUR
       2  splitter  SP-2          39,600    8,000.00 EUR
       3  filler    2 × F-10      19,899  200,000.00 EUR
       4  merger    MG-2          40,000    6,000.00 EUR
       5  packer    P-30          30,000   50,000.00 EUR
          Total                           284,000.00 EUR

    Promised: 19,899 per hour of jar.
    Output is limited to 19,899 per hour by the filler 2 × F-10 (item 3).

    """
}

test "connectors stand on either side of a junction, which starts a new row" {
  low = model("rinser", "R-30", 20_000, 30_000, height_mm: 900)
  tall = model("filler", "F-10", 100_000, 10_000, rejects: 1, most: 2, height_mm: 1_100)
  var given = catalog_of([low, tall, packer], [splitter, merger])
  given.connectors = [conveyor("C-11", 2_000, 11_000), conveyor("C-25", 5_000, 25_000)]
  given.max_connectors_in_a_row = 1
  wanted = order_of(19_000, "rinser filler packer")
  expect text(Quote(given, wanted)) == """
    Offer A-1 for Quellen GmbH

    Item  Function  Model     Supports/h           Price
       1  rinser    R-30          29,700   20,000.00 EUR
       2  conveyor  C-25          24,750    5,000.00 EUR
       3  splitter  SP-2          39,600    8,000.00 EUR
       4  conveyor  2 × C-11      21,780    4,000.00 EUR
       5  filler    2 × F-10      19,800  200,000.00 EUR
       6  conveyor  2 × C-11      22,000    4,000.00 EUR
       7  merger    MG-2          40,000    6,000.00 EUR
       8  packer    P-30          30,000   50,000.00 EUR
          Total                           297,000.00 EUR

    Promised: 19,000 per hour of jar.
    Output is limited to 19,800 per hour by the filler 2 × F-10 (item 5).

    """
}

test "equal counts are joined branch to branch, and nothing stands at either end" {
  capper = model("capper", "K-12", 30_000, 12_000, most: 2, height_mm: 950)
  var given = catalog_of([rinser, filler, capper, packer], [splitter, merger])
  given.connectors = [conveyor("C-11", 2_000, 11_000)]
  wanted = order_of(19_000, "rinser? filler capper packer?")
  expect text(Quote(given, wanted)) == """
    Offer A-1 for Quellen GmbH

    Item  Function  Model     Supports/h           Price
       1  filler    2 × F-10      19,800  200,000.00 EUR
       2  conveyor  2 × C-11      22,000    4,000.00 EUR
       3  capper    2 × K-12      24,000   60,000.00 EUR
          Total                           264,000.00 EUR

    Promised: 19,000 per hour of jar.
    Output is limited to 19,800 per hour by the filler 2 × F-10 (item 1).

    Extra                        Price   Total with it
    rinser               28,000.00 EUR  292,000.00 EUR
    packer               60,000.00 EUR  324,000.00 EUR
    all extras together  88,000.00 EUR  352,000.00 EUR

    """
}

test "two branches are merged and split into three, and a junction can limit the output" {
  labeler = model("labeler", "L-7", 25_000, 7_000, most: 4)
  wide = junction(:splitter, "SP-4", 11_000, 19_500, max_branches: 4)
  slow = junction(:merger, "MG-S", 1_000, 18_999)
  given = catalog_of([filler, labeler], [splitter, merger, wide, slow])
  wanted = order_of(19_000, "filler labeler")
  expect text(Quote(given, wanted)) == """
    Offer A-1 for Quellen GmbH

    Item  Function  Model     Supports/h           Price
       1  filler    2 × F-10      19,800  200,000.00 EUR
       2  merger    MG-2          40,000    6,000.00 EUR
       3  splitter  SP-4          19,500   11,000.00 EUR
       4  labeler   3 × L-7       21,000   75,000.00 EUR
          Total                           292,000.00 EUR

    Promised: 19,000 per hour of jar.
    Output is limited to 19,500 per hour by the splitter SP-4 (item 3).

    """
}

test "eight of the fastest and dearest machines can be offered" {
  largest = model("filler", "F", 100_000_000, 1_000_000_000, rejects: 87.5, most: 8)
  printed = text(Quote(catalog_of([largest]), order_of(1_000_000_000, "filler")))
  expect printed.contains("8 × F  1,000,000,000  800,000,000.00 EUR")
}

// Priced extras

test "an extra pays for a second filler and its junctions" {
  large = model("filler", "F-20", 230_000, 20_000, rejects: 1)
  given = catalog_of([rinser, filler, large, checkweigher, packer], [splitter, merger])
  wanted = order_of(9_900, "rinser filler checkweigher? packer")
  expect text(Quote(given, wanted)) == """
    Offer A-1 for Quellen GmbH

    Item  Function  Model  Supports/h           Price
       1  rinser    R-30       29,700   20,000.00 EUR
       2  filler    F-10        9,900  100,000.00 EUR
       3  packer    P-30       30,000   50,000.00 EUR
          Total                        170,000.00 EUR

    Promised: 9,900 per hour of jar.
    Output is limited to 9,900 per hour by the filler F-10 (item 2).

    Extra                  Price   Total with it
    checkweigher  129,000.00 EUR  299,000.00 EUR

    """
}

test "the summary tells two stations of a kind apart, and warns of extras that clash"
    with scenarios {
  with_tool(() => {
    write_file("catalog", unbranched_catalog)
    expect run_with_order(order_json.replace("date coder", "labeler")).stdout
      .contains("labeler no. 2")
    expect run_with_order(order_json.replace("12000", "17400")).stdout
      .contains("can't all be combined: the filler")
  })
}

test "extras that clash are priced alone, and a warning follows their table" with scenarios {
  expected = """
    Offer A-2027-014 for Schwarzwälder Quellen GmbH & Co. KG

    Item  Function  Model  Supports/h           Price
       1  filler    FL-18      17,892  243,000.00 EUR
          Total                        243,000.00 EUR

    Promised: 17,500 per hour of PET 0.5 l.
    Output is limited to 17,892 per hour by the filler FL-18 (item 1).

    Extra                 Price   Total with it
    checkweigher  36,300.00 EUR  279,300.00 EUR
    inspection    48,200.00 EUR  291,200.00 EUR
    The extras can't all be combined: the filler has to put out 17983 good products per hour, and the best model gives 17892.

    """
  stations = [
    `{"station": "filler", "max_side_by_side": 1}`,
    `{"station": "checkweigher", "optional": true}`,
    `{"station": "inspection", "optional": true}`,
  ]
  with_tool(() => {
    expect run_with_order(order_json_with(17_500, stations)) == CommandResult { stdout: expected }
  })
}

// Impossible extras

test "an extra can be impossible for want of a splitter, or of room in the hall" {
  given = catalog_of([rinser, filler, checkweigher, packer], [merger])
  var wanted = order_of(19_800, "rinser? filler checkweigher? packer")
  wanted.stations[1].max_side_by_side = 2
  expect text(Quote(given, wanted)) == """
    Offer A-1 for Quellen GmbH

    Item  Function  Model     Supports/h           Price
       1  filler    2 × F-10      19,800  200,000.00 EUR
       2  merger    MG-2          40,000    6,000.00 EUR
       3  packer    P-30          30,000   50,000.00 EUR
          Total                           256,000.00 EUR

    Promised: 19,800 per hour of jar.
    Output is limited to 19,800 per hour by the filler 2 × F-10 (item 1).

    The optional rinser can't be added to the base line: no conveyors, adapters or junctions join the rinser to the filler for this product and speed.
    The optional checkweigher can't be added to the base line: the filler has to put out 20205 good products per hour, and the best model gives 19800, with 2 side by side.

    """
}

test "if no extra has a price, the sentences stand in place of the table" with scenarios {
  ending = """
    (item 3).

    The optional checkweigher can't be added to the base line: the filler has to put out 18153 good products per hour, and the best model gives 17892.
    The optional labeler no. 2 can't be added to the base line: the filler has to put out 17970 good products per hour, and the best model gives 17892.
    The optional inspection can't be added to the base line: the filler has to put out 18098 good products per hour, and the best model gives 17892.

    """
  with_tool(() => {
    write_file("catalog", unbranched_catalog)
    outcome = run_with_order(order_json.replace("date coder", "labeler").replace("12000", "17700"))
    expect outcome.exit_code == 0 and outcome.stdout.ends_with(ending)
  })
}

test "a warning of extras that clash comes before an impossible one" with scenarios {
  with_tool(() => {
    write_file("catalog", unbranched_catalog)
    printed = run_with_order(glass_order_json().replace("7000", "11600")).stdout
    [.., clash, impossible] = printed.lines() else panic("there's a summary")
    expect clash.starts_with("The extras can't all be combined: the filler")
    expect impossible.starts_with("The optional date coder can't be added")
  })
}

test "an impossible extra is followed by the priced one that it fits behind" {
  wanted = example_order(["labeler", "date coder?", "case packer?", "palletizer?"])
  expect text(Quote(catalog.parse(palletizer_catalog), wanted)) == """
    Offer A-2027-014 for Schwarzwälder Quellen GmbH & Co. KG

    Item  Function  Model  Supports/h          Price
       1  labeler   LB-13      12,909  62,000.00 EUR
          Total                        62,000.00 EUR

    Promised: 12,000 per hour of PET 0.5 l.
    Output is limited to 12,909 per hour by the labeler LB-13 (item 1).

    Extra                                Price   Total with it
    date coder                   14,900.00 EUR   76,900.00 EUR
    case packer                 157,900.00 EUR  219,900.00 EUR
    all priced extras together  172,800.00 EUR  234,800.00 EUR
    The optional palletizer can't be added to the base line: no conveyors or adapters join the labeler to the palletizer for this product and speed, with at most 3 in a row. It can be added along with the optional case packer.

    """
}

// Discounts

test "with a discount, the line ends with three rows" {
  given = catalog_of([rinser, filler, packer])
  wanted = order_of(9_000, "rinser filler packer", discount_percent: 3.5)
  expect text(Quote(given, wanted)) == """
    Offer A-1 for Quellen GmbH

    Item  Function  Model   Supports/h           Price
       1  rinser    R-30        29,700   20,000.00 EUR
       2  filler    F-10         9,900  100,000.00 EUR
       3  packer    P-30        30,000   50,000.00 EUR
          Subtotal                      170,000.00 EUR
          Discount  3.50 %               -5,950.00 EUR
          Total                         164,050.00 EUR

    Promised: 9,000 per hour of jar.
    Output is limited to 9,900 per hour by the filler F-10 (item 2).

    """
}

test "a discount of 0 isn't shown" {
  given = catalog_of([rinser, filler, model("coder", "D-30", 7_000, 30_000), packer])
  wanted = order_of(9_000, "rinser filler coder? packer", discount_percent: 0)
  expect text(Quote(given, wanted)) == """
    Offer A-1 for Quellen GmbH

    Item  Function  Model  Supports/h           Price
       1  rinser    R-30       29,700   20,000.00 EUR
       2  filler    F-10        9,900  100,000.00 EUR
       3  packer    P-30       30,000   50,000.00 EUR
          Total                        170,000.00 EUR

    Promised: 9,000 per hour of jar.
    Output is limited to 9,900 per hour by the filler F-10 (item 2).

    Extra         Price   Total with it
    coder  7,000.00 EUR  177,000.00 EUR

    """
}

test "half a cent of the line's discount goes to the customer" {
  given = catalog_of([
    model("rinser", "R-30", 20_000.04, 30_000),
    model("filler", "F-10", 100_000.03, 10_000, rejects: 1),
    model("packer", "P-30", 50_000.03, 30_000),
  ])
  wanted = order_of(9_000, "rinser filler packer", discount_percent: 5)
  expect text(Quote(given, wanted)) == """
    Offer A-1 for Quellen GmbH

    Item  Function  Model   Supports/h           Price
       1  rinser    R-30        29,700   20,000.04 EUR
       2  filler    F-10         9,900  100,000.03 EUR
       3  packer    P-30        30,000   50,000.03 EUR
          Subtotal                      170,000.10 EUR
          Discount  5.00 %               -8,500.01 EUR
          Total                         161,500.09 EUR

    Promised: 9,000 per hour of jar.
    Output is limited to 9,900 per hour by the filler F-10 (item 2).

    """
}

test "a discount covers the junctions and the machines on every branch" {
  dearer = model("rinser", "R-30", 20_000.02, 30_000)
  large = model("filler", "F-20", 230_000, 20_000, rejects: 1)
  given = catalog_of([dearer, filler, large, packer], [splitter, merger])
  wanted = order_of(15_000, "rinser filler packer", discount_percent: 12.25)
  expect text(Quote(given, wanted)) == """
    Offer A-1 for Quellen GmbH

    Item  Function  Model     Supports/h           Price
       1  rinser    R-30          29,700   20,000.02 EUR
       2  splitter  SP-2          39,600    8,000.00 EUR
       3  filler    2 × F-10      19,800  200,000.00 EUR
       4  merger    MG-2          40,000    6,000.00 EUR
       5  packer    P-30          30,000   50,000.00 EUR
          Subtotal                        284,000.02 EUR
          Discount  12.25 %               -34,790.00 EUR
          Total                           249,210.02 EUR

    Promised: 15,000 per hour of jar.
    Output is limited to 19,800 per hour by the filler 2 × F-10 (item 3).

    """
}

test "extras get the discount, alone and together" {
  large = model("filler", "F-20", 230_000, 20_000, rejects: 1)
  weigher = model("checkweigher", "W-30", 12_000, 30_000, rejects: 2)
  coder = model("coder", "D-30", 7_000, 30_000)
  given = catalog_of([rinser, filler, large, weigher, coder, packer])
  wanted = order_of(9_800, "rinser filler checkweigher? coder? packer", discount_percent: 10)
  expect text(Quote(given, wanted)) == """
    Offer A-1 for Quellen GmbH

    Item  Function  Model    Supports/h           Price
       1  rinser    R-30         29,700   20,000.00 EUR
       2  filler    F-10          9,900  100,000.00 EUR
       3  packer    P-30         30,000   50,000.00 EUR
          Subtotal                       170,000.00 EUR
          Discount  10.00 %              -17,000.00 EUR
          Total                          153,000.00 EUR

    Promised: 9,800 per hour of jar.
    Output is limited to 9,900 per hour by the filler F-10 (item 2).

    Extra                         Price   Total with it
    checkweigher         127,800.00 EUR  280,800.00 EUR
    coder                  6,300.00 EUR  159,300.00 EUR
    all extras together  134,100.00 EUR  287,100.00 EUR

    """
}

test "an extra that saves money saves less after a discount" {
  coder = Model { ..model("coder", "D-30", 4_000, 30_000), outlet: Connection { height_mm: 900 } }
  labeler = model("labeler", "L-5", 30_000, 5_000, height_mm: 900)
  low = model("packer", "P-30", 50_000, 30_000, height_mm: 900)
  var given = catalog_of([filler, coder, labeler, low])
  given.connectors = [conveyor("C-100", 6_000, 30_000)]
  wanted = order_of(9_000, "filler coder? labeler? packer", discount_percent: 2.5)
  expect text(Quote(given, wanted)) == """
    Offer A-1 for Quellen GmbH

    Item  Function  Model   Supports/h           Price
       1  filler    F-10         9,900  100,000.00 EUR
       2  conveyor  C-100       30,000    6,000.00 EUR
       3  packer    P-30        30,000   50,000.00 EUR
          Subtotal                      156,000.00 EUR
          Discount  2.50 %               -3,900.00 EUR
          Total                         152,100.00 EUR

    Promised: 9,000 per hour of jar.
    Output is limited to 9,900 per hour by the filler F-10 (item 1).

    Extra          Price   Total with it
    coder  -1,950.00 EUR  150,150.00 EUR
    The optional labeler can't be added to the base line: the labeler has to put out 9000 good products per hour, and the best model gives 5000.

    """
}

test "an extra's price is the change in the total, even if its own discount would round otherwise" {
  // 5 % of each price ends in half a cent, and 5 % of both doesn't.
  given = catalog_of([model("filler", "F", 100.10, 1), model("coder", "D", 10.10, 1)])
  printed = text(Quote(given, order_of(1, "filler coder?", discount_percent: 5)))
  expect printed.contains(" 95.09 EUR\n") and printed.ends_with("coder  9.60 EUR     104.69 EUR\n")
}
