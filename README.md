# quotepack

quotepack is a command for the sales engineers of a packaging machine builder. You list the stations
that a customer wants, the product and the target speed, and it turns them into a priced offer from
your catalog.

It sizes the stations backward from the target, with several machines side by side where that's
allowed. It puts conveyors, adapters and junctions wherever neighbors don't match, picks the cheapest
such line, and shows which item limits the output. Optional extras are priced separately.

## Making an offer

Build the program once, and then give it a catalog, an order and the name of a new folder. These
commands run from the top of this project:

    stet release -o out/quotepack
    out/quotepack examples/catalog.json examples/order.json --out A-2027-014

The second one prints this summary:

    Offer A-2027-014 for Schwarzwälder Quellen GmbH & Co. KG

    Item  Function     Model   Supports/h           Price
       1  rinser       RS-14       13,693   48,000.00 EUR
       2  filler       FL-12       12,139  186,000.00 EUR
       3  capper       CP-15       14,805   54,000.00 EUR
       4  conveyor     IC-150      15,856    6,400.00 EUR
       5  labeler      LB-13       12,883   62,000.00 EUR
       6  adapter      TP-30       19,960      850.00 EUR
       7  adapter      TP-30       19,960      850.00 EUR
       8  adapter      LD-3        25,948   17,200.00 EUR
       9  case packer  PK-16       15,968  139,000.00 EUR
          Total                            514,300.00 EUR

    Promised: 12,000 per hour of PET 0.5 l.
    Output is limited to 12,139 per hour by the filler FL-12 (item 2).

    Extra                         Price   Total with it
    checkweigher          91,300.00 EUR  605,600.00 EUR
    date coder            14,900.00 EUR  529,200.00 EUR
    inspection            67,350.00 EUR  581,650.00 EUR
    all extras together  138,750.00 EUR  653,050.00 EUR

The order has five stations and three extras, and the program added the conveyor and the adapters.
"Supports/h" is what's left of an item's capacity at the end of the line, after its own rejects and
all later ones. An extra's price is all that it changes in the total. The checkweigher itself costs
21,500 EUR, but its rejects call for a larger filler, which needs conveyors.

The new folder is the *pack*. It has three pages, to open or print in a browser:

- `offer.html` has the line's prices, and each extra's price with what it adds and removes.
- `technical-sheet.html` has the connections, the rates and the limiting machine.
- `utilities.html` has the power, compressed air and water.

Without `--out`, you only get the summary. An existing folder is never replaced.

## Writing the two files

Both files are JSON, and it's easiest to start from a copy of the examples.

### The order

This is [the example's order](examples/order.json):

    {
      "offer_number": "A-2027-014",
      "date": "2027-01-07",
      "customer": "Schwarzwälder Quellen GmbH & Co. KG",
      "product": "PET 0.5 l",
      "target_per_hour": 12000,
      "stations": [
        {"station": "rinser"},
        {"station": "filler"},
        {"station": "capper"},
        {"station": "checkweigher", "optional": true},
        {"station": "labeler"},
        {"station": "date coder", "optional": true},
        {"station": "inspection", "optional": true},
        {"station": "case packer"}
      ]
    }

`target_per_hour` counts good products at the end of the line. The `stations` go from first to last,
and one with `"optional": true` is an [extra](#extras). Spell the product and the stations as the
catalog does. An order may also have a [`discount_percent`](#discounts), and a station may have a
[`max_side_by_side`](#machines-side-by-side).

### The catalog

[The catalog](examples/catalog.json) has the `supplier`'s name, its `models`, and any `connectors`
and `junctions`. A model is a machine that can be a station. A connector is a conveyor or an adapter,
which leads from one height or transfer to another. The transfer is how products cross from one
machine to the next, such as "single-lane". A junction splits the line into branches, or merges them.

| In | Field | Meaning |
|-|-|-|
| all | `id`, `name`, `price_eur` | The price is net. |
| all | `capacity_per_hour` | The most that it takes in, for each product that it handles. |
| all | `utilities` | `power_kw`, and optionally `air_nl_per_min` and `water_l_per_hour`. |
| models | `station` | What an order calls this kind of machine. |
| models | `reject_percent` | The share of its intake that it rejects. |
| models, junctions | `inlet`, `outlet` | A `height_mm`, and a `transfer`, which is "single-lane" if left out. |
| models | `max_side_by_side` | The most of it at one station, from 1 to 8. 1 if left out. |
| connectors | `kind` | `conveyor` or `adapter`. Neither rejects anything. |
| connectors | `max_rise_mm`, `max_drop_mm` | How far it can lead up or down from any height. 0 if left out. |
| connectors | `inlet_transfer`, `outlet_transfer` | Each is "single-lane" if left out. |
| junctions | `kind` | `splitter` or `merger`. Neither rejects anything. |
| junctions | `max_branches` | From 2 to 8. The junction's capacity is for all branches together. |

**Capacities are in single products, even after a case packer.** A palletizer that takes 1,000 cases
of 24 bottles an hour has a capacity of `24000`.

**Nothing is allowed for downtime.** The promised output is the order's target, even if an item has
to run at full capacity to reach it. What the line could do at most is shown, and isn't promised.

### Figures and names

Write thousands without a point. A `price_eur`, `air_nl_per_min` or `water_l_per_hour` with more than
two digits after its point is bad input, even if they're zeros, and even if the order doesn't use
that machine. So `48.000` is refused, and `48000`, `48000.5` and `48000.50` are valid. The rule
doesn't cover `power_kw`, which keeps three places, so there `1.500` is 1.5 kW.

Write decimals with a point. In either file, an unquoted figure with a comma or a second point between
its digits, like `3,5`, `48.000,00` or `1.048.000`, is bad input. The message names its field and its
line, and says how to write it.

Spell each product the same way throughout. A catalog is bad input if two of its product names differ
only in spaces, in capitals from A to Z, or in a comma for a point, like `PET 0.5 l` and `pet 0,5l`.
That covers all models, connectors and junctions, whatever the order uses, and the message gives both
spellings, each with an id. **Other misspellings go unnoticed.** `PET 0.50 l` counts as another
product, so a machine that lists it is passed over, which can make the line dearer.

## The finer rules

### Extras

The *base line* is the one without extras. Each extra is priced alone against it, and then all of
them together. Their prices don't simply add up, since they can share a larger model. To quote
another selection, make those stations ordinary ones. An extra that saves more than it costs has a
negative price.

An extra that can't be added doesn't stop the offer. The summary and the offer name it and say why,
and the others together are then "all priced extras together".

If that extra fits together with a priced one, its reason is followed by a sentence like "It can be
added along with the optional case packer." That names the first such extra in the order. The pair
gets no price, so order both as ordinary stations for that. Only pairs are tried, so there's no such
sentence for an extra that needs two others. Nor is there if the one that it needs is impossible too.

### Connectors in a row

The catalog may have `max_connectors_in_a_row` at its top level, a whole number from 0 to 100. It
counts the conveyors and adapters from one station or junction to the next, so with 0 those have to
match directly. Connectors side by side count once. Each line is the cheapest that keeps it. If it's
left out, there's no limit. A limit slows the search wherever the cheapest row exceeds it, which
shows with hundreds of connectors, or very short ones, and a limit of about 10 or more.

### Machines side by side

A station is one or more machines of one model, each on its own branch, up to the model's
`max_side_by_side`. For a small hall, an order's station may have that field too, as in
`{"station": "filler", "max_side_by_side": 1}`, and then the lower of the two holds.

Between neighboring stations, there's one merger if the earlier has several machines, and then one
splitter if the later has. Stations with equal counts may be joined branch to branch instead.
Connectors may stand on either side of a junction, and every branch gets the same ones. Nothing
stands before the first station or after the last. With a target of 19,000, the example's line begins:

    Item  Function     Model      Supports/h           Price
       1  rinser       RS-24          23,545   71,000.00 EUR
       2  splitter     SP-2           35,354   12,600.00 EUR
       3  filler       2 × FL-12      24,355  372,000.00 EUR
       4  merger       MG-2           35,640    9,800.00 EUR

Machines or connectors side by side are one item. Its capacity, price and utilities are one
machine's times the count, and its good output is rounded down once. The offer also gives the price
of each, and the technical sheet the number of branches. An extra's changes count single machines,
so going from one filler to two is "Adds 1 × FL-12", along with the junctions.

Each line is the cheapest over all models, counts, junctions and connectors, and over both ways to
join equal counts. Ties go to the least intake, then to the fewest machines at its stations, and then
to the fewest junctions.

### Discounts

An order's `discount_percent` is from 0 to 99.99, in whole hundredths of a percent, and is written
like a reject rate. Anything else is bad input. If it's 0 or left out, no discount is shown. With
`"discount_percent": 3.5`, the example's base line ends like this, in the summary and in the offer:

    Subtotal          514,300.00 EUR
    Discount  3.50 %  -18,000.50 EUR
    Total             496,299.50 EUR

Items keep their catalog prices. A line's discount is that percentage of their sum, rounded once to
the nearest cent, and half a cent goes to the customer.

An extra's "Price" and "Total with it" are both after the discount. Its price is still exactly the
difference between the two totals, so it can be a cent away from discounting that extra by itself.
In the offer, its "Adds" and "Removes" keep their catalog prices, and a last line follows them, like
"Discount 3.50 %: -521.50 EUR". That amount is positive for an extra that saves money.

The machines, the promised output, the technical sheet and the utilities list don't change.

### Refusals and exit codes

A run that fails says why on standard error.

- It exits with 1 if the catalog allows no base line, or doesn't have an optional station at all.
- It exits with 2 for bad input.
- It exits with 3 if the folder exists already or can't be written.
- It exits with 4 if the summary can't be printed. The folder is complete by then.

Stations that are said not to join have no line by themselves at the order's target. That can take
more than two, as when no labeler fits both its neighbors, or a later station's rejects outgrow a
conveyor. The reason then names them all.

A run that's killed while it writes can leave a hidden folder, `.partial-tree-of-NAME`, beside the
one that it was making. The next run into that name removes it.

## What is proved, and what is only tested

**Checked on every run.** The search proposes each line, with or without extras, and a check has to
accept it. It's proved that no line can skip that check, and that in any line that passes:

- every item's outlet has the height, the transfer and the number of branches of the next one's inlet;
- every item supports the promised output after its own rejects and all later ones, both in exact
  fractions and in whole products.

A line that failed the check would stop the run with a panic. That none does is only tested.

**Proved.** The proofs about a quote start from the catalog and the order as they were read, and end
at its figures, before those are put into words. They only cover the lines that are offered. They
don't show that a refused order or an impossible extra has no line, or that the reason given is true.

- The promised output is the order's target, with or without extras.
- The base line has just the order's stations that aren't optional, in order.
- Each optional station is either priced or listed as impossible, once, and in the order's sequence.
  A priced one's line has the base line's stations and that one, in its place. If the extras are
  priced together, that line has every station but the impossible ones.
- Every machine in those lines has the catalog's id, name, price, utilities and capacity for the
  order's product. A model has its listed rejects, inlet and outlet. A conveyor or an adapter has
  its listed transfers, rejects nothing, and stays within its reach. A junction has its listed
  kind, inlet and outlet, and rejects nothing.
- No station in those lines has more machines than its model and the order allow. A station or a
  connector has one machine on each branch, from its inlet to its outlet. A splitter leads from one
  branch to several, a merger from several to one, and neither has more than it allows.
- None of those lines has more connectors in a row than the catalog allows.
- A line's subtotal is the sum of the prices of its machines on all branches. Its discount is
  rounded as above, and is never negative or more than the subtotal. Its total is the subtotal less
  the discount, and a lower subtotal never gives a higher total. This holds for any percentage.
  That the printed totals use the order's percentage is only tested.
- An extra's price is the total of its line less the base total, to the cent, at the order's
  discount.
- That price also equals what the extra adds, less what it removes, less its own discount. Its
  discount is less than a cent away from the exact percentage.
- Making an extra's listed changes to the base line gives exactly the machines of the extra's line.
  Nothing is both added and removed.
- An item's supported output is exactly what's left of its capacity after its own rejects and all
  later ones, in whole products. Rounding never raises it, and loses at most one product at each
  item from there on.
- The items found to limit the line are exactly those with the lowest supported output, which is
  never below the promise.
- An item's required intake is the least that leaves the promised output in whole products, and
  is never above its capacity.
- The only way that a run writes files is one call to Stet's library, which is asked for a new
  folder. Making that whole or not at all is left to the library, and is only tested.

**Only tested.**

- Each line is the cheapest within the catalog's and the order's limits, wins its ties as above, has
  only the junctions that its counts allow, and is only refused or called an impossible extra if
  there's none. This is compared with trying every combination, for over 10,000 gaps, 12,000 lines
  and 2,400 whole orders from small catalogs, with and without a limit or branches. Very large lines
  are timed, and their base totals compared with a second search, in test/large.py and
  test/side_by_side.py. With branches, that search only covers catalogs without rejects.
- Stations that are said not to join have no line by themselves, and have one without the last of
  them. This is compared with trying every combination, for 1,600 orders from small catalogs.
- Two extras that are said to go together are offered once both are ordinary stations, and the first
  such priced extra is named. This is tried on the offers that 3,000 orders get from small catalogs.
- The files are read as described, with the right error messages and exit codes. A third decimal
  place is tried in every price, air and water figure of the example catalog, and a second spelling
  of each product in its models, connectors and junctions. Wrong separators are tried in every figure
  of both examples.
- The summary and the pages give the quote's figures, add up the utilities, and name all the items
  that tie for the limit. Every table row of 400 random packs is read back and checked. No test shows
  the pages in a browser.
- The summary and the offer agree on every amount, and a discount changes neither the machines nor
  the other two pages. Those 400 packs are each quoted again with a random discount.
- A pack is whole or absent after a crash or a failing disk, and never replaces another, even if
  two runs write it at once.
