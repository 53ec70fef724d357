# Reviews

## 2027-01-08, second review, at e20ddfe

No new kind of bug. The first review's bug, below, is still open, and here is a second way to reach
it. No wrong price, connection or promise turned up.

### Bug: the same false reason, when an extra's rejects outgrow a conveyor

**Input.** The example catalog with the IC-150 as its only connector, and that conveyor's capacity
for `PET 0.5 l` set to 12100. The order is:

    {"offer_number": "1", "date": "2027-01-08", "customer": "Ann", "product": "PET 0.5 l",
     "target_per_hour": 12000, "stations": [{"station": "capper"}, {"station": "date coder"},
     {"station": "inspection", "optional": true}]}

**What it did.** It exits with 0, and promises 12,000 per hour from a line in which the IC-150 joins
the capper to the date coder. Below that line, both the summary and offer.html say:

> The optional inspection can't be added to the base line: no conveyors or adapters join the capper
> to the date coder for this product and speed, with at most 3 in a row.

**Right answer.** The inspection is impossible, but the reason has to be true. The only speed that
the offer promises is 12,000, and at that speed it joins those two stations. The inspection's
rejects mean that the conveyor would have to carry 12,146 per hour, which the sentence doesn't say.
With a capacity of 12,146, the line is offered. Unlike in the first review's case, no choice of
models is involved, so try a cure on both.

**How often.** In the random catalogs below, 381 of 950 reasons of this kind named two stations that
can be joined at the order's target, as a line of just those two. With the example catalog as it
stands, none of 4,115 did.

### For the owner to decide

README.md, NOTES.md or a ticket asks for each of these, so they aren't counted as bugs.

- **An extra that needs another extra never gets a price.** Add a palletizer that takes `cases` to
  the example catalog, and order a labeler with an optional case packer and an optional palletizer.
  The customer reads that the palletizer "can't be added to the base line", and it's never tried
  with other extras. Nothing says that it fits behind the case packer, as it does in a firm order.
- **Capacities after a case packer are still in bottles,** which README.md doesn't say. A palletizer
  entered as 1,000 per hour, meaning cases of 24, is called too slow for the example's 12,000
  bottles.
- **A refusal doesn't say when the order's own limit is the cause.** A filler at 19,000 with
  `"max_side_by_side": 1` gets "the best model gives 17892", though two FL-12 would do.

### What else was tried, and held

- 3,000 random catalogs with 5 to 10 stations, and with rejects and branches together, which the
  project's large tests leave out. A separately written search agreed on all 983 refusals, on the
  impossible extras, and on the totals of all 6,899 lines. Shuffling a catalog changed no total, and
  making the priced extras ordinary stations gave their total together.
- The figures in all 393 reasons that a station is too slow. On every technical sheet, the required
  intakes, the marked rows and the items named as the limit.
- The example catalog with 535 lists of stations, both products and 62 targets. No run panicked. The
  24 given cases pass in the built program.
- 90 ways to write a figure, a date or a field's name, such as escaped names, quoted prices,
  repeated products, and points for thousands in capacities, heights and targets.
- Options in any position, paths that aren't UTF-8, a pack inside a pack, umasks, a limit on file
  size, and closed outputs. Links planted as or in the hidden folder were left alone, as were their
  targets.
- Nine kinds of catalog at the size that the ticket on machines side by side names, with no limit
  and a limit of 3. The slowest took 2 s and 312 MB in a release build.

No browser was at hand, so still nobody has seen the pages on a screen or in print.

## 2027-01-08, at 8e1b61d

One bug, in the reason that's given for no line. No wrong price, connection or promise turned up.

### Bug: an offer tells the customer that two stations can't be joined, while it joins them

**Input.** The example catalog with `"max_connectors_in_a_row": 0`, and this order:

    {"offer_number": "1", "date": "2027-01-08", "customer": "Ann", "product": "PET 0.5 l",
     "target_per_hour": 12000, "stations": [{"station": "capper"}, {"station": "labeler"},
     {"station": "date coder", "optional": true}]}

**What it did.** It exits with 0, and offers the capper CP-15 joined directly to the labeler LB-21.
Below that line, both the summary and offer.html say:

> The optional date coder can't be added to the base line: no conveyors or adapters join the capper
> to the labeler for this product and speed, with at most 0 in a row.

**Right answer.** The date coder is impossible, but the reason has to be true. README.md promises to
"say why", and this sentence says that the line on offer can't be built. The capper and the labeler
do join, for this product, speed and limit. What's missing is one labeler that fits both neighbors:
the LB-21 only fits the capper, and the LB-13 only fits the date coder.

If the date coder isn't optional, the order is refused with the same false reason. It also happens at
the example's limit of 3, once the LB-13 and the DC-30 have `"transfer": "neck"` at both ends.

### For the owner to decide

README.md or NOTES.md names each of these, so they aren't counted as bugs. Each was tried.

- **A misspelled product in the catalog silently changes the offer.** With `PET 0,5 l` in just the
  FL-12's capacities, the example costs 584,100 EUR in place of 514,300 EUR, with no warning.
- **Rounding down at every item can cost real money.** With the FL-12's capacity at 12,257, the
  example's line gives 12,001.48 per hour in exact fractions. It's passed over for one that costs
  34,800 EUR more.
- **The promise can have no margin.** At a target of 12,139, the example promises exactly its
  filler's limit. The offer doesn't say that nothing is allowed for downtime.
- **A discount with a German comma isn't reported by its field,** though the ticket asks that of any
  bad discount. `"discount_percent": 3,5` gives "has a syntax error at line 3, column 25".
- **Equal counts can refuse a line that junctions would join.** Take the example catalog without
  connectors or the FL-18 and LB-21, with up to two LB-13, and the splitter's outlet at 950 mm. A
  filler and a labeler at 19,000 get "no conveyors, adapters or junctions join" them, though the
  merger and the splitter would.
- **A high limit on connectors can take minutes.** With 12 stations of 15 models, 12 junctions and
  three transfers, 60 connectors took 50 s at a limit of 100 (0.4 s with none), where the ticket on
  machines side by side asks for a few seconds. 300 connectors took 193 s at a limit of 20 (3 s with
  none). Both catalogs are far-fetched: heights are meters apart, and conveyors that rise only a
  few centimeters are the cheapest way up. At a limit of 3, that ticket's size took under 2 s.
- **`"power_kw": 1.500` is listed as 1.5 kW** with no warning, as an earlier ticket asked.

### What else was tried, and held

- 6,000 random catalogs and orders, with rejects, branches, limits, ties, repeated stations and
  discounts, against a separately written search. It agreed on all 2,005 refusals, on which extras
  are impossible, and on the price and tie-breaks of all 9,014 lines. The connections, supported
  outputs, utility totals, extras' changes and amounts were read back from the pages, and the
  summary had the offer's amounts.
- About 90 odd inputs: the edges of discounts, targets and prices, points for thousands, nulls,
  repeated and unknown fields, cut or doubled files, other encodings, and control characters in
  names. A line of 16 trillion EUR had the right total at 99.99 %.
- Input through pipes and links. Output into existing, linked, nested and oddly named folders, six
  runs into one folder at once, a full standard output, and 600 runs sent a kill at different
  moments. Each pack was whole or absent, and the next run removed any hidden folder.

The pages were read as HTML, and not in a browser.
