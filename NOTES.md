# Notes

## Rules that must always hold
1. Every branch of my line is connected. Neighbors match in height, transfer and number of branches,
   which only changes at a junction that allows that many.
2. The output that I'm promised is never more than any item can support, after its own rejects and
   all later ones. The item that's shown as limiting the output is the one that does.
3. I get the stations that I asked for, in my order, as the cheapest line within my limits. No line
   has more connectors in a row than my catalog allows, or more machines at a station than my catalog
   and my order allow.
4. I'm only refused if my catalog allows no base line, or if an optional station isn't in it at all.
   Stations that I'm told can't be joined really have no line by themselves at my target.
5. Every machine on every branch counts in the totals and the utilities. An extra's price is exactly
   what it changes in my total, with every adapter, junction, larger model and further machine, and
   after any discount.
6. Every optional station in an offer is either priced or named as impossible, never both, and is
   only called impossible if the catalog allows no line with just that extra. Two extras that I'm
   told can be added together are offered once I order both as ordinary stations.
7. The base line's total is exactly its subtotal less the discount shown, and the summary and the
   offer agree on every amount.
8. A discount never changes which machines I'm offered, or the output that I'm promised.
9. A price written with a point before its last three digits never reaches an offer.
10. A pack is written whole or not at all, and never replaces an earlier one.

## Other rules

### The line
- Each item's good output is rounded down to whole products, so a model that would only just do in
  fractions may be passed over.
- At a connection, the heights have to be equal to the millimeter.
- A station gets more machines than its speed calls for if that makes the line cheaper or possible,
  as by saving junctions.
- A junction may have branches to spare. The technical sheet shows those in use, and an extra that
  only uses more or fewer of them doesn't list the junction as a change.
- A conveyor, an adapter or a junction can be what limits the output.
- Of rows of connectors that cost the same in one gap, one of the shortest is offered.

### Reasons that there's no line
- If a station is too slow, the reason gives the most that any model puts out at its highest allowed
  count, whether or not junctions exist. If that takes several machines, it names the fewest that do.
- The reason that stations can't be joined starts at the last one from which there's no line to the
  end. From there it names the fewest in a row that have no line by themselves, at the order's target
  and within its limits on machines side by side. Three or more "can't all be joined in one line".
- The reason that two stations can't be joined mentions junctions if the catalog and the order allow
  either one several machines for this product, even if the catalog has no junctions.
- If the catalog limits the connectors in a row, the reason that stations can't be joined gives
  that limit, even where a longer row wouldn't help.

### The summary and the pages
- They're in English, with net prices in euros. Spare parts and services aren't quoted.
- A discount above 0 % is shown even where it comes to 0.00 EUR. A positive amount has no plus sign.
- The sentences on impossible extras stand at the end of the summary and under "Optional extras" in
  the offer, in the order's sequence. The other two pages leave those extras out.
- If no extra has a price, there's no table of extras. If only one has, there's no row for them
  together. If the priced extras are impossible together, the summary and the offer say so.

### The two files
- An order's stations and product, and any two transfers, match only if they're spelled exactly
  alike.
- In the rule on two spellings of a product, a space is the ordinary one, and not a tab or a
  non-breaking one. Only the first such pair is reported.
- An unknown field, a null or a repeated id is an error. So is a number that no machine has: a rate
  above 1,000,000,000, a height above 20,000 mm, a price above 100,000,000 EUR, a utility above
  1,000,000, or rejects of 100 %. A reject rate is a whole number of hundredths of a percent. These
  bounds are for one machine, and an item of several may exceed them.
- The limit of two digits after the point also holds for a figure in quotes, and for one with an
  exponent, whose own digits don't count. So `4.85e4` is valid, and `4.850e4` isn't.
- Only a file's first syntax error is reported. It gets the advice on separators if it's in a field's
  figure, and a comma or two points there have a digit on each side. Any other, like `3.5%`, `3, 5`
  or `48 000`, is reported by its line and column, and not by its field.
