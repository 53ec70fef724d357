# Notes

## Open questions
None.

## Rules that must always hold
1. Every machine in my line fits the next one: the same height and the same transfer.
2. The output that I'm promised is never more than any machine can support, after its own rejects
   and all later ones.
3. An extra's price is exactly what it changes in my total, with every adapter and larger model.
4. The machine that's shown as limiting the output is the one that does.
5. I get the stations that I asked for, in my order, as the cheapest line that the catalog allows.
   I'm only refused if it allows no base line, or if an optional station isn't in it at all.
6. A pack is written whole or not at all, and never replaces an earlier one.
7. A price written with a point before its last three digits never reaches an offer.
8. No line that I'm offered has more connectors in a row than my catalog allows, and each is the
   cheapest within that limit.
9. Every optional station in an offer is either priced or named as impossible, never both, and is
   only called impossible if the catalog allows no line with just that extra.

## Other rules
- The promised output is the customer's target. What the line could do at most is shown, and isn't
  promised.
- Rates are whole products per hour, even after a case packer. Each machine's good output is rounded
  down, so a model that would only just do in fractions may be passed over.
- At a connection, the heights have to be equal to the millimeter, and the transfers equal too.
- A station is one machine. Two are never run side by side, and nothing is allowed for downtime.
- A conveyor or an adapter can be what limits the output. Machines that tie are all named.
- Of lines that cost the same, one that takes in the fewest products is offered. Of chains of
  connectors that cost the same, one of the shortest is.
- If the catalog limits the connectors in a row, the reason that two stations can't be joined gives
  that limit, even where a longer row wouldn't help.
- An extra is a station that the order marks as optional. Spare parts and services aren't quoted.
- Each extra is priced alone against the base line. Those that have a price are also tried together,
  if there are at least two. Any other selection needs an offer of its own.
- An extra that saves more than it costs has a negative price.
- An extra that's impossible alone gets a sentence with the reason, at the end of the summary and
  under "Optional extras" in the offer, in the order's sequence. The other two pages leave it out,
  and the rest together are named "all priced extras together". If no extra has a price, there's no
  table of extras.
- If the priced extras are impossible together, the summary and the offer say so.
- The documents are in English, with net prices in euros.
- Stations, products and transfers match only if they're spelled exactly alike.
- An unknown field, a null or a repeated id is an error. So is a number that no machine has: a rate
  above 1,000,000,000, a height above 20,000 mm, a price above 100,000,000 EUR, a utility above
  1,000,000, or rejects of 100 %. A reject rate is a whole number of hundredths of a percent.
- The limit of two digits after the point also holds for a figure in quotes, and for one with an
  exponent, whose own digits don't count. So `4.85e4` is valid, and `4.850e4` isn't.
