# Notes

## Open questions
- **How many connectors may stand in a row?** Any number, if that's cheapest. The example's line has
  five transfer plates in one gap. The alternative is a limit in the catalog, and dearer offers.
- **What is an extra's price when several are ordered?** Extras affect each other: two may share a
  larger filler, or need one only together. Each is priced alone against the base line. The offer
  says so, and also prices all of them together. Any other selection needs an offer of its own.
- **What can be an extra?** Taken to be a station that the order marks as optional, since that is
  what can require adapters and larger models. Spare parts and services aren't quoted.
- **Which output is promised?** The customer's target. What the line could do at most is shown on
  the technical sheet, and isn't promised.
- **What has to match at a connection?** SPEC.md names only heights. They have to be equal to the
  millimeter. A catalog may also name a transfer, such as "single-lane", which has to be equal too.
- **Should the documents be in German, or show VAT?** They're in English, with net prices in euros.

## Rules that must always hold
1. Every machine in my line fits the next one: the same height and the same transfer.
2. The output that I'm promised is never more than any machine can support, after its own rejects
   and all later ones.
3. An extra's price is exactly what it changes in my total, with every adapter and larger model.
4. The machine that's shown as limiting the output is the one that does.
5. I get the stations that I asked for, in my order, as the cheapest line that the catalog allows,
   and I'm only refused if it allows none.
6. A pack is written whole or not at all, and never replaces an earlier one.
7. A price written with a point before its last three digits never reaches an offer.

## Other rules
- Rates are whole products per hour, even after a case packer. Each machine's good output is rounded
  down, so a model that would only just do in fractions may be passed over.
- A station is one machine. Two are never run side by side, and nothing is allowed for downtime.
- A conveyor or an adapter can be what limits the output. Machines that tie are all named.
- Of lines that cost the same, one that takes in the fewest products is offered. Of chains of
  connectors that cost the same, one of the shortest is.
- An extra that saves more than it costs has a negative price.
- If one extra is impossible, the order is refused. If they're only impossible together, the offer
  says so.
- Stations, products and transfers match only if they're spelled exactly alike.
- An unknown field or a repeated id is an error. So is a number that no machine has: a rate above
  1,000,000,000, a height above 20,000 mm, a price above 100,000,000 EUR, a utility above 1,000,000,
  or rejects of 100 %. A reject rate is a whole number of hundredths of a percent.
- The limit of two digits after the point also holds for a figure in quotes, and for one with an
  exponent, whose own digits don't count. So `4.85e4` is valid, and `4.850e4` isn't.
