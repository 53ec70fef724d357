// Prices the rows of connectors that `row_builder` builds, and has to agree with it on every price.
// The planner asks about far too many gaps to search each one, so one search here answers for every
// distance and every transfer to end in. It doesn't keep a row's connectors, or settle ties.
import ./catalog { Catalog, Connection, Connector, Eur, RowLimit }
import ./flow { Flow, max_flow }
import ./row_limit { cheapest_within, room_used }

// Connectors in a row. Each can also be set level, so they span any distance up to their reach.
data Row { price: Eur, reach_mm: Int, length: Size, capacity: Flow }

// A reach beyond the longest distance that's asked about is of no use.
fn Row.followed_by(self, other: Row, longest_mm: Int) -> Row {
  Row {
    price: @price + other.price,
    reach_mm: min(@reach_mm + other.reach_mm, longest_mm),
    length: @length + other.length,
    capacity: min(@capacity, other.capacity),
  }
}

// The rows that end in one transfer, from the cheapest up. A dearer row is only useful if it
// reaches farther, or leaves more room under a limit.
type Ending {
  limit: RowLimit?,
  useful: List<Row> = [],
  cheapest: List<Row> = [],  // Those that are the cheapest for some distance.
  farthest_mm: List<Int>,    // The best reach so far with at most 0, 1, 2 … of the limit used.
}

fn Ending.new(limit: RowLimit?) -> Ending {
  Ending { limit, farthest_mm: List.filled((limit else 0) + 1, -1) }
}

fn Ending.has_use_for(self, row: Row) -> Bool {
  @farthest_mm.get(room_used(row.length, @limit)) is some(reach_mm) and row.reach_mm > reach_mm
}

fn Ending.add(edit self, row: Row) {
  @useful.push(row)
  if @cheapest.last() is not some(last) or row.reach_mm > last.reach_mm { @cheapest.push(row) }
  for edit reach_mm in @farthest_mm[room_used(row.length, @limit)..] {
    reach_mm = max(reach_mm, row.reach_mm)
  }
}

// A connector, with the positions of its two transfers. It's of no more use after the first
// `tried` of the rows that end at its inlet.
data Piece { alone: Row, inlet: Size, outlet: Size, tried: Size = 0 }

// Returns the cheapest useful row that hasn't been found yet, and the position of its ending.
fn next_row(edit pieces: [Piece], endings: [Ending], longest_mm: Int) -> (Row, Size)? {
  var best: (Row, Size)? = none
  for edit piece in pieces {
    while endings[piece.inlet].useful.get(piece.tried) is some(start) {
      row = start.followed_by(piece.alone, longest_mm)
      if best is some((other, _)) and not is_better(row, other) { break }
      if endings[piece.outlet].has_use_for(row) {
        best = (row, piece.outlet)
        break
      }

      piece.tried += 1
    }
  }

  best
}

fn is_better(a: Row, b: Row) -> Bool { (a.price, -a.reach_mm) < (b.price, -b.reach_mm) }

// What one search covers. Only connectors with at least `capacity` take part.
data Search { from: Text, is_rising: Bool, capacity: Flow, limit: RowLimit? }

// The cheapest rows to each transfer, for the distances up to `longest_mm`, sorted by reach.
data PriceList { longest_mm: Int, rows: Map<Text, List<Row>> }

fn Search.run(self, connectors: [Connector], product: Str, longest_mm: Int) -> PriceList {
  var transfers = Map<Text, Size>(), pieces = List<Piece>()
  start = position(edit transfers, @from)
  for connector in connectors {
    article = connector.article.value
    capacity = article.capacity(product) else continue
    if capacity < @capacity { continue }
    reach_mm = if @is_rising { connector.max_rise_mm } else { connector.max_drop_mm }
    pieces.push(Piece {
      alone: Row { price: article.price_eur, reach_mm, length: 1, capacity },
      inlet: position(edit transfers, connector.inlet_transfer),
      outlet: position(edit transfers, connector.outlet_transfer),
    })
  }

  var endings = List.filled(transfers.size, Ending(@limit))
  endings[start].add(Row { price: 0, reach_mm: 0, length: 0, capacity: max_flow })
  while next_row(edit pieces, endings, longest_mm) is some((row, at)) { endings[at].add(row) }

  rows = transfers.map((transfer, at) => (Text(transfer), endings[at].cheapest))
  PriceList { longest_mm, rows: Map.of_pairs(rows) }
}

fn position(edit transfers: Map<Text, Size>, transfer: Str) -> Size {
  next = transfers.size
  transfers.get_or_insert(transfer, next)
}

pub type RowPrices {
  connectors: [Connector],
  product: Str,
  limit: RowLimit?,
  capacities: List<Flow>,  // Sorted. Flows between the same two can use the same connectors.
  known: Map<Search, PriceList> = Map(),
}

pub fn RowPrices.new(catalog: Catalog, product: Str) -> RowPrices {
  var capacities: List<Flow> = [max_flow]
  for connector in catalog.connectors {
    if connector.article.value.capacity(product) is some(capacity) { capacities.push(capacity) }
  }

  RowPrices {
    connectors: catalog.connectors,
    product,
    limit: catalog.max_connectors_in_a_row,
    capacities: capacities.sorted(),
  }
}

fn RowPrices.cheapest(
  edit self,
  from: Connection,
  to: Connection,
  flow: Flow,
  limit: RowLimit?,
) -> Row? {
  distance_mm = (to.height_mm - from.height_mm).abs()
  search = Search {
    from: from.transfer,
    is_rising: to.height_mm > from.height_mm,
    capacity: @capacities[@capacities.partition_point(capacity => capacity < flow)],
    limit,
  }

  // A list that's too short at least doubles, so that it's seldom made again.
  longest_mm = @known.get(search)?.longest_mm else -1
  if distance_mm > longest_mm {
    @known[search] = search.run(@connectors, @product, max(distance_mm, 2 * longest_mm))
  }

  rows = try @known[search].rows.get(to.transfer)
  rows.get(rows.partition_point(row => row.reach_mm < distance_mm))
}

// What the cheapest row for some flow costs, or none if there's no row. A higher flow only rules
// out more connectors, so the answer stays the same as far as `holds_up_to`.
pub data RowPrice { price: Eur?, holds_up_to: Int }

pub fn RowPrices.get(edit self, from: Connection, to: Connection, flow: Flow) -> RowPrice {
  limit = @limit
  match cheapest_within(limit, row => row.length, most => @cheapest(from, to, flow, most)) {
    some(row) => RowPrice { price: row.price, holds_up_to: row.capacity }
    none => RowPrice { price: none, holds_up_to: max_flow }
  }
}
