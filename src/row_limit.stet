// How a search for a row of connectors keeps the catalog's limit. `row_prices` and `row_builder`
// both do it this way.
import ./catalog { RowLimit }

// How many of a row's connectors count against the limit.
pub fn room_used(length: Size, limit: RowLimit?) -> Size {
  if limit is none { 0 } else { length }
}

// `search` returns the cheapest row under the limit that it's given. It's quicker without one, and
// most rows keep the limit anyway. Trying that first also settles ties the same way with and
// without a limit, wherever the limit isn't exceeded.
//
// It's inline for the sake of the planner's innermost loop.
pub inline fn cheapest_within<R>(
  limit: RowLimit?,
  length: fn(R) -> Size,
  search: fn(RowLimit?) -> R?,
) -> R? {
  unlimited = try search(none)
  if limit is not some(most) or length(unlimited) <= most { return unlimited }
  search(limit)
}
