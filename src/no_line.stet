// Why the catalog allows no line: the reasons, the stations that they name, and their wording.
import ./catalog { Count, RowLimit }
import ./flow { Flow }
import ./order { Wish }

pub type NoLine =
  | unknown_station(station: Text)
  | wrong_product(station: Text, product: Text)
  | too_slow(station: Text, needed: Flow, best: Flow, count: Count)
  // Two or more neighbors. `can_branch` says whether any of them may have several machines.
  | unjoined(stations: List<Text>, limit: RowLimit?, can_branch: Bool)

// Returns the fewest of these stations, from the first on, that have no line by themselves. The
// first has to have a line alone, and all of them together none. It can take more than two, since a
// later station may rule out a model or raise the flow.
pub fn fewest_unjoined(stations: [Wish], has_line: fn([Wish]) -> Bool) -> [Wish] {
  // A line that's cut short is still a line, so a binary search finds the station that's one too
  // many.
  var joined_count = 1, unjoined_count = stations.size
  while joined_count + 1 < unjoined_count {
    count = (joined_count + unjoined_count) / 2
    if has_line(stations[..count]) { joined_count = count } else { unjoined_count = count }
  }

  stations[..unjoined_count]
}

fn describe_unjoined(stations: [Text], can_branch: Bool) -> Text {
  names = stations.map(station => "the {station}")
  if names is [from, to] {
    equipment = if can_branch {
      "conveyors, adapters or junctions"
    } else {
      "conveyors or adapters"
    }

    return "no {equipment} join {from} to {to}"
  }

  last = names.size - 1
  "{names[..last].join(", ")} and {names[last]} can't all be joined in one line"
}

pub fn NoLine.message(self) -> Text {
  match self {
    :unknown_station(station) => "the catalog has no station \"{station}\""
    :wrong_product(station, product) => "no {station} in the catalog handles \"{product}\""
    :too_slow(station, needed, best, count) => {
      several = if count == 1 { "" } else { ", with {count} side by side" }
      "the {station} has to put out {needed} good products per hour, and the best model gives {best}{several}"
    }
    :unjoined(stations, limit, can_branch) => {
      within = limit.map(most => ", with at most {most} in a row") else ""
      "{describe_unjoined(stations, can_branch)} for this product and speed{within}"
    }
  }
}
