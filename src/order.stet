// What the customer wants. These types are also the format of the order's JSON file.
import json { Json }
import time
import ./catalog { Count, Name, max_count }
import ./flow { Percent, Speed }

pub type DiscountRate = Percent where 0 <= it < 100

pub data Wish { station: Name, optional: Bool = false, max_side_by_side: Count = max_count }

pub type Wishes = List<Wish>
  where it.any(wish => not wish.optional), "needs a station that isn't optional"

pub data Order {
  offer_number: Name,
  date: time.Date,
  customer: Name,
  product: Name,
  target_per_hour: Speed,  // Good products at the end of the line.
  stations: Wishes,        // In the order that products pass through them.
  discount_percent: DiscountRate = 0,
}

Order is Json

pub fn parse(source: [u8]) -> Order { json.decode_strict<Order>(source) }

// Which optional stations a line has. One is named by its position, since a line may have two
// alike.
pub type Selection = no_extras | only(Size) | all_except(List<Size>)

fn Selection.includes(self, position: Size) -> Bool {
  match self {
    :no_extras => false
    :only(chosen) => position == chosen
    :all_except(left_out) => not left_out.has(position)
  }
}

// Selects just the optional stations at these two positions.
pub fn Order.pair(self, one: Size, other: Size) -> Selection {
  positions = List.filled_by(@stations.size, at => Size(at))
  :all_except(positions.filter(at => at != one and at != other))
}

spec fn ordinary_stations(wishes: [Wish]) -> [Wish] { wishes.filter(wish => not wish.optional) }

spec fn stations_except(wishes: [Wish], left_out: [Size]) -> [Wish] {
  claim if left_out.size == 0 { result == wishes }

  last = wishes.last() else return []
  earlier = stations_except(wishes[..wishes.size - 1], left_out)
  is_left_out = last.optional and any position in left_out { position == wishes.size - 1 }
  if is_left_out { earlier } else { earlier + [last] }
}

// The stations that a customer who makes this selection expects, from first to last.
pub spec fn expected_stations(wishes: [Wish], selection: Selection) -> [Wish] {
  match selection {
    :all_except(left_out) => stations_except(wishes, left_out)
    :only(at) if at < wishes.size =>
      ordinary_stations(wishes[..at]) + [wishes[at]] + ordinary_stations(wishes[at + 1..])
    else => ordinary_stations(wishes)
  }
}

pub fn Order.stations_with(self, selection: Selection) -> List<Wish> {
  claim result == expected_stations(@stations, selection)

  var wishes = List<Wish>()
  for position, wish in @stations {
    if not wish.optional or selection.includes(position) { wishes.push(wish) }
  }

  wishes
}
