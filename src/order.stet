// What the customer wants. These types are also the format of the order's JSON file.
import json { Json }
import time
import ./catalog { Count, Name, max_count }
import ./flow { Percent, Speed }
import ./german_figures

pub type DiscountRate = Percent where 0 <= it < 100

pub data Wish { station: Name, optional: Bool = false, max_side_by_side: Count = max_count }

pub type Wishes = List<Wish>
  where it.any(wish => not wish.optional), "needs a station that isn't optional"

pub data Order {
  offer_number: Name,
  date: time.Date,
  customer: Name,
  product: Name,
  target_per_hour: Speed,  // Good products at the end of the line.
  stations: Wishes,        // In the order that products pass through them.
  discount_percent: DiscountRate = 0,
}

Order is Json

pub fn parse(source: [u8]) -> Order { german_figures.decode<Order>(source) }

spec fn ordinary_stations(wishes: [Wish]) -> [Wish] { wishes.filter(wish => not wish.optional) }

// The stations that a customer who adds the extras at these positions expects, from first to last.
pub spec fn expected_stations(wishes: [Wish], extras: [Size]) -> [Wish] {
  claim if (every at in extras { at >= wishes.size }) { result == ordinary_stations(wishes) }
  claim if extras is [at] and at < wishes.size {
    result == ordinary_stations(wishes[..at]) + [wishes[at]] + ordinary_stations(wishes[at + 1..])
  }

  claim if (every at, wish in wishes { not wish.optional or extras.has(at) }) { result == wishes }

  last = wishes.last() else return []
  earlier = expected_stations(wishes[..wishes.size - 1], extras)
  is_left_out = last.optional and every at in extras { at != wishes.size - 1 }
  if is_left_out { earlier } else { earlier + [last] }
}

// Returns the ordinary stations and these extras. An extra is named by its position, since an order
// may have two alike.
pub fn Order.stations_with(self, extras: [Size]) -> List<Wish> {
  claim result == expected_stations(@stations, extras)

  var wishes = List<Wish>()
  for position, wish in @stations {
    if not wish.optional or extras.has(position) { wishes.push(wish) }
  }

  wishes
}
