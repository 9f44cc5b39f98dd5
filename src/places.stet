// An item's position is where it is in the input, and its place is where it is in an order.

import ./comparisons { Position }
import ./sortedness { has_each_once }

// Returns each item's place in the order.
pub fn places_in(order: [Position]) -> List<Size> {
  proved require has_each_once(order, order.size)

  claim never panics
  claim are_places(result, order)

  var places = List<Size>.filled(order.size, 0)
  for place, item in order { places[item] = place }

  places
}

pub spec fn are_places(places: [Size], order: [Position]) -> Bool {
  places.size == order.size
    and (every item, place in places { place < order.size and order[place] == item })
    and every at, item in order { item < places.size and places[item] == at }
}
