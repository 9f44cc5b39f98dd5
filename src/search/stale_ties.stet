// Breaks the ties that an input has left over from answers that were taken back.

import ../comparisons { Comparison, Position, reproduces }
import ../numbering { adds_no_ties, has_no_gaps }
import ../places { places_in }
import ../sortedness { has_each_once, sorts }

// Returns an input that fits the comparisons, and rises along `order` wherever they let it.
// `example` is any input that fits them, and that the order sorts.
internal fn break_stale_ties(
  comparisons: [Comparison],
  order: [Position],
  example: ProofOnly<List<Int>>,
) -> List<Int> {
  proved require reproduces(example, comparisons)
  proved require order.size == example.size, sorts(order, example, false)

  claim never panics
  claim result.size == example.size and reproduces(result, comparisons)
  claim sorts(order, result, false)
  claim has_no_gaps(result) and adds_no_ties(result, example)
  claim every value in result { 0 <= value < result.size }

  spec sorted = order.map(item => example[item])
  places = places_in(order)

  values = number_places(find_ties(comparisons, places, example, proof_only(sorted)))
  prove adds_no_ties(values, sorted)

  untied = places.map(place => values[place])
  prove every place, item in order { untied[item] == values[place] }

  untied
}

// A comparison that goes against the order ties its two items, and all that are between them. For
// each place, this returns the last one that such a comparison ties it to.
fn find_ties(
  comparisons: [Comparison],
  places: [Size],
  example: ProofOnly<List<Int>>,
  sorted: ProofOnly<List<Int>>,
) -> List<Int> {
  proved require places.size == example.size == sorted.size, reproduces(example, comparisons)
  proved require never_falls(sorted)
  proved require every item, place in places {
    place < sorted.size and sorted[place] == example[item]
  }

  claim never panics
  claim is_level(sorted, result)
  claim every each in comparisons { is_kept(each, places, result) }

  var tied_until = List.filled_by(places.size, place => place)
  for each in comparisons {
    (left, right) = (places[each.left], places[each.right])
    if each.relation is :at_most | :equal { tied_until[right] = max(tied_until[right], left) }
    if each.relation is :at_least | :equal { tied_until[left] = max(tied_until[left], right) }
  }

  tied_until
}

// Counts up from 0, but stays level from each place to the one that it's tied until.
fn number_places(tied_until: [Int]) -> List<Int> {
  proved require every place, last in tied_until { place <= last < tied_until.size }

  claim never panics
  claim is_level(result, tied_until) and has_no_gaps(result)
  claim every value in result { 0 <= value < result.size }
  claim every other: List<Int> {
    if is_level(other, tied_until) { adds_no_ties(result, other) }
  }

  var values = List<Int>(), value = 0, level_until = 0
  for place, last in tied_until {
    invariant values.size == place and value == (values.last() else 0) and has_no_gaps(values)
    invariant every i, each in values {
      0 <= each <= i and every j in 0..i { values[j] <= each }
    }

    invariant level_until >= 0 and every done in 0..place {
      tied_until[done] <= level_until and values[done] == values[min(tied_until[done], place - 1)]
    }

    invariant every other: List<Int> {
      if is_level(other, tied_until) {
        adds_no_ties(values, other[..place])
          and if place == 0 {
            level_until == 0
          } else {
            level_until < other.size and other[level_until] == other[place - 1]
          }
      }
    }

    if place > level_until { value += 1 }
    values.push(value)
    level_until = max(level_until, last)
  }

  values
}

// Whether these ties include the one that the comparison needs, if it goes against the order.
spec fn is_kept(each: Comparison, places: [Size], tied_until: [Int]) -> Bool {
  if each.left >= places.size or each.right >= places.size { return false }
  (left, right) = (places[each.left], places[each.right])
  0 <= left < tied_until.size
    and 0 <= right < tied_until.size
    and (each.relation is not :at_most | :equal or tied_until[right] >= left)
    and (each.relation is not :at_least | :equal or tied_until[left] >= right)
}

// Whether the values never fall, and stay level from each place to the one that it's tied until.
spec fn is_level(values: [Int], tied_until: [Int]) -> Bool {
  values.size == tied_until.size and never_falls(values) and every place, last in tied_until {
    place <= last < values.size and values[last] == values[place]
  }
}

spec fn never_falls(values: [Int]) -> Bool {
  every i in 0..values.size {
    every j in 0..i { values[j] <= values[i] }
  }
}
