// Shows that the comparisons leave room for a doubted item to pass a later one.
//
// Each argument finds a set of items that no link leads down out of. All of those can be lowered
// together, clear of the rest, and the input still fits the comparisons.

part of sorting

// Whether the graph allows an input on which `first` has to be sorted after `second`.
spec fn can_pass(down: Graph, first: Position, second: Position, stable: Bool) -> Bool {
  any input: List<Int> {
    down.allows(input) and not may_precede(input, first, second, stable)
  }
}

// Whether the item at this place can pass one that follows it.
spec fn is_doubtful(down: Graph, order: [Position], at: Int, stable: Bool) -> Bool {
  0 <= at and any later in at + 1..order.size { can_pass(down, order[at], order[later], stable) }
}

// Whether no link leads down from these items to any other.
spec fn is_closed(down: Graph, is_low: fn(Position) -> Bool) -> Bool {
  every from: Position {
    if from < down.links.size and is_low(from) {
      every link in down.links[from] { is_low(link.to) }
    }
  }
}

// Whether an item is one of the first `end` of the order.
spec fn is_before(places: [Size], item: Position, end: Int) -> Bool {
  item < places.size and places[item] < end
}

proof fn passes_on(down: Graph, input: List<Int>, first: Position, second: Position, stable: Bool) {
  require down.allows(input), not may_precede(input, first, second, stable)
  require input.size <= max_items, every value in input { value.abs() <= 1 << 40 }

  claim can_pass(down, first, second, stable)
}

// An item outside a closed set can pass any item inside it.
proof fn passes_closed_set(
  down: Graph,
  example: [Int],
  is_low: fn(Position) -> Bool,
  high: Position,
  low: Position,
  stable: Bool,
) {
  require down.direction is :down, down.allows(example), is_bounded(example)
  require is_closed(down, is_low)
  require high < example.size, low < example.size, is_low(low), not is_low(high)

  claim can_pass(down, high, low, stable)

  lowered = range_list(0, example.size)
    .map(item => if is_low(u32(item)) { example[item] - example.size } else { example[item] })

  prove down.allows(lowered)
  passes_on(down, lowered, high, low, stable)
}

// If more items are at `start` or later than fit before `at`, and none is at `at`, one is after it.
proof fn one_is_later(
  items: Map<Position, Bool>,
  places: [Size],
  order: [Position],
  start: Int,
  at: Int,
) {
  require are_places(places, order), start <= at < start + items.size, 0 <= start, at < order.size
  require every item, _ in items { item < places.size and places[item] >= start }
  require not items.has(order[at])

  claim any later in at + 1..order.size { items.has(order[later]) }

  if every item, _ in items { places[item] < at } {
    pigeonhole_in_range(items.keys(), item => places[item], start, at)
  }
}

// An item that interrupts a closed set can pass the one of its items that it displaces.
proof fn outsider_is_doubtful(
  down: Graph,
  example: [Int],
  order: [Position],
  places: [Size],
  no_higher: Map<Position, Bool>,
  start: Int,
  at: Int,
  stable: Bool,
) {
  require down.direction is :down, down.allows(example), is_bounded(example)
  require are_places(places, order), places.size == example.size
  require 0 <= start <= at < start + no_higher.size <= order.size, not no_higher.has(order[at])
  require every item, _ in no_higher { item < places.size and places[item] >= start }
  require is_closed(down, item => is_before(places, item, start) or no_higher.has(item))

  claim is_doubtful(down, order, at, stable)

  one_is_later(no_higher, places, order, start, at)
  prove every later in at + 1..order.size {
    if no_higher.has(order[later]) { can_pass(down, order[at], order[later], stable) }
  } by {
    passes_closed_set(
      down,
      example,
      item => is_before(places, item, start) or no_higher.has(item),
      order[at],
      order[later],
      stable,
    )
  }
}

// Two neighboring runs can change places if no link joins them, and can tie if no strict one does.
proof fn unlinked_runs_can_pass(
  down: Graph,
  example: [Int],
  order: [Position],
  places: [Size],
  previous: Int,
  start: Int,
  end: Int,
  stable: Bool,
) {
  require down.direction is :down, down.allows(example), is_bounded(example)
  require are_places(places, order), places.size == example.size
  require 0 <= previous < start < end <= order.size
  require is_closed(down, item => is_before(places, item, previous))
  require is_closed(down, item => is_before(places, item, start))
  require is_closed(down, item => is_before(places, item, end))
  require are_tied(order, example, previous, start), are_tied(order, example, start, end)
  require not has_link_back(
    down,
    order,
    places,
    previous,
    start,
    end,
    stable and order[start - 1] > order[start],
  )

  claim can_pass(down, order[start - 1], order[start], stable)

  // All else moves clear of the two runs. The earlier one goes above the later one, or level with
  // it if a tie is already wrong.
  must_rise = stable and order[start - 1] > order[start]
  moved = range_list(0, example.size).map(item => {
    place = places[item]
    if place < previous {
      example[item] - example.size
    } else if place < start {
      Int(not must_rise)
    } else if place < end {
      0
    } else {
      example[item] + 2
    }
  })

  prove down.allows(moved)
}

spec fn has_link_back(
  down: Graph,
  order: [Position],
  places: [Size],
  previous: Int,
  start: Int,
  end: Int,
  must_rise: Bool,
) -> Bool {
  any at in start..end {
    0 <= at < order.size and order[at] < down.links.size and any link in down.links[order[at]] {
      link.to < places.size
        and previous <= places[link.to] < start
        and (link.is_strict or not must_rise)
    }
  }
}
