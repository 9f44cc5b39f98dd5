// Decides whether comparisons force an order, in time proportional to their number.
//
// If they do, the order falls into runs of items that are known to be equal, and some item in each
// run was compared directly with one in the run before. A longer chain between two neighboring runs
// would have to pass through an item that belongs between them.

part sorting_proofs

import ./comparisons { Comparison, Position, fits, is_bounded, is_example, is_made_from, max_items }
import ./counterexample { Counterexample, Mistake }
import ./graph { Graph }
import ./graph_pair { GraphPair }
import ./numbering { renumber }
import ./places { are_places, places_in }
import ./sortedness { has_each_once, is_ascending, may_precede, order_makes, sorts }

// Returns an input that fits the comparisons and that this order doesn't sort, if there is one.
// That's `example` itself, if it will do. The order has to list each item once.
pub fn refute_order(
  comparisons: [Comparison],
  example: [Int],
  order: [Position],
  stable: Bool,
) -> Counterexample? {
  proved require order.size == example.size, has_each_once(order, example.size)
  proved require is_example(example, comparisons)

  claim never panics
  claim if result is some(found) {
    is_made_from(found.input, example, comparisons, may_add_ties: stable)
      and not sorts(order, found.input, stable)
      and order_makes(found.mistake, order, found.input, stable)
  } else {
    every input: List<Int> {
      if fits(input, example.size, comparisons) { sorts(order, input, stable) }
    }
  }

  claim if not sorts(order, example, stable) { result is some(found) and found.input == example }

  if find_mistake(order, example, stable) is some(mistake) {
    return Counterexample { input: example, mistake }
  }

  graphs = GraphPair.new(example.size, comparisons)
  at = try find_doubtful(graphs, order, places_in(order), stable, proof_only(example))
  pushed = graphs.up.push(example, order[at], adds_ties: stable)

  // The item has passed all that it can, and that includes one which follows it.
  prove every later in at + 1..order.size {
    if can_pass(graphs.down, order[at], order[later], stable) {
      not is_ascending(order, pushed, stable)
    }
  } by {
    prove not may_precede(pushed, order[at], order[later], stable)
  }

  input = renumber(pushed)
  mistake = find_mistake(order, input, stable) else panic("the item has passed one that follows it")
  Counterexample { input, mistake }
}

// Returns the place of an item that could belong after one that follows it, or none if the order is
// forced.
fn find_doubtful(
  graphs: GraphPair,
  order: [Position],
  places: [Size],
  stable: Bool,
  example: ProofOnly<List<Int>>,
) -> Size? {
  proved require graphs.allows(example), is_bounded(example)
  proved require are_places(places, order), places.size == example.size

  claim never panics
  claim terminates
  claim if result is some(at) {
    is_doubtful(graphs.down, order, at, stable)
  } else {
    every input: List<Int> {
      if graphs.allows(input) { is_ascending(order, input, stable) }
    }
  }

  down = graphs.down

  // The latest run is from `previous` to `start`.
  var previous = 0, start = 0
  while start < order.size {
    decreases order.size - start

    // No link leads down from a finished run to a later item.
    invariant is_closed(down, item => is_before(places, item, previous))
      and is_closed(down, item => is_before(places, item, start))

    invariant every input: List<Int> {
      if graphs.allows(input) {
        (every at in 1..start { may_precede(input, order[at - 1], order[at], stable) })
          and are_tied(order, input, previous, start)
      }
    }

    end = match scan_run(graphs, order, places, start, stable, example) {
      :ends_at(place) => place
      :doubtful(place) => return place
    }

    if start > 0 {
      must_rise = stable and order[start - 1] > order[start]
      if not are_linked(down, order, places, previous, start, end, must_rise) {
        proof unlinked_runs_can_pass(down, example, order, places, previous, start, end, stable)
        return start - 1
      }
    }

    previous = start
    start = end
  }

  none
}

// Where a run of known equals ends, or the place of an item that could belong later.
type Scan = ends_at(Size) | doubtful(Size)

// Goes along the run that begins at `start`. Whatever else is known to be no higher than its first
// item has to come next, and equal it.
fn scan_run(
  graphs: GraphPair,
  order: [Position],
  places: [Size],
  start: Size,
  stable: Bool,
  example: ProofOnly<List<Int>>,
) -> Scan {
  proved require graphs.allows(example), is_bounded(example)
  proved require are_places(places, order), start < places.size == example.size
  proved require is_closed(graphs.down, item => is_before(places, item, start))

  claim never panics
  claim terminates
  claim match result {
    :doubtful(at) => is_doubtful(graphs.down, order, at, stable)
    :ends_at(end) => start < end <= order.size
      and is_closed(graphs.down, item => is_before(places, item, end))
      and (every at in start + 1..end { not stable or order[at - 1] <= order[at] })
      and every input: List<Int> {
        if graphs.allows(input) { are_tied(order, input, start, end) }
      }
  }

  down = graphs.down
  first = order[start]
  no_higher = down.reach(first, item => places[item] >= start)
  end = start + no_higher.size
  proof pigeonhole_in_range(no_higher.keys(), item => places[item], start, order.size)
  prove start < end <= order.size
  prove is_closed(down, item => is_before(places, item, start) or no_higher.has(item))

  // Most runs have one item, so there are no equals to look for.
  if no_higher.size == 1 { return :ends_at(end) }

  equals = graphs.equals_among(no_higher, first, :down)
  for at in start + 1..end {
    invariant at <= order.size
    invariant every done in start..at { no_higher.has(order[done]) and equals.has(order[done]) }
    invariant every done in start + 1..at { not stable or order[done - 1] <= order[done] }

    if not no_higher.has(order[at]) {
      proof outsider_is_doubtful(down, example, order, places, no_higher, start, at, stable)
      return :doubtful(at)
    }

    if not equals.has(order[at]) {
      proof passes_closed_set(
        down,
        example,
        item => is_before(places, item, start) or (no_higher.has(item) and not equals.has(item)),
        first,
        order[at],
        stable,
      )
      return :doubtful(start)
    }

    if stable and order[at - 1] > order[at] {
      proof passes_on(down, example, order[at - 1], order[at], stable)
      return :doubtful(at - 1)
    }
  }

  // The run has as many items as `no_higher`, so it has them all.
  proof pigeonhole(order[start..end], item => item, no_higher.keys())
  prove every item, _ in no_higher { is_before(places, item, end) }

  // Each item of the run is both no higher and no lower than the first, so they all tie.
  prove every input: List<Int> {
    if graphs.allows(input) { are_tied(order, input, start, end) }
  }

  :ends_at(end)
}

// Whether some item from `start` to `end` was found to be at least one from `previous` to `start`,
// or with `must_rise`, to be greater.
fn are_linked(
  down: Graph,
  order: [Position],
  places: [Size],
  previous: Size,
  start: Size,
  end: Size,
  must_rise: Bool,
) -> Bool {
  require 0 < start < end <= order.size
  proved require down.direction is :down, are_places(places, order), places.size == down.links.size

  claim result == has_link_back(down, order, places, previous, start, end, must_rise)
  claim every input: List<Int> {
    if result
        and down.allows(input)
        and are_tied(order, input, previous, start)
        and are_tied(order, input, start, end) {
      input[order[start]] - input[order[start - 1]] >= Int(must_rise)
    }
  }

  for at in start..end {
    for link in down.links[order[at]] {
      if previous <= places[link.to] < start and (link.is_strict or not must_rise) { return true }
    }
  }

  false
}

spec fn are_tied(order: [Position], input: [Int], start: Int, end: Int) -> Bool {
  0 <= start
    and end <= order.size
    and (every at in start..end { order[at] < input.size })
    and every at in start..end { input[order[at]] == input[order[start]] }
}

// Returns the first two neighbors that are the wrong way round for this input, if any are.
fn find_mistake(order: [Position], input: [Int], stable: Bool) -> Mistake? {
  proved require every item in order { item < input.size }

  claim never panics
  claim (result is none) == is_ascending(order, input, stable)
  claim if result is some(mistake) { order_makes(mistake, order, input, stable) }

  for at in 1..order.size {
    (first, second) = (order[at - 1], order[at])
    if input[first] > input[second] { return :out_of_order(first, second) }
    if stable and input[first] == input[second] and first > second {
      return :tie_swapped(first, second)
    }
  }

  none
}
