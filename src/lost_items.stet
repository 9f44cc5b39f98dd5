// Finds an item that an order repeats or leaves out, and integers that show the loss.
//
// A list that repeats one item and loses another is wrong on every input. But where the two tie,
// the integers still come out sorted, and the routine's author sees nothing wrong.

part lost_items_proofs

import ./comparisons { Comparison, Position, fits, is_bounded, is_example, is_made_from, max_items }
import ./counterexample { Mistake }
import ./graph_pair { GraphPair }
import ./numbering { adds_no_ties, renumber }
import ./sortedness { has_each_once, is_repeated, looks_sorted, sorts }
import ./sorting { refute_order }

// Returns the first item that the order repeats, or else the first that it leaves out, if any.
pub fn find_loss(order: [Position], size: Size) -> Mistake? {
  proved require size <= max_items, every item in order { item < size }

  claim never panics
  claim (result is none) == has_each_once(order, size)
  claim if result is some(mistake) {
    (mistake is :repeated(item) and is_repeated(order, item))
      or (mistake is :missing(item) and item < size and not order.has(item))
  } else {
    order.size == size
  }

  var is_listed = List.filled(size, false)
  for at, item in order {
    invariant every each in 0..size { is_listed[each] == order[..at].has(u32(each)) }

    if is_listed[item] { return :repeated(item) }
    is_listed[item] = true
  }

  if is_listed.find(false) is some(item) { return :missing(u32(item)) }

  proof pigeonhole_in_range(order, item => Int(item), 0, size)
  proof pigeonhole(range_list(0, size), item => u32(item), order)
  none
}

// Returns an input that fits the comparisons, and on which this order doesn't look sorted if there
// is one. That's `example` itself, if it will do.
pub fn show_loss(comparisons: [Comparison], example: [Int], order: [Position]) -> List<Int> {
  proved require every item in order { item < example.size }
  proved require is_example(example, comparisons)

  claim never panics
  claim terminates
  claim is_made_from(result, example, comparisons, may_add_ties: false)
  claim if looks_sorted(order, result) {
    every input: List<Int> {
      if fits(input, example.size, comparisons) { looks_sorted(order, input) }
    }
  }

  claim looks_sorted(order, example) or result == example

  if not gives_sorted(order, example) { return example }
  untied = break_unforced_ties(comparisons, example, order)
  if not gives_sorted(order, untied) { return untied }

  // Each repeat stands in for an item that's known to equal it. So on any input, the order gives
  // the same integers as this one, which has each item once and so can be refuted like any other.
  mended = sorted_order(untied)
  prove every input: List<Int> {
    if fits(input, example.size, comparisons) {
      looks_sorted(order, input) == sorts(mended, input, false)
    }
  } by {
    if fits(input, example.size, comparisons) { stands_in(order, mended, untied, input) }
  }

  found = refute_order(comparisons, untied, mended, stable: false) else return untied
  found.input
}

fn gives_sorted(order: [Position], input: [Int]) -> Bool {
  proved require every item in order { item < input.size }

  claim never panics
  claim result == looks_sorted(order, input)

  values = order.map(item => input[item])
  sorted = input.sorted()
  prove if looks_sorted(order, input) { values == sorted } by {
    permutation_transitive(values, input, sorted)
  }

  values == sorted
}

fn sorted_order(input: [Int]) -> List<Position> {
  proved require input.size <= max_items

  claim never panics
  claim sorts(result, input, false)

  input.sorted_indexes((a, b) => a < b).map(item => u32(item))
}

// Returns an input that fits the comparisons. Either the order doesn't look sorted on it, or its
// items only tie if they're known to be equal.
fn break_unforced_ties(comparisons: [Comparison], example: [Int], order: [Position]) -> List<Int> {
  proved require order.size == example.size, is_example(example, comparisons)
  proved require every item in order { item < example.size }

  claim never panics
  claim terminates
  claim is_made_from(result, example, comparisons, may_add_ties: false)
  claim if looks_sorted(order, result) {
    every input: List<Int> {
      if fits(input, example.size, comparisons) { adds_no_ties(result, input) }
    }
  }

  numbers = number_along(GraphPair.new(example.size, comparisons), example, order)
  untied = renumber(numbers)
  prove if looks_sorted(order, untied) { rises_through_all(order, numbers) }

  untied
}

// Goes along the order, and gives each item and its known equals the next negative number.
fn number_along(graphs: GraphPair, example: [Int], order: [Position]) -> List<Int> {
  proved require graphs.allows(example)
  proved require order.size == example.size, is_bounded(example)
  proved require every item in order { item < example.size }

  claim never panics
  claim terminates
  claim graphs.down.allows(result) and adds_no_ties(result, example)
  claim if rises_through_all(order, result) {
    every input: List<Int> {
      if graphs.allows(input) { adds_no_ties(result, input) }
    }
  }

  size = example.size
  var numbers = example.map(value => value + size)
  for at, first in order {
    invariant graphs.down.allows(numbers)
    invariant every item, number in numbers {
      number == example[item] + size or -size <= number < at - size
    }

    invariant every done in 0..at { numbers[order[done]] < 0 }
    invariant every input: List<Int> {
      if graphs.allows(input) { negative_ties_hold(numbers, input) }
    }

    if numbers[first] < 0 { continue }
    no_higher = graphs.down.reach(first, item => numbers[item] >= 0)
    equals = graphs.equals_among(no_higher, first, :down)

    prove every from, _ in no_higher {
      every link in graphs.down.links[from] {
        numbers[link.to] < 0
          or (no_higher.has(link.to) and (equals.has(from) or not equals.has(link.to)))
      }
    }

    // Any item that may be lower than this one is listed late or never, and lowering it shows that.
    if no_higher.any((item, _) => not equals.has(item)) {
      lowered = List.filled_by(size, item => {
        is_late = no_higher.has(u32(item)) and not equals.has(u32(item))
        if is_late { example[item] } else { numbers[item] }
      })

      prove graphs.down.allows(lowered)
      prove not rises_through_all(order, lowered)
      return lowered
    }

    prove every input: List<Int> {
      if graphs.allows(input) {
        every item, _ in no_higher { input[item] == input[first] }
      }
    }

    spec before = numbers
    tied = no_higher.keys()
    for done, item in tied {
      invariant numbers.size == size and every other in 0..size {
        numbers[other] == if tied[..done].has(u32(other)) { at - size } else { before[other] }
      }

      numbers[item] = at - size
    }

    prove every other in 0..size {
      numbers[other] == if no_higher.has(u32(other)) { at - size } else { before[other] }
    }
  }

  numbers
}
