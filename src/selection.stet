// Decides whether comparisons force an item to have a rank.
//
// Only two inputs need trying: the one where the item is as high as the comparisons allow, and the
// one where it's as low.

import ./comparisons { Comparison, Position, fits, is_example, is_made_from, max_items }
import ./counterexample { Mistake }
import ./graph { Direction, Graph }
import ./numbering { compare_alike, renumber }

// Whether sorting the input could put this item at this rank. A stable sort has no choice about it.
pub spec fn has_rank(input: [Int], item: Position, rank: Int, stable: Bool) -> Bool {
  item < input.size
    and count_before(input, item, stable) <= rank
    and count_after(input, item, stable) <= input.size - 1 - rank
}

pub spec fn count_before(input: [Int], item: Int, stable: Bool) -> Int {
  range_list(0, input.size).count(other => must_precede(input, other, item, stable))
}

pub spec fn count_after(input: [Int], item: Int, stable: Bool) -> Int {
  range_list(0, input.size).count(other => must_precede(input, item, other, stable))
}

pub spec fn must_precede(input: [Int], first: Int, second: Int, stable: Bool) -> Bool {
  0 <= first < input.size
    and 0 <= second < input.size
    and (input[first] < input[second]
      or (stable and input[first] == input[second] and first < second))
}

// This says directly what rank 0 should mean, as a check on `has_rank`.
pub spec fn is_minimum(input: [Int], item: Position, stable: Bool) -> Bool {
  item < input.size and every other, value in input {
    if stable and other < item { value > input[item] } else { value >= input[item] }
  }
}

// Whether the mistake names the chosen item, and the one that a stable sort puts at this rank.
pub spec fn choice_makes(mistake: Mistake, item: Position, input: [Int], rank: Int) -> Bool {
  mistake is :wrong_item(chosen, right) and chosen == item and has_rank(input, right, rank, true)
}

pub proof fn minimum_has_rank_0(input: [Int], item: Position, stable: Bool) {
  about is_minimum

  claim is_minimum(input, item, stable) == has_rank(input, item, 0, stable)
}

// An item's rank depends only on how the values compare.
pub proof fn renumbering_keeps_rank(a: [Int], b: [Int], item: Position, rank: Int, stable: Bool) {
  require compare_alike(a, b)

  claim has_rank(a, item, rank, stable) == has_rank(b, item, rank, stable)
}

// Returns an input that fits the comparisons and gives the item some other rank, if there is one.
// That's `example` itself, if it will do.
pub fn refute_rank(
  comparisons: [Comparison],
  example: [Int],
  item: Position,
  rank: Size,
  stable: Bool,
) -> List<Int>? {
  require item < example.size, rank < example.size
  proved require is_example(example, comparisons)

  claim if result is some(input) {
    is_made_from(input, example, comparisons, may_add_ties: stable)
      and not has_rank(input, item, rank, stable)
  } else {
    every input: List<Int> {
      if fits(input, example.size, comparisons) { has_rank(input, item, rank, stable) }
    }
  }

  claim if not has_rank(example, item, rank, stable) { result is some(input) and input == example }

  if count_passed(example, item, :up, stable) > rank
      or count_passed(example, item, :down, stable) > example.size - 1 - rank {
    return example
  }

  highest = Graph.new(example.size, comparisons, :up).push(example, item, adds_ties: stable)
  prove every input: List<Int> {
    if fits(input, example.size, comparisons) {
      count_before(input, item, stable) <= count_before(highest, item, stable)
    }
  }

  if count_passed(highest, item, :up, stable) > rank {
    proof renumbering_keeps_rank(highest, renumber(highest), item, rank, stable)
    return renumber(highest)
  }

  lowest = Graph.new(example.size, comparisons, :down).push(example, item, adds_ties: stable)
  prove every input: List<Int> {
    if fits(input, example.size, comparisons) {
      count_after(input, item, stable) <= count_after(lowest, item, stable)
    }
  }

  if count_passed(lowest, item, :down, stable) > example.size - 1 - rank {
    proof renumbering_keeps_rank(lowest, renumber(lowest), item, rank, stable)
    return renumber(lowest)
  }

  none
}

// Returns the item that a stable sort puts at this rank.
pub fn item_at_rank(input: [Int], rank: Size) -> Position {
  require rank < input.size <= max_items

  claim has_rank(input, result, rank, true)

  sorted = input.sorted_indexes((a, b) => a < b)
  spec item = sorted[rank]
  spec before = range_list(0, input.size).filter(other => must_precede(input, other, item, true))
  spec after = range_list(0, input.size).filter(other => must_precede(input, item, other, true))
  proof pigeonhole(before, other => other, sorted[..rank])
  proof pigeonhole(after, other => other, sorted[rank + 1..])
  u32(sorted[rank])
}

// Counts the items that sorting has to leave behind this one, looking in the given direction.
fn count_passed(input: [Int], item: Position, direction: Direction, stable: Bool) -> Int {
  require item < input.size

  claim result
    == if direction is :up {
      count_before(input, item, stable)
    } else {
      count_after(input, item, stable)
    }

  var count = 0
  for other, value in input {
    invariant if direction is :up {
      count == range_list(0, other).count(each => must_precede(input, each, item, stable))
    } else {
      count == range_list(0, other).count(each => must_precede(input, item, each, stable))
    }

    is_passed = match direction {
      :up => value < input[item] or (stable and value == input[item] and other < item)
      :down => value > input[item] or (stable and value == input[item] and other > item)
    }

    count += Int(is_passed)
  }

  count
}
