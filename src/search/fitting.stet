// Finds integers for a search's next run, which give one more answer, or finds that there are none.

part fitting_proofs

import ../comparisons {
  Comparison, Position, are_among, fits, is_bounded, is_example, is_made_from, max_items,
  reproduces,
}
import ../graph { Graph, states }
import ../graph_pair { GraphPair }
import ../numbering { has_no_ties, renumber }

// Returns an input that fits all of the comparisons, if there is one. `example` fits all but the
// last. The result only adds the ties that the comparisons force, and without `allows_ties`, an
// input that needs one doesn't count.
internal fn fit_last(comparisons: [Comparison], example: [Int], allows_ties: Bool) -> List<Int>? {
  proved require not comparisons.is_empty(), are_among(comparisons, example.size)
  proved require is_example(example, comparisons[..comparisons.size - 1])

  claim never panics
  claim terminates
  claim if result is some(input) {
    is_made_from(input, example, comparisons, may_add_ties: allows_ties)
  } else {
    every input: List<Int> {
      if fits(input, example.size, comparisons) { not allows_ties and not has_no_ties(input) }
    }
  }

  high = higher(comparisons[comparisons.size - 1])

  // Raising the higher item takes along all that's no lower.
  up = Graph.new(example.size, comparisons, :up)
  no_lower = up.reach(high, _ => true)
  if no_lower[high] { return none }

  // Most answers that no input gives are ruled out by now, without the cost of a second graph.
  graphs = GraphPair.from_up(up, comparisons)
  equals = graphs.equals_among(no_lower, high, :up)
  for item, _ in equals {
    if no_lower[item] or (item != high and not allows_ties) { return none }
  }

  raised = raise(example, no_lower, equals)
  proof raising_fits(comparisons, example, graphs, no_lower, equals, raised)
  renumber(raised)
}

fn higher(comparison: Comparison) -> Position {
  if comparison.relation is :greater | :at_least { comparison.left } else { comparison.right }
}

// Ties the equals above all of the example, and moves the rest of `no_lower` above those.
fn raise(example: [Int], no_lower: Map<Position, Bool>, equals: Map<Position, Bool>) -> List<Int> {
  proved require is_bounded(example)

  claim never panics
  claim is_raised(result, example, no_lower, equals)

  List.filled_by(example.size, item => {
    if not no_lower.has(u32(item)) { return example[item] }
    if equals.has(u32(item)) { example.size } else { example[item] + example.size + 1 }
  })
}

spec fn is_raised(
  raised: [Int],
  example: [Int],
  no_lower: Map<Position, Bool>,
  equals: Map<Position, Bool>,
) -> Bool {
  raised.size == example.size <= max_items and every item, value in raised {
    value
      == if not no_lower.has(u32(item)) {
        example[item]
      } else if equals.has(u32(item)) {
        example.size
      } else {
        example[item] + example.size + 1
      }
  }
}
