// Finds integers that give one more answer, or finds that there are none.

import ./comparisons { Comparison }
import ./graph { Graph }
import ./ranks { ranks }

// Returns an input that fits all of the comparisons, if there is one. `example` fits all but the
// last. The result only adds the ties that the comparisons force, and without `allows_ties`, an
// input that needs one doesn't count.
pub fn fit_last(comparisons: [Comparison], example: [Int], allows_ties: Bool) -> List<Int>? {
  require not comparisons.is_empty()

  size = example.size
  last = comparisons[comparisons.size - 1]
  high = if last.relation is :greater | :at_least { last.left } else { last.right }

  // Raising the higher item takes along all that's no lower. Whatever is also no higher equals it.
  no_lower = Graph.new(size, comparisons, :up).reach(high, _ => true)
  if no_lower[high] { return none }
  equals = Graph.new(size, comparisons, :down).reach(high, item => no_lower.has(item))
  if equals.any((item, _) => no_lower[item] or (item != high and not allows_ties)) { return none }

  ranks(List.filled_by(size, item => {
    if equals.has(u32(item)) {
      size
    } else if no_lower.has(u32(item)) {
      example[item] + size + 1
    } else {
      example[item]
    }
  }))
}
