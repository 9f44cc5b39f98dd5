// Quadratic sorts that `:bad_pivots` can miss, as README.md and NOTES.md warn.

import sort_opponent { Opponent, Strategy }
import ../demo/routines { quicksort }

// The pivots are the first item and the last.
fn dual_pivot_quicksort<T: Copy + Owned>(edit items: List<T>, less: fn(T, T) -> Bool) {
  if items.size < 2 { return }
  last = items.size - 1
  if less(items[last], items[0]) { items.swap(0, last) }

  var parts = List.filled(3, List<T>())
  for item in items[1..last] {
    side = if less(item, items[0]) { 0 } else if less(items[last], item) { 2 } else { 1 }
    parts[side].push(item)
  }

  for edit each in parts { dual_pivot_quicksort(edit each, less) }
  items = parts[0] + [items[0]] + parts[1] + [items[last]] + parts[2]
}

fn dual_pivot_comparisons(strategy: Strategy, tie_size: Int) -> Int {
  var opponent = Opponent.new(1000, strategy, tie_size: tie_size), items = opponent.items()
  dual_pivot_quicksort(edit items, (a, b) => opponent.less(a, b))
  expect opponent.check_sorted(items) succeeds
  opponent.comparisons.size
}

test dual_pivot_comparisons {
  :bad_pivots, 1        => 499_500
  :bad_pivots, 4        => 20_661
  :least_informative, 4 => 128_745
}

fn comparisons_unless_sorted(strategy: Strategy) -> Int {
  var opponent = Opponent.new(1000, strategy), items = opponent.items()
  for at in 1..items.size {
    if opponent.less(items[at], items[at - 1]) {
      quicksort(edit items, (a, b) => opponent.less(a, b))
      break
    }
  }

  expect opponent.check_sorted(items) succeeds
  opponent.comparisons.size
}

test "a quicksort that first checks for sorted input escapes only bad pivots" {
  expect comparisons_unless_sorted(:bad_pivots) == 999
  expect comparisons_unless_sorted(:least_informative) > 250_000
}
