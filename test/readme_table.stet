// The strategies are heuristics, so no proof says that they're unhelpful. This holds them to the
// numbers in README.md's table.

import sort_opponent { Opponent, Strategy }
import ../demo/routines { insertion_sort, merge_sort, quickselect, quicksort }

table Routine    | least_informative: Int | bad_pivots: Int {
  quicksort      | 251_500                | 251_500
  quickselect    | 188_250                | 188_752
  insertion_sort | 499_500                | 999
  merge_sort     | 8_977                  | 8_977
}

fn expect_comparisons(routine: Routine, strategy: Strategy, expected: Int) {
  var opponent = Opponent.new(1000, strategy), items = opponent.items()
  match routine {
    :quicksort => quicksort(edit items, (a, b) => opponent.less(a, b))
    :quickselect => _ = quickselect(edit items, 500, (a, b) => opponent.less(a, b))
    :insertion_sort => insertion_sort(edit items, (a, b) => opponent.less(a, b))
    :merge_sort => merge_sort(edit items, (a, b) => opponent.less(a, b))
  }

  made = opponent.comparisons.size
  if made != expected {
    panic("{routine} made {made} comparisons with {strategy}, and not {expected}")
  }
}

fn main() {
  for routine in Routine.all {
    expect_comparisons(routine, :least_informative, routine.least_informative)
    expect_comparisons(routine, :bad_pivots, routine.bad_pivots)
  }
}
