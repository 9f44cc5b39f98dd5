// Finds a slow input for a quicksort, a missing comparison in a median, and an unstable merge.
// Then it searches every path of that median, and of a merge sort.

import sort_opponent { Opponent, Search }
import ./routines { hasty_median, merge_sort, quicksort }

fn quicksort_comparisons(take numbers: List<Int>) -> Int {
  var count = 0
  quicksort(edit numbers, (a, b) => {
    count += 1
    a < b
  })

  count
}

fn slow_down_quicksort() {
  var opponent = Opponent.new(1000, :bad_pivots), items = opponent.items()
  quicksort(edit items, (a, b) => opponent.less(a, b))
  opponent.check_sorted(items)

  slow = opponent.input()
  scattered = List.filled_by(1000, i => i * 617 % 1000)
  Console.print("quicksort: {quicksort_comparisons(scattered)} comparisons on scattered numbers")
  Console.print("quicksort: {quicksort_comparisons(slow)} on the input that starts {slow[..6]}")
}

// A run takes one path through the routine, so this tries several seeds.
fn catch_hasty_median() {
  for seed in 0..20 {
    var opponent = Opponent.new(3, :least_informative, seed: seed)
    items = opponent.items()
    median = hasty_median(items[0], items[1], items[2], (a, b) => opponent.less(a, b))
    opponent.check_median(median) catch counterexample {
      Console.print("median: {counterexample}")
      return
    }
  }
}

// Sorting with <= in place of < gives the right order, but lets ties change places.
fn catch_unstable_merge() {
  var opponent = Opponent.new(6, :least_informative, tie_size: 2), items = opponent.items()
  merge_sort(edit items, (a, b) => opponent.at_most(a, b))
  opponent.check_sorted(items)
  opponent.check_sorted(items, stable: true) catch counterexample {
    Console.print("merge sort: {counterexample}")
  }
}

// A search needs no seeds, since it takes every path.
fn search_hasty_median() {
  outcome = Search { least_size: 3, greatest_size: 3 }.select(:median, (edit run, edit items) => {
    hasty_median(items[0], items[1], items[2], (a, b) => run.less(a, b))
  })

  Console.print("search of the median: {outcome}")
}

fn search_merge_sort() {
  search = Search { least_size: 4, greatest_size: 7, stable: true }
  outcome = search.sort((edit run, edit items) => merge_sort(edit items, (a, b) => run.less(a, b)))
  Console.print("search of merge sort: {outcome}")
}

fn main() {
  slow_down_quicksort()
  catch_hasty_median()
  catch_unstable_merge()
  search_hasty_median()
  search_merge_sort()
}
