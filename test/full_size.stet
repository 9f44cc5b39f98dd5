// Runs the package at sizes where a check that took quadratic time, or recursed, wouldn't finish.

import sort_opponent { Item, Opponent, Search }
import ../demo/routines { merge_sort, quickselect, quicksort }

data Unexpected { what: Text }

fn confirm(is_true: Bool, what: Str) {
  if not is_true { fail Unexpected { what } }
}

fn is_refuted(opponent: Opponent, sorted: [Item]) -> Bool {
  opponent.check_sorted(sorted) catch _ { return true }
  false
}

fn merge_a_million(tie_size: Int) {
  var opponent = Opponent.new(1_000_000, :bad_pivots, tie_size: tie_size), items = opponent.items()
  merge_sort(edit items, (a, b) => opponent.compare(a, b) == :less)
  opponent.check_sorted(items, stable: true)
  opponent.check_median(items[499_999], stable: true)
}

// Every item is tied to the others only through the first.
fn tie_a_million_to_one() {
  var opponent = Opponent.new(1_000_000, :bad_pivots, tie_size: 1_000_000)
  items = opponent.items()
  for item in items[..items.size - 1] { _ = opponent.compare(items[0], item) }
  confirm(is_refuted(opponent, items), "the last item was never compared")
  _ = opponent.compare(items[0], items[items.size - 1])
  opponent.check_sorted(items, stable: true)
}

// The items all tie, but the sort only learns that each is at least the one before it.
fn lose_one_of_a_million() {
  var opponent = Opponent.new(1_000_000, :bad_pivots, tie_size: 1_000_000), items = opponent.items()
  merge_sort(edit items, (a, b) => opponent.less(a, b))
  items[999_999] = items[999_998]
  opponent.check_sorted(items) catch found {
    values = items.map(item => found.input[opponent.position(item)])
    confirm(values != found.input.sorted(), "the integers show the loss")
    return
  }

  fail Unexpected { what: "the loss is caught" }
}

fn spread_a_million() {
  scattered = List.filled_by(1_000_000, i => i * 618_033 % 1_000_000)
  opponent = Opponent.replaying(scattered)
  confirm(opponent.input_in_range(0, 999_999) == scattered, "the narrowest range is filled")

  wide = opponent.input_in_range(Int.min_value(), Int.max_value())
  confirm(wide.min() == Int.min_value() and wide.max() == Int.max_value(), "both ends are reached")
  confirm(Opponent.replaying(wide).input() == scattered, "the widest range keeps the order")
}

fn slow_quicksort() {
  var opponent = Opponent.new(10_000, :bad_pivots), items = opponent.items()
  quicksort(edit items, (a, b) => opponent.less(a, b))
  confirm(opponent.comparisons.size >= 25_000_000, "quicksort takes quadratic time")
  opponent.check_sorted(items)
}

fn least_informative() {
  var merged = Opponent.new(8192, :least_informative), items = merged.items()
  merge_sort(edit items, (a, b) => merged.less(a, b))
  confirm(merged.comparisons.size == 8192 * 13 - 8191, "merge sort has its worst case")
  merged.check_sorted(items, stable: true)

  var selected = Opponent.new(3000, :least_informative), candidates = selected.items()
  median = quickselect(edit candidates, 1499, (a, b) => selected.less(a, b))
  selected.check_median(median)
}

// Sizes 0 to 9 take 409,114 runs, so the default limit is spent on size 10.
fn search_a_million_paths() {
  var runs = 0
  search = Search { least_size: 0, greatest_size: 10, stable: true }
  outcome = search.sort((edit run, edit items) => {
    runs += 1
    merge_sort(edit items, (a, b) => run.less(a, b))
  })

  confirm(runs == 1_000_000, "the search stops at its default limit")
  confirm(outcome is :gave_up(10, finished) and finished[9].paths == 362_880, "nine items are done")
}

// Each run makes as many comparisons as it may by default, and none is a repeat.
fn search_long_runs() {
  search = Search { least_size: 100_001, greatest_size: 100_001, max_runs: 10 }
  outcome = search.select(:minimum, (edit run, edit items) => {
    var best = items[0]
    for item in items[1..] {
      if run.less(item, best) { best = item }
    }

    best
  })

  confirm(outcome is :gave_up(100_001, []), "each long run is right")
}

fn main() {
  for tie_size in [1, 1000] { merge_a_million(tie_size) }
  tie_a_million_to_one()
  lose_one_of_a_million()
  spread_a_million()
  slow_quicksort()
  least_informative()
  search_a_million_paths()
  search_long_runs()
}
