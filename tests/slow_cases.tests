import sort_opponent { Opponent, Strategy }
import ../demo/routines { insertion_sort, merge_sort, quickselect, quicksort }
import ./helpers/runs { Counter }

// A random input takes about 2,500 comparisons.
test "quicksort is driven to quadratic time, and the integers repeat the run" {
  var opponent = Opponent.new(300, each(Strategy.all)), items = opponent.items()
  quicksort(edit items, (a, b) => opponent.less(a, b))
  expect opponent.comparisons.size >= 300 * 300 / 5

  var numbers = opponent.input(), counter = Counter {}
  quicksort(edit numbers, (a, b) => counter.less(a, b))
  expect counter.comparisons == opponent.comparisons.size
  expect numbers == List.filled_by(300, i => i)
}

test "quickselect is driven to quadratic time" {
  var opponent = Opponent.new(300, each(Strategy.all)), items = opponent.items()
  _ = quickselect(edit items, 150, (a, b) => opponent.less(a, b))
  expect opponent.comparisons.size >= 300 * 300 / 8
}

test "insertion sort is driven to its very worst case" (seed: Int) {
  var opponent = Opponent.new(70, :least_informative, seed), items = opponent.items()
  insertion_sort(edit items, (a, b) => opponent.less(a, b))
  expect opponent.comparisons.size == 70 * 69 / 2
}

test "merge sort is driven to its very worst case" (seed: Int) {
  var opponent = Opponent.new(128, :least_informative, seed), items = opponent.items()
  merge_sort(edit items, (a, b) => opponent.less(a, b))
  expect opponent.comparisons.size == 128 * 7 - 128 + 1
}

fn merge_sort_input(
  seed: Int,
  strategy: Strategy = :least_informative,
  tie_size: Int = 1,
) -> List<Int> {
  var opponent = Opponent.new(30, strategy, seed, tie_size), items = opponent.items()
  merge_sort(edit items, (a, b) => opponent.less(a, b))
  opponent.input()
}

test "a seed repeats its run, and another seed finds another" {
  expect merge_sort_input(1) == merge_sort_input(1)
  expect merge_sort_input(1) != merge_sort_input(2)
}

test "with bad pivots and no ties, the seed changes nothing" (seed: Int) {
  expect merge_sort_input(seed, :bad_pivots) == merge_sort_input(0, :bad_pivots)
}

// For each item, the first one that it ties with.
fn tie_groups(input: [Int]) -> List<Int?> { input.map(value => input.find(value)) }

test "the seed deals the ties, and the questions don't change them" {
  strategy = each(Strategy.all)
  dealt = tie_groups(Opponent.new(30, strategy, seed: 1, tie_size: 3).input())
  expect tie_groups(merge_sort_input(1, strategy, tie_size: 3)) == dealt
  expect tie_groups(merge_sort_input(2, strategy, tie_size: 3)) != dealt
}

test "ties are worse still for a quicksort that puts them all on one side" {
  var opponent = Opponent.new(300, each(Strategy.all), tie_size: 300), items = opponent.items()
  quicksort(edit items, (a, b) => opponent.less(a, b))
  expect opponent.comparisons.size >= 300 * 299 / 2
}
