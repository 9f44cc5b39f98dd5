import sort_opponent { Counterexample, Opponent }
import ../demo/routines { hasty_median, insertion_sort, quicksort }
import ./helpers/runs { Counter }
import ./helpers/searches { figures_of, only }

const lowest = Int.min_value()
const highest = Int.max_value()

fn replay_in_range(input: [Int], least: Int, greatest: Int) -> List<Int> {
  Opponent.replaying(input).input_in_range(least, greatest)
}

test "asking for a range changes nothing" {
  var opponent = Opponent.replaying([30, 10, 20])
  expect opponent.input_in_range(1, 9) == [9, 1, 5]
  expect opponent.input_in_range(9, 1) fails :least_above_greatest(9, 1)
  expect opponent.input_in_range(-1, 1) == [1, -1, 0]
  expect opponent.input() == [2, 0, 1]

  items = opponent.items()
  expect opponent.less(items[1], items[2]) and opponent.comparisons.size == 1
}

test "different values are evenly spaced, and rounded down" {
  expect replay_in_range([5, 5, 7, 6, 8], -128, 127) == [-128, -128, 42, -43, 127]
  expect replay_in_range([0, 1, 2, 3], -5, 5) == [-5, -2, 1, 5]
}

test "equal values become the least, and no values stay none" {
  expect replay_in_range([4, 4, 4], 10, 20) == [10, 10, 10]
  expect replay_in_range([4, 4, 4], 7, 7) == [7, 7, 7]
  expect replay_in_range([], 10, 20) == []
  expect replay_in_range([], 7, 7) == []
}

test "a least that's above the greatest is refused, whatever the input" {
  expect replay_in_range([4, 4, 4], 5, 4) fails :least_above_greatest(5, 4)
  expect replay_in_range([], 5, 4) fails :least_above_greatest(5, 4)
  expect replay_in_range([1, 2], highest, lowest) fails :least_above_greatest(_, _)
}

test "the ends may be any integers" {
  expect replay_in_range([1, 2, 3], lowest, highest) == [lowest, -1, highest]
  expect replay_in_range([1, 2, 3, 4], lowest, highest)
    == [lowest, -3_074_457_345_618_258_603, 3_074_457_345_618_258_602, highest]
  expect replay_in_range([2, 1], lowest, lowest + 1) == [lowest + 1, lowest]
  expect replay_in_range([2, 1], highest - 1, highest) == [highest, highest - 1]
}

test "a range needs an integer for each different value, and not for each item" {
  expect replay_in_range([1, 2], 7, 7) fails :too_narrow(7, 7, 2)
  expect Opponent.new(257, :bad_pivots).input_in_range(-128, 127) fails :too_narrow(-128, 127, 257)

  bytes = Opponent.new(1024, :bad_pivots, tie_size: 4).input_in_range(-128, 127)
  expect bytes.sorted() == List.filled_by(1024, i => i / 4 - 128)
}

test "tied items share one integer of a range" {
  expect replay_in_range([5, 5, 6, 7], 0, 1) fails :too_narrow(0, 1, 3)
  expect replay_in_range([5, 5, 6, 7], 0, 2) == [0, 0, 1, 2]
}

test "quicksort is as slow on 16-bit samples" {
  var opponent = Opponent.new(1000, :bad_pivots), items = opponent.items()
  quicksort(edit items, (a, b) => opponent.less(a, b))

  var samples = opponent.input_in_range(0, 65535), counter = Counter {}
  quicksort(edit samples, (a, b) => counter.less(a, b))
  expect counter.comparisons == 251_500
  expect samples[0] == 0 and samples[999] == 65535
}

test "a counterexample keeps its mistake, and prints with the new integers" {
  outcome = only(3).select(:median, (edit run, edit items) => {
    hasty_median(items[0], items[1], items[2], (a, b) => run.less(a, b))
  })

  :wrong(found) = outcome else panic("the median is hasty")
  expect "{found.in_range(0, 255)}"
    == "item 1 is chosen in place of item 2, on the input [0, 255, 127]"
  expect found.input == [0, 2, 1]

  // With [0, 1, 0], the routine would take another path, and be right.
  expect found.in_range(0, 1) fails :too_narrow(0, 1, 3)
  expect found.in_range(5, 4) fails :least_above_greatest(5, 4)
}

test "a counterexample can go from one range to another" {
  found = Counterexample { input: [2, 0, 2, 1], mistake: :tie_swapped(2, 0) }
  expect found.in_range(lowest, highest).in_range(1, 9)
    == Counterexample { input: [9, 1, 9, 5], mistake: :tie_swapped(2, 0) }
}

test "a search's worst case can be given in years" {
  [figures] = figures_of(only(5)
      .sort((edit run, edit items) => { insertion_sort(edit items, (a, b) => run.less(a, b)) }))
    else panic("one size was searched")

  expect figures.worst_case_in_range(1900, 2000) == [1950, 2000, 1975, 1900, 1925]
  expect figures.worst_case == [2, 4, 3, 0, 1]
  expect figures.worst_case_in_range(1900, 1903) fails :too_narrow(1900, 1903, 5)
  expect figures.worst_case_in_range(5, 4) fails :least_above_greatest(5, 4)
}

// This follows README.md's formula, and shares no code with the package.
fn expect_evenly_spaced(input: [Int], least: Int, greatest: Int) {
  different = Set.of(input)
  width = i128(greatest) - least
  if least > greatest {
    expect replay_in_range(input, least, greatest) fails :least_above_greatest(_, _)
  } else if different.size > width + 1 {
    expect replay_in_range(input, least, greatest) fails :too_narrow(_, _, _)
  } else {
    expect replay_in_range(input, least, greatest) == input.map(value => {
      below = different.count(other => other < value)
      if different.size == 1 { least } else { Int(least + below * width / (different.size - 1)) }
    })
  }
}

test "any input is evenly spaced over any range" (input: List<Int>, least: Int, greatest: Int) {
  expect_evenly_spaced(input, least, greatest)
}

test "a range that's only just wide enough is used, and a narrower one is refused" (
  input: List<u8>,
  least: i32,
) {
  numbers = input.map(byte => Int(byte) % 16)
  for width in -1..17 { expect_evenly_spaced(numbers, least, Int(least) + width) }
}
