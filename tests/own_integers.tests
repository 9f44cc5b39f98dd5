// An output that's wrong on the opponent's own integers gets those as its counterexample.

import sort_opponent { Opponent, Strategy }
import ../demo/routines { merge_sort }
import ./helpers/runs { counterexample_of }

// This has a bug: its last merge takes from the halves in turn, without comparing.
fn alternating_sort<T: Copy + Owned>(edit items: [T], less: fn(T, T) -> Bool) {
  half = items.size / 2
  var halves = copy items
  merge_sort(edit halves[..half], less)
  merge_sort(edit halves[half..], less)
  for at in 0..items.size { items[at] = halves[at % 2 * half + at / 2] }
}

test "a sort that's wrong on the opponent's bytes gets those bytes" {
  var opponent = Opponent.new(1000, each(Strategy.all), tie_size: 4), items = opponent.items()
  alternating_sort(edit items, (a, b) => opponent.less(a, b))
  found = counterexample_of(() => opponent.check_sorted(items))

  var bytes = found.in_range(-128, 127).input
  expect found.input == opponent.input() and Set.of(bytes).size == 250
  alternating_sort(edit bytes, (a, b) => a < b)
  expect not bytes.is_sorted()
}

test "a median that's wrong on the opponent's bytes gets those bytes" {
  var opponent = Opponent.new(1000, each(Strategy.all), tie_size: 4), items = opponent.items()
  merge_sort(edit items[..500], (a, b) => opponent.less(a, b))
  found = counterexample_of(() => opponent.check_median(items[100]))
  expect found.in_range(-128, 127).input == opponent.input_in_range(-128, 127)
}

test "a wrong order keeps the ties of a replay" {
  opponent = Opponent.replaying([7, 7, 3, 3])
  found = counterexample_of(() => opponent.check_sorted(opponent.items()))
  expect "{found}" == "item 1 is put before item 2, which is less, on the input [1, 1, 0, 0]"
  expect found.in_range(10, 11).input == [11, 11, 10, 10]
}

test "a wrong selection keeps the ties of a replay" {
  opponent = Opponent.replaying([7, 7, 3, 3])
  items = opponent.items()
  minimum = counterexample_of(() => opponent.check_minimum(items[0]))
  median = counterexample_of(() => opponent.check_median(items[0]))
  last = counterexample_of(() => opponent.check_rank(items[2], 3))
  expect "{minimum}" == "item 0 is chosen in place of item 2, on the input [1, 1, 0, 0]"
  expect "{median}" == "item 0 is chosen in place of item 3, on the input [1, 1, 0, 0]"
  expect "{last}" == "item 2 is chosen in place of item 1, on the input [1, 1, 0, 0]"
}

test "a swapped tie keeps the other ties of a replay" {
  opponent = Opponent.replaying([4, 4, 4])
  [a, b, c] = opponent.items() else panic("there are three items")
  found = counterexample_of(() => opponent.check_sorted([b, a, c], stable: true))
  expect "{found}"
    == "item 1 is put before item 0, which is equal and came earlier, on the input [0, 0, 0]"
  expect found.in_range(9, 9).input == [9, 9, 9]
}

test "an item that's left out gets the integers of a replay" {
  var opponent = Opponent.replaying([9, 2])
  [a, b] = opponent.items() else panic("there are two items")
  _ = opponent.less(b, a)
  found = counterexample_of(() => opponent.check_sorted([b]))
  expect "{found.in_range(-128, 127)}" == "item 0 is left out, on the input [127, -128]"
}

test "a tie is broken if the output is right on the opponent's own integers" {
  opponent = Opponent.replaying([4, 4])
  found = counterexample_of(() => opponent.check_sorted(opponent.items()))
  expect "{found}" == "item 0 is put before item 1, which is less, on the input [1, 0]"
  expect found.in_range(0, 0) fails :too_narrow(0, 0, 2)
}

test "a tie is broken if it hides a lost item" {
  var opponent = Opponent.replaying([4, 4])
  [a, b] = opponent.items() else panic("there are two items")
  _ = opponent.less(b, a)
  found = counterexample_of(() => opponent.check_sorted([a, a]))
  expect "{found}" == "item 0 is listed more than once, on the input [0, 1]"
}
