import sort_opponent { Counterexample, Opponent, Strategy }
import ../demo/routines { quickselect }
import ./helpers/games { FewQuestions, SmallInput, inputs_that_fit }
import ./helpers/model { is_right_at_rank, stable_order }
import ./helpers/runs { counterexample_of }

test "a minimum that skips the last item is caught" {
  var opponent = Opponent.replaying([1, 2, 3])
  [a, b, c] = opponent.items() else panic("there are three items")
  _ = opponent.less(a, b)
  expect opponent.check_minimum(a) fails Counterexample {
    input: [1, 2, 0],
    mistake: :wrong_item(0, 2),
  }

  // A chain is as good as a direct comparison.
  _ = opponent.less(b, c)
  expect opponent.check_minimum(a, stable: true) succeeds
}

test "a minimum that lets a later item win a tie is only wrong if it has to be stable" {
  var opponent = Opponent.replaying([2, 1])
  [a, b] = opponent.items() else panic("there are two items")
  _ = opponent.at_most(b, a)
  expect opponent.check_minimum(b) succeeds
  expect opponent.check_minimum(b, stable: true) fails Counterexample {
    input: [0, 0],
    mistake: :wrong_item(1, 0),
  }
}

test "a lucky guess at the median is caught" {
  var opponent = Opponent.replaying([1, 2, 3])
  [a, b, c] = opponent.items() else panic("there are three items")
  _ = opponent.less(a, b)
  _ = opponent.less(a, c)
  expect opponent.check_median(b) fails Counterexample {
    input: [0, 2, 1],
    mistake: :wrong_item(1, 2),
  }

  _ = opponent.less(b, c)
  expect opponent.check_median(b) succeeds
}

test "the median of an even number is the lower middle item" {
  var opponent = Opponent.replaying([1, 2])
  [a, b] = opponent.items() else panic("there are two items")
  _ = opponent.less(a, b)
  expect opponent.check_median(a) succeeds
  expect opponent.check_median(b) fails Counterexample { .. }
  expect opponent.check_rank(b, 1) succeeds
}

test "the stable maximum of tied items is the last" {
  opponent = Opponent.replaying([4, 4, 4])
  found = counterexample_of(() => opponent.check_rank(opponent.items()[0], 2, stable: true))
  expect "{found}" == "item 0 is chosen in place of item 2, on the input [0, 0, 0]"
}

test "any of the known equals will do at a rank, unless it has to be stable" {
  var opponent = Opponent.replaying([4, 4, 4])
  [a, b, c] = opponent.items() else panic("there are three items")
  _ = opponent.compare(a, b)
  _ = opponent.compare(b, c)
  for item in [a, b, c] { expect opponent.check_rank(item, 2) succeeds }

  expect opponent.check_rank(c, 2, stable: true) succeeds
  for item in [a, b] {
    expect opponent.check_rank(item, 2, stable: true) fails Counterexample { .. }
  }

  expect opponent.check_median(b, stable: true) succeeds
  for item in [a, c] {
    expect opponent.check_median(item, stable: true) fails Counterexample { .. }
  }
}

test "quickselect is never accused" (seed: Int, rank: u8) {
  for strategy in Strategy.all {
    for tie_size in [1, 3, 40] {
      var opponent = Opponent.new(40, strategy, seed, tie_size), items = opponent.items()
      chosen = quickselect(edit items, rank % 40, (a, b) => opponent.less(a, b))
      expect opponent.check_rank(chosen, rank % 40) succeeds
    }
  }
}

test "every verdict on a rank agrees with trying every input" (
  hidden: SmallInput,
  questions: FewQuestions,
  stable: Bool,
) {
  var opponent = Opponent.replaying(hidden.map(value => Int(value) % 4))
  inputs = inputs_that_fit(edit opponent, questions)
  for position, item in opponent.items() {
    for rank in 0..opponent.size {
      opponent.check_rank(item, rank, stable) catch found {
        expect inputs.has(found.input) and not is_right_at_rank(found.input, position, rank, stable)
        expect found.mistake == :wrong_item(u32(position), u32(stable_order(found.input)[rank]))
        continue
      }

      expect inputs.all(input => is_right_at_rank(input, position, rank, stable))
    }
  }
}

test "a routine that assumes distinct values isn't refuted with ties" (seed: Int) {
  var opponent = Opponent.new(6, :least_informative, seed)
  items = opponent.items()
  for other in items[1..5] { _ = opponent.less(items[0], other) }
  found = counterexample_of(() => opponent.check_median(items[0]))
  expect found.input.sorted() == [0, 1, 2, 3, 4, 5]
}
