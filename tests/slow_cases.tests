import sort_opponent { Opponent, Strategy }
import ../demo/routines { quickselect, quicksort }

// A random input takes about 2,500 comparisons.
test "quicksort is driven to quadratic time, and the integers repeat the run" {
  var opponent = Opponent.new(300, each(Strategy.all)), items = opponent.items()
  quicksort(edit items, (a, b) => opponent.less(a, b))
  expect opponent.comparisons.size >= 300 * 300 / 5

  var numbers = opponent.input(), count = 0
  quicksort(edit numbers, (a, b) => {
    count += 1
    a < b
  })

  expect count == opponent.comparisons.size
  expect numbers == List.filled_by(300, i => i)
}

test "quickselect is driven to quadratic time" {
  var opponent = Opponent.new(300, each(Strategy.all)), items = opponent.items()
  _ = quickselect(edit items, 150, (a, b) => opponent.less(a, b))
  expect opponent.comparisons.size >= 300 * 300 / 8
}
