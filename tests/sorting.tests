import random
import sort_opponent { Counterexample, Mistake, Opponent, Strategy }
import ../demo/routines { insertion_sort, merge_sort, quicksort }
import ./helpers/games { FewQuestions, Operator, Question, SmallInput, ask, inputs_that_fit }
import ./helpers/model { every_list, is_right_order, stable_order }
import ./helpers/runs { counterexample_of }

test "an order that happens to be right is caught if two neighbors were never compared" {
  var opponent = Opponent.replaying([1, 2, 3])
  [a, b, c] = opponent.items() else panic("there are three items")
  _ = opponent.less(a, b)
  _ = opponent.less(a, c)
  expect opponent.check_sorted([a, b, c]) fails Counterexample {
    input: [0, 2, 1],
    mistake: :out_of_order(1, 2),
  }

  _ = opponent.less(c, b)
  expect opponent.check_sorted([a, b, c], stable: true) succeeds
}

test "neighbors can be ordered through an item that ties with one of them" {
  var opponent = Opponent.replaying([5, 5, 9])
  [a, b, c] = opponent.items() else panic("there are three items")
  _ = opponent.less(a, c)
  _ = opponent.less(b, a)
  expect opponent.check_sorted([a, b, c]) fails Counterexample { .. }
  _ = opponent.less(a, b)
  expect opponent.check_sorted([a, b, c], stable: true) succeeds
  expect opponent.check_sorted([b, a, c]) succeeds
  expect opponent.check_sorted([b, a, c], stable: true) fails Counterexample {
    input: [0, 0, 1],
    mistake: :tie_swapped(1, 0),
  }
}

test "an item that's lost or repeated is caught" {
  var opponent = Opponent.replaying([4, 4])
  [a, b] = opponent.items() else panic("there are two items")
  _ = opponent.compare(a, b)
  expect opponent.check_sorted([a]) fails Counterexample { mistake: :missing(1), .. }
  expect opponent.check_sorted([]) fails Counterexample { mistake: :missing(0), .. }
  expect opponent.check_sorted([a, a]) fails Counterexample { mistake: :repeated(0), .. }
  expect opponent.check_sorted([a, b, b]) fails Counterexample { mistake: :repeated(1), .. }
}

// This has a bug: the last item is overwritten by the one before it.
fn lossy_sort<T: Copy + Owned>(edit items: [T], less: fn(T, T) -> Bool) {
  merge_sort(edit items, less)
  items[items.size - 1] = items[items.size - 2]
}

test "a sort that loses a tied item gets integers that it doesn't sort" {
  var opponent = Opponent.new(6, each(Strategy.all), tie_size: 2), items = opponent.items()
  lossy_sort(edit items, (a, b) => opponent.less(a, b))
  found = counterexample_of(() => opponent.check_sorted(items))

  var numbers = copy found.input
  lossy_sort(edit numbers, (a, b) => a < b)
  expect numbers != found.input.sorted()
}

test "a repeat that stands in for a known equal doesn't hide a missing comparison" {
  var opponent = Opponent.replaying([1, 1, 2])
  [a, b, c] = opponent.items() else panic("there are three items")
  _ = opponent.compare(a, b)
  expect opponent.check_sorted([a, a, c]) fails Counterexample {
    input: [1, 1, 0],
    mistake: :repeated(0),
  }

  // Now no integers can show the loss, but it's still one.
  _ = opponent.less(b, c)
  expect opponent.check_sorted([a, a, c]) fails Counterexample {
    input: [0, 0, 1],
    mistake: :repeated(0),
  }
}

test "no item or one item is sorted without a comparison" {
  opponent = Opponent.new(each(0, 1), each(Strategy.all))
  expect opponent.check_sorted(opponent.items(), stable: true) succeeds
}

test "correct sorts are never accused" (size: u8, strategy: Strategy, seed: Int, ties: u8) {
  for routine in 0..4 {
    var opponent = Opponent.new(size % 40, strategy, seed, ties % 8 + 1), items = opponent.items()
    match routine {
      0 => insertion_sort(edit items, (a, b) => opponent.less(a, b))
      1 => merge_sort(edit items, (a, b) => not opponent.at_most(b, a))
      2 => items.sort_with((a, b) => opponent.compare(a, b) == :less)
      else => quicksort(edit items, (a, b) => opponent.less(a, b))
    }

    expect opponent.check_sorted(items, stable: routine < 3) succeeds
  }
}

test "a merge that takes ties from the right is caught, though the opponent had no ties" {
  var opponent = Opponent.new(20, each(Strategy.all)), items = opponent.items()
  merge_sort(edit items, (a, b) => opponent.at_most(a, b))
  expect opponent.check_sorted(items) succeeds
  found = counterexample_of(() => opponent.check_sorted(items, stable: true))

  // The routine really does go wrong on the integers.
  var positions = List.filled_by(20, i => i)
  merge_sort(edit positions, (a, b) => found.input[a] <= found.input[b])
  expect positions == items.map(item => Int(opponent.position(item)))
  expect positions != stable_order(found.input)
}

test "a three-way quicksort is caught being unstable once there are ties" {
  var opponent = Opponent.new(20, each(Strategy.all), tie_size: 3), items = opponent.items()
  quicksort(edit items, (a, b) => opponent.compare(a, b) == :less)
  expect opponent.check_sorted(items) succeeds
  expect opponent.check_sorted(items, stable: true) fails Counterexample {
    mistake: :tie_swapped(_, _),
    ..,
  }
}

// "Not less" leaves a tie possible, but the opponent's items were all different.
test "a sort that assumes distinct values isn't refuted with ties" {
  var opponent = Opponent.replaying([1, 2, 3])
  [a, b, c] = opponent.items() else panic("there are three items")
  _ = opponent.less(b, a)
  expect opponent.check_sorted([c, a, b]) fails Counterexample { input: [0, 1, 2], .. }
  _ = opponent.less(c, b)
  expect opponent.check_sorted([b, a, c]) fails Counterexample { input: [0, 1, 2], .. }
}

fn are_neighbors(order: [Int], first: Int, second: Int) -> Bool {
  order.find(first) is some(at) and order.get(at + 1) == second
}

fn is_real(mistake: Mistake, input: [Int], order: [Int]) -> Bool {
  match mistake {
    :out_of_order(a, b) => are_neighbors(order, a, b) and input[a] > input[b]
    :tie_swapped(a, b) => are_neighbors(order, a, b) and input[a] == input[b] and a > b
    else => false
  }
}

fn has_no_new_ties(input: [Int], original: [Int]) -> Bool {
  every i, value in input {
    every j in 0..i { input[j] != value or original[j] == original[i] }
  }
}

test "every verdict on an order agrees with trying every input" (
  hidden: SmallInput,
  questions: FewQuestions,
  stable: Bool,
) {
  var opponent = Opponent.replaying(hidden.map(value => Int(value) % 4))
  inputs = inputs_that_fit(edit opponent, questions)
  items = opponent.items()
  for order in every_list(items.size, items.size) {
    if Set.of(order).size < items.size { continue }
    opponent.check_sorted(order.map(i => items[i]), stable) catch found {
      expect inputs.has(found.input) and not is_right_order(found.input, order, stable)
      expect is_real(found.mistake, found.input, order)
      expect stable or has_no_new_ties(found.input, opponent.input())
      continue
    }

    expect inputs.all(input => is_right_order(input, order, stable))
  }
}

fn looks_right(input: [Int], order: [Int]) -> Bool { order.map(i => input[i]) == input.sorted() }

test "any list of items that can give the wrong integers does so on its counterexample" (
  hidden: SmallInput,
  questions: FewQuestions,
  stable: Bool,
) {
  var opponent = Opponent.replaying(hidden.map(value => Int(value) % 2))
  inputs = inputs_that_fit(edit opponent, questions)
  items = opponent.items()
  for order in every_list(items.size, items.size) {
    opponent.check_sorted(order.map(i => items[i]), stable) catch found {
      expect inputs.has(found.input)
      if looks_right(found.input, order) and found.mistake is not :tie_swapped(_, _) {
        expect inputs.all(input => looks_right(input, order))
      }
    }
  }
}

// Returns, for each two items, how much greater the second is known to be: 0 if it's at least as
// great, 1 if it's greater, and none if it may be less. This is Floyd and Warshall's algorithm.
fn known_gaps(opponent: Opponent) -> List<List<Int?>> {
  size = opponent.size
  var gaps = List.filled(size, List<Int?>.filled(size, none))
  for each in opponent.comparisons {
    (a, b) = (each.left, each.right)
    if each.relation is :less | :at_most | :equal {
      gaps[a][b] = max(gaps[a][b] else 0, Int(each.relation == :less))
    }

    if each.relation is :greater | :at_least | :equal {
      gaps[b][a] = max(gaps[b][a] else 0, Int(each.relation == :greater))
    }
  }

  for via in 0..size {
    for a in 0..size {
      for b in 0..size {
        if gaps[a][via] is some(first) and gaps[via][b] is some(second) {
          gaps[a][b] = max(gaps[a][b] else 0, max(first, second))
        }
      }
    }
  }

  gaps
}

// Larger games than those above, with long runs of ties. Checking after each question catches the
// moment when the last missing comparison is made.
test "an order is accepted as soon as chains connect all its neighbors" (seed: Int, stable: Bool) {
  var rng = random.new(seed)
  size = rng.between(2, 9)
  hidden = List.filled_by(size, _ => rng.below(3))
  var opponent = Opponent.replaying(hidden), order = stable_order(hidden)
  if rng.chance(0.3) { order.swap(rng.below(size), rng.below(size)) }
  items = opponent.items()
  sorted = order.map(i => items[i])
  for _ in 0..size * size {
    operator = Operator.all[rng.below(3)]
    _ = ask(edit opponent, Question {
      operator,
      left: u8(rng.below(size)),
      right: u8(rng.below(size)),
    })

    gaps = known_gaps(opponent)
    is_forced = List
      .filled_by(size - 1, at => (order[at], order[at + 1]))
      .all(((a, b)) => gaps[a][b] is some(gap) and gap >= Int(stable and a > b))

    opponent.check_sorted(sorted, stable) catch found {
      expect not is_forced and is_real(found.mistake, found.input, order)
      continue
    }

    expect is_forced
  }
}
