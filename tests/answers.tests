import sort_opponent { Comparison, Opponent, Strategy }
import ./helpers/games { Question, Reply, ask, reply_from }
import ./helpers/runs { counterexample_of }

test "each answer is recorded as no more than it revealed" {
  var opponent = Opponent.replaying([50, -7, 50])
  [a, b, c] = opponent.items() else panic("there are three items")
  expect opponent.less(b, a) and not opponent.less(a, b) and not opponent.less(a, c)
  expect opponent.at_most(a, c) and not opponent.at_most(a, b)
  expect opponent.compare(a, c) == :equal and opponent.compare(c, b) == :greater
  expect opponent.comparisons.map(each => each.relation)
    == [:less, :at_least, :at_least, :at_most, :greater, :equal, :greater]

  expect opponent.comparisons[0] == Comparison { left: 1, relation: :less, right: 0 }
  expect opponent.input() == [1, 0, 1]
}

test "a replay answers as its integers would" (input: List<Int>) {
  var opponent = Opponent.replaying(input.first_items(12))
  items = opponent.items()
  for i, left in items {
    expect Int(opponent.position(left)) == i
    for j, right in items {
      expect opponent.less(left, right) == (input[i] < input[j])
      expect opponent.at_most(left, right) == (input[i] <= input[j])
      expect (opponent.compare(left, right) == :equal) == (input[i] == input[j])
    }
  }
}

type SmallCount = Int where 1 <= it <= 9

// If some integers give all the answers, then no answer contradicts the others.
test "after each answer, the integers give every answer so far" (
  size: SmallCount,
  strategy: Strategy,
  seed: Int,
  tie_size: SmallCount,
  questions: List<Question>,
) {
  var opponent = Opponent.new(size, strategy, seed, tie_size), replies = List<Reply>()
  for question in questions {
    replies.push(ask(edit opponent, question))
    input = opponent.input()
    expect questions[..replies.size].map(asked => reply_from(input, asked)) == replies
  }

  // Only one group of tied items may be short, so without ties each number appears once.
  input = opponent.input()
  group_sizes = List.filled_by(size.ceil_div(tie_size), rank => input.count(each => each == rank))
  expect group_sizes.sum() == size and group_sizes.all(count => 1 <= count <= tie_size)
  expect group_sizes.count(count => count < tie_size) <= 1
}

test "an item equals itself, and asking that counts but settles nothing" {
  var opponent = Opponent.new(2, each(Strategy.all))
  [a, b] = opponent.items() else panic("there are two items")
  expect not opponent.less(a, a) and opponent.at_most(a, a) and opponent.compare(a, a) == :equal
  expect opponent.comparisons.size == 3

  found = counterexample_of(() => opponent.check_sorted([a, b]))
  expect "{found}" == "item 0 is put before item 1, which is less, on the input [1, 0]"
}

test "an opponent may have no items" {
  opponent = Opponent.new(0, each(Strategy.all))
  expect opponent.items().is_empty() and opponent.input().is_empty()
}

test "the largest tie size makes all the items equal" {
  expect Opponent.new(3, each(Strategy.all), tie_size: Int.max_value()).input() == [0, 0, 0]
}
