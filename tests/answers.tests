import sort_opponent { Comparison, Opponent }

test "each answer is recorded as no more than it revealed" {
  var opponent = Opponent.replaying([50, -7, 50])
  [a, b, c] = opponent.items() else panic("there are three items")
  expect opponent.less(b, a) and not opponent.less(a, b) and not opponent.less(a, c)
  expect opponent.at_most(a, c) and not opponent.at_most(a, b)
  expect opponent.compare(a, c) == :equal and opponent.compare(c, b) == :greater
  expect opponent.comparisons.map(each => each.relation)
    == [:less, :at_least, :at_least, :at_most, :greater, :equal, :greater]

  expect opponent.comparisons[0] == Comparison { left: 1, relation: :less, right: 0 }
  expect opponent.input() == [1, 0, 1]
}

test "a replay answers as its integers would" (input: List<Int>) {
  var opponent = Opponent.replaying(input.first_items(12))
  items = opponent.items()
  for i, left in items {
    expect Int(opponent.position(left)) == i
    for j, right in items {
      expect opponent.less(left, right) == (input[i] < input[j])
      expect opponent.at_most(left, right) == (input[i] <= input[j])
      expect (opponent.compare(left, right) == :equal) == (input[i] == input[j])
    }
  }
}
