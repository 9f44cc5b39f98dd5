// 0 <= 1 < 2 == 3, and 4 > 3. Nothing is known about 5.
const chain: List<Comparison> = [
  Comparison { left: 0, relation: :at_most, right: 1 },
  Comparison { left: 1, relation: :less, right: 2 },
  Comparison { left: 3, relation: :equal, right: 2 },
  Comparison { left: 4, relation: :greater, right: 3 },
]

test "a chain is strict from its first strict link" {
  expect Graph.new(6, chain, :up).reach(0, _ => true)
    == Map.of_pairs([(u32(0), false), (1, false), (2, true), (3, true), (4, true)])

  expect Graph.new(6, chain, :down).reach(2, item => item != 0)
    == Map.of_pairs([(u32(2), false), (3, false), (1, true)])
}

test "an item is strict even if a loose chain gets there first" {
  shortcut = Comparison { left: 4, relation: :at_least, right: 0 }
  expect Graph.new(6, [shortcut] + chain, :up).reach(0, _ => true)[4]
}

test "a pushed item passes all that it can, and ties only if asked to" {
  input = [0, 1, 2, 2, 3, 4]
  up = Graph.new(6, chain, :up)
  expect up.push(input, 0, adds_ties: false) == [6, 7, 8, 8, 9, 4]
  expect up.push(input, 0, adds_ties: true) == [6, 6, 8, 8, 9, 4]
  expect Graph.new(6, chain, :down).push(input, 5, adds_ties: true) == [0, 1, 2, 2, 3, -2]
}
