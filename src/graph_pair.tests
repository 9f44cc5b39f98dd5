// 0 <= 1 <= 2 <= 0, so those three tie. 3 <= 0 and 2 <= 4 only leave a tie possible.
const circle: List<Comparison> = [
  Comparison { left: 0, relation: :at_most, right: 1 },
  Comparison { left: 1, relation: :at_most, right: 2 },
  Comparison { left: 2, relation: :at_most, right: 0 },
  Comparison { left: 3, relation: :at_most, right: 0 },
  Comparison { left: 2, relation: :at_most, right: 4 },
]

test "an item's known equals are the same in either direction" {
  graphs = GraphPair.new(5, circle)
  for graph in [graphs.up, graphs.down] {
    reached = graph.reach(1, _ => true)
    expect reached.size == 4
    expect graphs.equals_among(reached, 1, graph.direction).keys().sorted() == [0, 1, 2]
  }
}
