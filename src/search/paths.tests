import random

// Returns the inputs that are given to a routine which asks these questions, whatever it's told.
fn inputs_for(size: Size, questions: [(u32, Operator, u32)], allows_ties: Bool) -> List<List<Int>> {
  operators = questions.map(question => question.1)
  var paths = Paths.new(size, allows_ties), inputs = List<List<Int>>()
  loop {
    inputs.push(paths.input)
    comparisons = answers_from(paths.input, questions)
    expect paths.expects(operators, comparisons)
    expect paths.forks.size <= 2 * questions.size
    if not paths.advance(operators, comparisons) { return inputs }
  }
}

fn answers_from(input: [Int], questions: [(u32, Operator, u32)]) -> List<Comparison> {
  questions.map(((left, operator, right)) => Comparison {
    left,
    relation: answer(input[left], operator, input[right]),
    right,
  })
}

fn answer(left: Int, operator: Operator, right: Int) -> Relation {
  match operator {
    :less => if left < right { :less } else { :at_least }
    :at_most => if left <= right { :at_most } else { :greater }
    :compare => if left < right { :less } else if left > right { :greater } else { :equal }
  }
}

test "there's one input for each series of answers that integers could give" {
  expect inputs_for(0, [], true) == [[]]
  expect inputs_for(2, [(0, :less, 1)], true) == [[0, 1], [1, 0]]
  expect inputs_for(2, [(0, :compare, 1)], true) == [[0, 1], [1, 0], [0, 0]]
  expect inputs_for(2, [(0, :compare, 1)], false) == [[0, 1], [1, 0]]
  expect inputs_for(2, [(0, :less, 1), (0, :at_most, 1)], true) == [[0, 1], [1, 0], [0, 0]]
  expect inputs_for(2, [(0, :less, 1), (1, :compare, 1), (0, :less, 1)], true) == [[0, 1], [1, 0]]
}

test "a circle of questions has no path that goes against a chain" {
  circle = [(u32(0), Operator.less, u32(1)), (1, :less, 2), (2, :less, 0)]
  expect inputs_for(3, circle, true).size == 7
  expect inputs_for(3, circle, false).size == 6
}

test "a run has to begin with the question that was asked before" {
  var paths = Paths.new(2, allows_ties: false)
  expect paths.advance([:less], [Comparison { left: 1, relation: :at_least, right: 0 }])

  planned = Comparison { left: 1, relation: :less, right: 0 }
  expect paths.expects([:less], [planned])
  expect not paths.expects([:compare], [planned])
  expect not paths.expects([:less], [Comparison { left: 0, relation: :at_least, right: 1 }])
  expect not paths.expects([], [])
}

// With six items, a circle of answers can tie several groups that earlier answers tied.
test "an input keeps no tie from an answer that was taken back" (seed: Int) {
  var rng = random.new(seed)
  questions = List.filled_by(9, _ => {
    (u32(rng.below(6)), Operator.all[rng.below(3)], u32(rng.below(6)))
  })

  for input in inputs_for(6, questions, allows_ties: true) {
    comparisons = answers_from(input, questions)
    for left, value in input {
      for right, other in input {
        if left == right or value != other { continue }
        parted = Comparison { left: u32(left), relation: :less, right: u32(right) }
        expect fit_last(comparisons + [parted], input, allows_ties: true) is none
      }
    }
  }
}
