// Goes through a routine's paths at one size, depth first, and gives integers that take each one.
//
// A run is only planned as far as the answer that sets it apart from the earlier ones. Its integers
// settle the rest, and each other answer that it could have got from there on is kept as a fork.

import ./comparisons { Comparison, Relation }
import ./fitting { fit_last }

// A kind of comparison, and what its answers reveal.
pub table Operator | answers: [Relation] {
  less             | [:less, :at_least]
  at_most          | [:at_most, :greater]
  compare          | [:less, :equal, :greater]
}

// An answer that's yet to be tried, after the plan's first `depth` answers. The example fits those,
// and only has the ties that they force.
data Fork { depth: Size, answer: Comparison, example: Frozen<List<Int>> }

pub type Paths {
  allows_ties: Bool,
  // The integers for the next run.
  pub readonly input: List<Int>,
  // The questions and answers that the next run has to begin with.
  operators: List<Operator> = [],
  plan: List<Comparison> = [],
  // The deepest is last. Each comparison of the plan has two at most.
  forks: List<Fork> = [],
}

pub fn Paths.new(size: Size, allows_ties: Bool) -> Paths {
  Paths { allows_ties, input: List.filled_by(size, position => position) }
}

// Whether a run on `input` began by asking what the earlier runs asked after the same answers.
pub fn Paths.expects(self, operators: [Operator], comparisons: [Comparison]) -> Bool {
  operators.first_items(@operators.size) == @operators
    and comparisons.first_items(@plan.size) == @plan
}

// Takes the run that was made on `input`, and moves on to another path. Returns false if there's
// none left.
pub fn Paths.advance(edit self, operators: [Operator], comparisons: [Comparison]) -> Bool {
  require operators.size == comparisons.size

  @forks.append(forks_from(@plan.size, operators, comparisons, Frozen.of(@input)))
  var plan = copy comparisons
  while @forks.pop() is some(fork) {
    plan.truncate(fork.depth)
    plan.push(fork.answer)
    @input = fit_last(plan, fork.example.value, @allows_ties) else continue
    @operators = copy operators[..plan.size]
    @plan = plan
    return true
  }

  false
}

// Returns the other answers to a run's questions, from the one at `start` on.
fn forks_from(
  start: Size,
  operators: [Operator],
  comparisons: [Comparison],
  example: Frozen<List<Int>>,
) -> List<Fork> {
  var forks = List<Fork>(), given = Set<Comparison>()
  for depth, comparison in comparisons {
    // An answer that's given again can't change. Ruling that out later would take a long run
    // quadratic time.
    is_new = given.add(comparison)
    if depth < start or not is_new { continue }
    for relation in operators[depth].answers {
      if relation != comparison.relation {
        forks.push(Fork { depth, answer: Comparison { ..comparison, relation }, example })
      }
    }
  }

  forks
}
