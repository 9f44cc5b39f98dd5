// Goes through a routine's paths at one size, depth first, and gives integers that take each one.
//
// A run is only planned as far as the answer that sets it apart from the earlier ones. Its integers
// settle the rest, and each other answer that it could have got from there on is kept as a fork.
// Forks hold no integers, since they can be left waiting by any number of runs. Each run's integers
// are made from those of the run before.

import ../comparisons {
  Comparison, Position, Relation, are_among, gives, is_example, is_made_from, max_items, reproduces,
}
import ../numbering { has_no_ties }
import ../sortedness { has_each_once, sorts }
import ./fitting { fit_last }
import ./stale_ties { break_stale_ties }

// A kind of comparison, and what its answers reveal.
pub table Operator | answers: [Relation] {
  less             | [:less, :at_least]
  at_most          | [:at_most, :greater]
  compare          | [:less, :equal, :greater]
}

// An answer that's yet to be tried, after the plan's first `depth` answers.
data Fork { depth: Size, answer: Comparison }

pub type Paths {
  pub readonly allows_ties: Bool,
  // The integers for the next run.
  pub readonly input: List<Int>,
  // The items in ascending order of `input`. Tied items stay in the order that they had before
  // they tied, so that they can be parted again when the answer that tied them is taken back.
  order: List<Position>,
  // The questions and answers that the next run has to begin with.
  operators: List<Operator> = [],
  plan: List<Comparison> = [],
  // The deepest is last. Each comparison of the plan has two at most.
  forks: List<Fork> = [],
}
  claim is_example(@input, @plan) and is_allowed(@input, @input.size, @allows_ties)
  claim @order.size == @input.size and sorts(@order, @input, false)
  claim every fork in @forks { fork.is_on(@plan, @input.size) }
  claim is_deepest_last(@forks)

pub fn Paths.new(size: Size, allows_ties: Bool) -> Paths {
  proved require size <= max_items

  claim result.input.size == size and result.allows_ties == allows_ties
  claim every input: List<Int> {
    if is_allowed(input, size, allows_ties) { result.awaits(input) }
  }

  Paths {
    allows_ties,
    input: List.filled_by(size, position => position),
    order: List.filled_by(size, position => u32(position)),
  }
}

// Whether a run on `input` began by asking what the earlier runs asked after the same answers.
pub fn Paths.expects(self, operators: [Operator], comparisons: [Comparison]) -> Bool {
  claim not result or @is_planned(comparisons)

  operators.first_items(@operators.size) == @operators
    and comparisons.first_items(@plan.size) == @plan
}

// Takes the run that was made on `input`, and moves on to another path. Returns false if there's
// none left.
pub fn Paths.advance(edit self, operators: [Operator], comparisons: [Comparison]) -> Bool {
  require operators.size == comparisons.size
  proved require @is_planned(comparisons), reproduces(@input, comparisons)

  claim never panics
  claim terminates
  claim @input.size == old @input.size and @allows_ties == old @allows_ties

  // No path is missed.
  claim every input: List<Int> {
    if (old self).awaits(input) and not reproduces(input, comparisons) { result and @awaits(input) }
  }

  @forks.append(forks_from(@plan.size, operators, comparisons))
  var plan = copy comparisons
  fitted = backtrack(edit @forks, edit plan, @input, @allows_ties) else return false
  @input = next_input(plan, fitted, edit @order)
  @operators = copy operators[..plan.size]
  @plan = plan
  true
}

// Cuts the last run's answers back to the deepest fork that some input takes, and ends them with
// that fork's answer. Returns such an input, or none if the forks run out.
fn backtrack(
  edit forks: List<Fork>,
  edit plan: List<Comparison>,
  last_input: [Int],
  allows_ties: Bool,
) -> List<Int>? {
  proved require is_example(last_input, plan), is_deepest_last(forks)
  proved require every fork in forks { fork.is_on(plan, last_input.size) }

  claim never panics
  claim terminates
  claim if result is some(fitted) {
    is_made_from(fitted, last_input, plan, may_add_ties: allows_ties)
      and plan.size <= old plan.size
      and is_deepest_last(forks)
      and every fork in forks { fork.is_on(plan, last_input.size) }
  }

  // It only drops the forks that no input takes.
  claim every input: List<Int> {
    if is_allowed(input, last_input.size, allows_ties) and takes_any(input, old forks, old plan) {
      result is not none and (reproduces(input, plan) or takes_any(input, forks, plan))
    }
  }

  while forks.pop() is some(fork) {
    decreases forks.size

    invariant every input: List<Int> {
      if is_allowed(input, last_input.size, allows_ties) and takes_any(input, old forks, old plan) {
        takes_any(input, forks, plan)
      }
    }

    // The last run's integers lead to every fork that's waiting, so none needs its own.
    invariant every each in forks { reproduces(last_input, plan[..each.depth]) }

    plan.truncate(fork.depth)
    plan.push(fork.answer)
    fitted = fit_last(plan, last_input, allows_ties) else continue
    return fitted
  }

  none
}

// Makes the next run's integers from some that fit its plan, and sorts `order` by them.
fn next_input(plan: [Comparison], fitted: List<Int>, edit order: List<Position>) -> List<Int> {
  proved require is_example(fitted, plan),
    order.size == fitted.size,
    has_each_once(order, order.size)

  claim never panics
  claim is_made_from(result, fitted, plan, may_add_ties: false)
  claim order.size == result.size and sorts(order, result, false)

  order.sort_by_int(item => fitted[item])
  break_stale_ties(plan, order, proof_only(fitted))
}

// Whether this input's path is yet to be run.
pub spec fn Paths.awaits(self, input: [Int]) -> Bool {
  is_allowed(input, @input.size, @allows_ties)
    and (reproduces(input, @plan) or takes_any(input, @forks, @plan))
}

pub spec fn Paths.is_planned(self, comparisons: [Comparison]) -> Bool {
  @plan.is_prefix_of(comparisons)
}

pub spec fn is_allowed(input: [Int], size: Int, allows_ties: Bool) -> Bool {
  input.size == size and (allows_ties or has_no_ties(input))
}

spec fn Fork.is_on(self, plan: [Comparison], size: Int) -> Bool {
  @depth < plan.size and @answer.left < size and @answer.right < size
}

spec fn Fork.is_taken(self, plan: [Comparison], input: [Int]) -> Bool {
  @depth < plan.size and reproduces(input, plan[..@depth]) and gives(input, @answer)
}

spec fn takes_any(input: [Int], forks: [Fork], plan: [Comparison]) -> Bool {
  any fork in forks { fork.is_taken(plan, input) }
}

spec fn is_deepest_last(forks: [Fork]) -> Bool {
  every i in 0..forks.size {
    every j in 0..i { forks[j].depth <= forks[i].depth }
  }
}

// Returns the other answers to a run's questions, from the one at `start` on.
fn forks_from(start: Size, operators: [Operator], comparisons: [Comparison]) -> List<Fork> {
  proved require operators.size == comparisons.size, start <= comparisons.size

  claim never panics
  claim is_deepest_last(result)
  claim every fork in result {
    start <= fork.depth < comparisons.size
      and fork.answer.left == comparisons[fork.depth].left
      and fork.answer.right == comparisons[fork.depth].right
  }

  claim every input: List<Int> {
    if are_among(comparisons, input.size) and reproduces(input, comparisons[..start]) {
      reproduces(input, comparisons) or takes_any(input, result, comparisons)
    }
  }

  var forks = List<Fork>(), given = Set<Comparison>()
  for depth, comparison in comparisons {
    invariant every each in given { comparisons[..depth].has(each) }
    invariant every fork in forks {
      start <= fork.depth < depth
        and fork.answer.left == comparisons[fork.depth].left
        and fork.answer.right == comparisons[fork.depth].right
    }

    // An input that leaves the run takes a fork at the first answer where it does.
    invariant every input: List<Int> {
      if are_among(comparisons, input.size) and reproduces(input, comparisons[..start]) {
        reproduces(input, comparisons[..depth]) or takes_any(input, forks, comparisons)
      }
    }

    // An answer that's given again can't change. Ruling that out later would take a long run
    // quadratic time.
    is_new = given.add(comparison)
    if depth < start or not is_new { continue }
    others = other_answers(comparison, operators[depth])
    forks.append(others.map(answer => Fork { depth, answer }))
  }

  forks
}

fn other_answers(given: Comparison, operator: Operator) -> List<Comparison> {
  claim every other in result { other.left == given.left and other.right == given.right }
  claim every input: List<Int> {
    if given.left < input.size and given.right < input.size {
      gives(input, given) or any other in result { gives(input, other) }
    }
  }

  operator.answers
    .filter(relation => relation != given.relation)
    .map(relation => Comparison { ..given, relation })
}
