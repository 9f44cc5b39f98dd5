// What it means for a search's outcome to be true. Here `play` runs the routine on some integers.

part of sort_opponent

spec fn Search.is_true(self, outcome: Outcome, first_size: Int, play: fn([Int]) -> Played) -> Bool {
  not depends_only_on_answers(play) or match outcome {
    :right(finished) =>
      first_size + finished.size == @greatest_size + 1 and @are_true(finished, first_size, play)
    :gave_up(size, finished) =>
      first_size + finished.size == size <= @greatest_size and @are_true(finished, first_size, play)
    :wrong(found) => first_size <= found.input.size <= @greatest_size
      and @is_counterexample(found, found.input.size, play)
      and every input: List<Int> {
        if first_size <= input.size < found.input.size and @counts(input, input.size) {
          run_on(input, play) returns _ and run_on(input, play).output.is_right(input, @stable)
        }
      }
    :not_repeatable(size) => first_size <= size <= @greatest_size
  }
}

// Whether any integers that would have given a run its answers lead to that same run.
spec fn depends_only_on_answers(play: fn([Int]) -> Played) -> Bool {
  every first: List<Int> {
    every second: List<Int> {
      if run_on(first, play) returns played and played.opponent.fits(second) {
        run_on(second, play) returns _
          and run_on(second, play).opponent.comparisons == played.opponent.comparisons
          and run_on(second, play).output == played.output
      }
    }
  }
}

// A claim can ask whether an ordinary function returns, but not whether a closure does. Without
// that, these claims would say nothing of a routine that panics on any list at all.
fn run_on(input: [Int], play: fn([Int]) -> Played) -> Played { play(input) }

// Whether the search is about this input.
spec fn Search.counts(self, input: [Int], size: Int) -> Bool {
  is_allowed(input, size, allows_ties: not @no_ties)
}

spec fn Search.are_true(
  self,
  finished: [Figures],
  first_size: Int,
  play: fn([Int]) -> Played,
) -> Bool {
  every at, figures in finished { @are_figures(figures, first_size + at, play) }
}

spec fn Search.are_figures(self, figures: Figures, size: Int, play: fn([Int]) -> Played) -> Bool {
  figures.size == size and @are_reached(figures, play) and every input: List<Int> {
    if @counts(input, size) { @is_right_within(figures, input, play) }
  }
}

// Whether the routine ends on this input, with a right output and within these figures.
spec fn Search.is_right_within(
  self,
  figures: Figures,
  input: [Int],
  play: fn([Int]) -> Played,
) -> Bool {
  run_on(input, play) returns _
    and run_on(input, play).output.is_right(input, @stable)
    and figures.fewest <= run_on(input, play).opponent.comparisons.size <= figures.most
}

// Whether the worst case takes the most comparisons, and some input takes the fewest.
spec fn Search.are_reached(self, figures: Figures, play: fn([Int]) -> Played) -> Bool {
  has_no_gaps(figures.worst_case)
    and @takes(figures.worst_case, figures.size, figures.most, play)
    and any input: List<Int> { @takes(input, figures.size, figures.fewest, play) }
}

spec fn Search.takes(self, input: [Int], size: Int, count: Int, play: fn([Int]) -> Played) -> Bool {
  @counts(input, size)
    and run_on(input, play) returns _
    and run_on(input, play).opponent.comparisons.size == count
}

spec fn Search.is_counterexample(
  self,
  found: Counterexample,
  size: Int,
  play: fn([Int]) -> Played,
) -> Bool {
  @counts(found.input, size)
    and has_no_gaps(found.input)
    and run_on(found.input, play) returns _
    and not run_on(found.input, play).output.is_right(found.input, @stable)
    and run_on(found.input, play).output.makes(found.mistake, found.input, @stable)
}

spec fn Output.is_right(self, input: [Int], stable: Bool) -> Bool {
  match self {
    :sorted(items) => sorts(items.map(item => item.position), input, stable)
    :at_rank(item, rank) => has_rank(input, item.position, rank, stable)
  }
}

spec fn Output.makes(self, mistake: Mistake, input: [Int], stable: Bool) -> Bool {
  match self {
    :sorted(items) => order_makes(mistake, items.map(item => item.position), input, stable)
    :at_rank(item, rank) => choice_makes(mistake, item.position, input, rank)
  }
}
