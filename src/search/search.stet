// Runs a routine once for each of its paths. Each run is a replay, and gets an ordinary check.

part of sort_opponent

// Says what to search. `sort` or `select` carries it out.
pub data Search {
  least_size: ItemCount,
  greatest_size: ItemCount,
  // Asks that tied items keep their places too.
  stable: Bool = false,
  // Promises that no input has ties, so that only distinct integers count.
  no_ties: Bool = false,
  // For all of the sizes together.
  max_runs: Size = 1_000_000,
  // For each run. Asking for one more panics, so that a routine can't compare forever.
  max_comparisons: Size = 100_000,
}

// The item that a selection should return. Ranks count from 0, and the median of an even number is
// the lower middle item.
pub type Wanted = minimum | median | rank(Size)

// Answers a routine's comparisons for one run of a search. It can't be copied, since the search
// wouldn't hear what the copy was asked.
pub unique type Run { opponent: Opponent, max_comparisons: Size, operators: List<Operator> = [] }

// Returns the integers that this run answers from, which are settled before it starts. Log them
// before you call a routine that may crash, or pass the limit of comparisons.
pub fn Run.input(self) -> List<Int> { @opponent.input() }

// Answers `left < right`.
pub fn Run.less(edit self, left: Item, right: Item) -> Bool {
  @record(:less)
  @opponent.less(left, right)
}

// Answers `left <= right`.
pub fn Run.at_most(edit self, left: Item, right: Item) -> Bool {
  @record(:at_most)
  @opponent.at_most(left, right)
}

// Answers a three-way comparison.
pub fn Run.compare(edit self, left: Item, right: Item) -> Order {
  @record(:compare)
  @opponent.compare(left, right)
}

fn Run.record(edit self, operator: Operator) {
  if @operators.size >= @max_comparisons {
    panic("a run passed its max_comparisons, on {@input()}")
  }

  @operators.push(operator)
}

// Searches every path of a routine that should leave its items in ascending order. Panics if
// there's no size to search.
pub fn Search.sort(self, routine: fn(edit Run, edit List<Item>)) -> Outcome {
  require @least_size <= @greatest_size

  claim @is_true(result, @least_size, input => @play_sort(input, routine))

  @search_from(@least_size, input => @play_sort(input, routine))
}

// Searches every path of a routine that should return the wanted item. It skips the sizes that are
// too small to have one, and panics if that leaves none.
pub fn Search.select(
  self,
  wanted: Wanted,
  routine: fn(edit Run, edit List<Item>) -> Item,
) -> Outcome {
  require @least_size <= @greatest_size, rank_of(wanted, @greatest_size) < @greatest_size

  claim @is_true(
    result,
    max(@least_size, least_size_with(wanted)),
    input => @play_selection(input, wanted, routine),
  )

  first_size = max(@least_size, least_size_with(wanted))
  @search_from(first_size, input => @play_selection(input, wanted, routine))
}

table rank_of(wanted: Wanted, size: Size) -> Size {
  :minimum    | _ => 0
  :median     | _ => (size - 1) / 2
  :rank(rank) | _ => rank
}

fn least_size_with(wanted: Wanted) -> Int {
  claim every size: Size { (size >= result) == (rank_of(wanted, size) < size) }

  if wanted is :rank(rank) { rank + 1 } else { 1 }
}

fn Search.search_from(self, first_size: ItemCount, play: fn([Int]) -> Played) -> Outcome {
  require first_size <= @greatest_size

  claim @is_true(result, first_size, play)

  var finished = List<Figures>(), runs_left = @max_runs
  for size in first_size..@greatest_size + 1 {
    invariant if depends_only_on_answers(play) { @are_true(finished, first_size, play) }

    figures = @search_size(size, runs_left, play) catch stop {
      return match stop {
        :wrong(counterexample) => :wrong(counterexample)
        :out_of_runs => :gave_up(size, finished)
        :not_repeatable => :not_repeatable(size)
      }
    }

    runs_left -= figures.paths
    finished.push(figures)
  }

  :right(finished)
}

type Stop = wrong(Counterexample) | out_of_runs | not_repeatable

fn Search.search_size(self, size: ItemCount, max_runs: Size, play: fn([Int]) -> Played) -> Figures
    fails Stop {
  claim if succeeds and depends_only_on_answers(play) { @are_figures(result, size, play) }
  claim if fails stop and stop is :wrong(found) and depends_only_on_answers(play) {
    @is_counterexample(found, size, play)
  }

  var paths = Paths.new(size, allows_ties: not @no_ties)
  var figures = Figures { size, paths: 0, fewest: 0, most: 0, worst_case: [] }
  while figures.paths < max_runs {
    invariant paths.input.size == size and paths.allows_ties == not @no_ties
    invariant figures.size == size and figures.paths >= 0
    invariant figures.paths == 0 or @are_reached(figures, play)
    invariant if depends_only_on_answers(play) {
      every input: List<Int> {
        if @counts(input, size) {
          paths.awaits(input) or (figures.paths > 0 and @is_right_within(figures, input, play))
        }
      }
    }

    played = play(paths.input)
    if played.opponent.input() != paths.input { panic("a routine swapped its run for another") }
    comparisons = played.opponent.comparisons
    if not paths.expects(played.operators, comparisons) { fail :not_repeatable }
    @check(played) catch found {
      prove @counts(found.input, size)

      fail :wrong(found)
    }

    count_path(edit figures, paths.input, comparisons.size)
    if not paths.advance(played.operators, comparisons) { return figures }
  }

  fail :out_of_runs
}

// Counts a path that `input` takes.
fn count_path(edit figures: Figures, input: [Int], comparisons: Size) {
  is_first = figures.paths == 0
  if is_first or comparisons < figures.fewest { figures.fewest = comparisons }
  if is_first or comparisons > figures.most {
    figures.most = comparisons
    figures.worst_case = copy input
  }

  figures.paths += 1
}

// What a routine asked and was told in one run, and the output that it gave.
data Played { opponent: Opponent, operators: List<Operator>, output: Output }

type Output = sorted(List<Item>) | at_rank(Item, Size)

fn Search.play_sort(self, input: [Int], routine: fn(edit Run, edit List<Item>)) -> Played {
  var run = @start_run(input), items = run.opponent.items()
  routine(edit run, edit items)
  run.finish(:sorted(items))
}

fn Search.play_selection(
  self,
  input: [Int],
  wanted: Wanted,
  routine: fn(edit Run, edit List<Item>) -> Item,
) -> Played {
  var run = @start_run(input), items = run.opponent.items()
  chosen = routine(edit run, edit items)
  run.finish(:at_rank(chosen, rank_of(wanted, input.size)))
}

fn Search.start_run(self, input: [Int]) -> Run {
  Run { opponent: Opponent.replaying(input), max_comparisons: @max_comparisons }
}

fn Run.finish(take self, take output: Output) -> Played {
  Played { opponent: @opponent, operators: @operators, output }
}

fn Search.check(self, played: Played) fails Counterexample {
  spec size = played.opponent.size

  claim if succeeds {
    every input: List<Int> {
      if @counts(input, size) and played.opponent.fits(input) {
        played.output.is_right(input, @stable)
      }
    }
  }

  claim if fails found {
    played.opponent.fits(found.input)
      and has_no_gaps(found.input)
      and (not @no_ties or adds_no_ties(found.input, played.opponent.keys))
      and not played.output.is_right(found.input, @stable)
      and played.output.makes(found.mistake, found.input, @stable)
  }

  // A check only adds ties to look for an unstable output.
  stable = @stable and not @no_ties
  match played.output {
    :sorted(items) => played.opponent.check_sorted(items, stable)
    :at_rank(item, rank) => played.opponent.check_rank(item, rank, stable)
  }
}
