import ../counterexample { Counterexample }
import ../spread { RangeError, has_room, is_spread, spread }

// What a search found at one size. The routine makes the most comparisons on `worst_case`.
pub data Figures { size: Size, paths: Int, fewest: Size, most: Size, worst_case: List<Int> }

// Returns `worst_case` with its different values evenly spaced from `least` to `greatest`. Fails if
// `least` is above `greatest`, or the range is too narrow to keep them apart.
pub fn Figures.worst_case_in_range(self, least: Int, greatest: Int) -> List<Int> fails RangeError {
  claim never panics
  claim terminates
  claim fails == not has_room(@worst_case, least, greatest)
  claim if succeeds { is_spread(result, @worst_case, least, greatest) }

  spread(@worst_case, least, greatest)
}

pub type Outcome =
  // The routine is right on every path. There are figures for each size, in ascending order.
  | right(List<Figures>)
  // The counterexample is of the smallest searched size that has one.
  | wrong(Counterexample)
  // The runs were spent before this size was finished. The figures are for the sizes before it.
  | gave_up(Size, List<Figures>)
  // At this size, the same answers led the routine to another question, or to another end.
  | not_repeatable(Size)

Figures is Shown {
  fn text(self) -> Text {
    paths = @paths.with_noun("path", "paths")
    most = @most.with_noun("comparison", "comparisons")
    if @fewest == @most { return "size {@size}: {paths} of {most}" }
    "size {@size}: {paths} of {@fewest.with_commas()} to {most}, with the most on {@worst_case}"
  }
}

Outcome is Shown {
  fn text(self) -> Text {
    match self {
      :right(finished) => "right on every path{lines(finished)}"
      :wrong(counterexample) => "wrong: {counterexample}"
      :gave_up(size, finished) => "gave up at size {size}, with no runs left{lines(finished)}"
      :not_repeatable(size) =>
        "not repeatable: at size {size}, the same answers led to a different question or end"
    }
  }
}

fn lines(finished: [Figures]) -> Text { finished.map(figures => "\n  {figures}").join("") }
