import ./comparisons { Position }
import ./spread { RangeError, has_room, is_spread, spread }

// Items are named by their positions in the input.
pub type Mistake =
  // The routine chose the first item, and the second would have been right.
  | wrong_item(Position, Position)
  // The routine put the first item just before the second, which is less.
  | out_of_order(Position, Position)
  // The routine put the first item just before the second, which is equal and came earlier.
  | tie_swapped(Position, Position)
  | repeated(Position)
  | missing(Position)

// An input that gets the same answer to every comparison, and what the routine does wrong on it.
pub data Counterexample { input: List<Int>, mistake: Mistake }

// Returns the same mistake, on the input with its different values evenly spaced from `least` to
// `greatest`. Fails if `least` is above `greatest`, or the range is too narrow to keep them apart.
pub fn Counterexample.in_range(self, least: Int, greatest: Int) -> Counterexample fails RangeError {
  claim never panics
  claim terminates
  claim fails == not has_room(@input, least, greatest)
  claim if succeeds {
    is_spread(result.input, @input, least, greatest) and result.mistake == @mistake
  }

  Counterexample { input: spread(@input, least, greatest), mistake: @mistake }
}

Mistake is Shown {
  fn text(self) -> Text {
    match self {
      :wrong_item(chosen, right) => "item {chosen} is chosen in place of item {right}"
      :out_of_order(first, second) => "item {first} is put before item {second}, which is less"
      :tie_swapped(first, second) =>
        "item {first} is put before item {second}, which is equal and came earlier"
      :repeated(item) => "item {item} is listed more than once"
      :missing(item) => "item {item} is left out"
    }
  }
}

Counterexample is Shown {
  fn text(self) -> Text { "{@mistake}, on the input {@input}" }
}
