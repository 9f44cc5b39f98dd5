// Spreads an input over the range of integers that a user's own code takes.

import ./ranks { ranks }

// Why an input can't be put in a range. Each case begins with the range's least and greatest.
pub type RangeError =
  | least_above_greatest(Int, Int)
  // The range has fewer integers than the input has different values, which this also counts.
  | too_narrow(Int, Int, Size)

RangeError is Shown {
  fn text(self) -> Text {
    match self {
      :least_above_greatest(least, greatest) =>
        "the range {least} to {greatest} has its least above its greatest"
      :too_narrow(least, greatest, needed) =>
        "the range {least} to {greatest} is too narrow for {needed.with_commas()} different values"
    }
  }
}

// Returns the input with its different values evenly spaced from `least` to `greatest`.
pub fn spread(input: [Int], least: Int, greatest: Int) -> List<Int> fails RangeError {
  if least > greatest { fail :least_above_greatest(least, greatest) }

  ranked = ranks(input)
  steps = ranked.max() else return []
  if steps == 0 { return List.filled(input.size, least) }

  // The width of a range may not fit in an Int.
  width = i128(greatest) - least

  // Different values would have to tie, and a routine could then take another path.
  if width < steps { fail :too_narrow(least, greatest, steps + 1) }

  ranked.map(rank => Int(least + rank * width / steps))
}
