// Spreads an input over the range of integers that a user's own code takes.

import ./numbering { compare_alike, has_no_gaps, renumber }

// Why an input can't be put in a range. Each case begins with the range's least and greatest.
pub type RangeError =
  | least_above_greatest(Int, Int)
  // The range has fewer integers than the input has different values, which this also counts.
  | too_narrow(Int, Int, Size)

RangeError is Shown {
  fn text(self) -> Text {
    match self {
      :least_above_greatest(least, greatest) =>
        "the range {least} to {greatest} has its least above its greatest"
      :too_narrow(least, greatest, needed) =>
        "the range {least} to {greatest} is too narrow for {needed.with_commas()} different values"
    }
  }
}

// Returns the input with its different values evenly spaced from `least` to `greatest`.
pub fn spread(input: [Int], least: Int, greatest: Int) -> List<Int> fails RangeError {
  claim never panics
  claim terminates
  claim if succeeds { is_spread(result, input, least, greatest) }
  claim fails == not has_room(input, least, greatest)

  if least > greatest { fail :least_above_greatest(least, greatest) }

  numbers = renumber(input)
  steps = numbers.max() else return []
  if steps == 0 { return List.filled(input.size, least) }

  // The width of a range may not fit in an Int.
  width = i128(greatest) - least

  // Different values would have to tie, and a routine could then take another path.
  if width < steps {
    prove every moved: List<Int> { not is_alike_within(moved, input, least, greatest) } by {
      if is_alike_within(moved, input, least, greatest) { needs_room(moved, numbers, least, steps) }
    }

    fail :too_narrow(least, greatest, steps + 1)
  }

  numbers.map(number => Int(least + number * width / steps))
}

// Whether `moved` is the right answer to a request.
pub spec fn is_spread(moved: [Int], input: [Int], least: Int, greatest: Int) -> Bool {
  is_alike_within(moved, input, least, greatest)
    and is_evenly_spaced(moved, renumber(input), least, greatest)
}

// Each of the numbers counts the different values that are below its item's.
spec fn is_evenly_spaced(moved: [Int], numbers: [Int], least: Int, greatest: Int) -> Bool {
  last = numbers.max() else return moved.is_empty()
  moved.size == numbers.size and every at, number in numbers {
    moved[at] == if last == 0 { least } else { least + number * (greatest - least) / last }
  }
}

// Whether `moved` is within the range, and has the input's order and ties.
spec fn is_alike_within(moved: [Int], input: [Int], least: Int, greatest: Int) -> Bool {
  compare_alike(moved, input) and every value in moved { least <= value <= greatest }
}

// Whether any integers at all could meet a request.
pub spec fn has_room(input: [Int], least: Int, greatest: Int) -> Bool {
  least <= greatest and any moved: List<Int> { is_alike_within(moved, input, least, greatest) }
}

// Each number moves to an integer that's at least one more than that of the number before it.
proof fn needs_room(moved: [Int], numbers: [Int], least: Int, number: Int) {
  require compare_alike(moved, numbers), has_no_gaps(numbers)
  require every value in moved { value >= least }

  claim every at, value in moved {
    if numbers[at] == number { value >= least + number }
  }

  if number > 0 { needs_room(moved, numbers, least, number - 1) }
}
