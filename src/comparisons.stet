// What a routine was told about its items, and what it means for an input to agree with that.

import ./numbering { adds_no_ties, has_no_gaps }

// Where an item is in the input. A slow run records tens of millions of these, so they're small.
pub type Position = u32

pub const max_items = 0xffff_ffff

// What an answer revealed about the left item. A "no" to "is it less?" reveals only `at_least`,
// whatever the opponent had in mind.
pub type Relation = less | at_most | equal | at_least | greater

pub data Comparison { left: Position, relation: Relation, right: Position }

pub spec fn holds(left: Int, relation: Relation, right: Int) -> Bool {
  match relation {
    :less => left < right
    :at_most => left <= right
    :equal => left == right
    :at_least => left >= right
    :greater => left > right
  }
}

// Whether this input gets the answer that the comparison records.
pub spec fn gives(input: [Int], comparison: Comparison) -> Bool {
  comparison.left < input.size
    and comparison.right < input.size
    and holds(input[comparison.left], comparison.relation, input[comparison.right])
}

// Whether a routine that was run on this input would get the same answers.
pub spec fn reproduces(input: [Int], comparisons: [Comparison]) -> Bool {
  every each in comparisons { gives(input, each) }
}

// Whether a routine that had this many items could have been running on this input.
pub spec fn fits(input: [Int], size: Int, comparisons: [Comparison]) -> Bool {
  input.size == size and reproduces(input, comparisons)
}

// An example is an input that fits the comparisons, and counts up from 0 with no gaps. A check or a
// search starts from one, and moves some of its items to make the next.
pub spec fn is_example(input: [Int], comparisons: [Comparison]) -> Bool {
  reproduces(input, comparisons) and is_bounded(input) and has_no_gaps(input)
}

// Whether this is another example for the same items, with no new ties unless they're allowed.
pub spec fn is_made_from(
  input: [Int],
  example: [Int],
  comparisons: [Comparison],
  may_add_ties: Bool,
) -> Bool {
  input.size == example.size
    and is_example(input, comparisons)
    and (may_add_ties or adds_no_ties(input, example))
}

// Whether the input's size fits a Position, and is more than any of its values. Items that are
// moved by that much are then clear of the rest.
pub spec fn is_bounded(input: [Int]) -> Bool {
  input.size <= max_items and every value in input { 0 <= value < input.size }
}

pub spec fn are_among(comparisons: [Comparison], size: Int) -> Bool {
  every each in comparisons { each.left < size and each.right < size }
}
