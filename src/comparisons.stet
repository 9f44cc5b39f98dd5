// What a routine was told about its items, and what it means for an input to agree with that.

// Where an item is in the input. A slow run records tens of millions of these, so they're small.
pub type Position = u32

pub const max_items = 0xffff_ffff

// What an answer revealed about the left item. A "no" to "is it less?" reveals only `at_least`,
// whatever the opponent had in mind.
pub type Relation = less | at_most | equal | at_least | greater

pub data Comparison { left: Position, relation: Relation, right: Position }

pub spec fn holds(left: Int, relation: Relation, right: Int) -> Bool {
  match relation {
    :less => left < right
    :at_most => left <= right
    :equal => left == right
    :at_least => left >= right
    :greater => left > right
  }
}

// Whether a routine that was run on this input would get the same answers.
pub spec fn reproduces(input: [Int], comparisons: [Comparison]) -> Bool {
  every each in comparisons {
    each.left < input.size
      and each.right < input.size
      and holds(input[each.left], each.relation, input[each.right])
  }
}
