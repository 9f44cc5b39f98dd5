import ./comparisons { Position }

// Items are named by their positions in the input.
pub type Mistake =
  // The routine chose the first item, and the second would have been right.
  | wrong_item(Position, Position)

// An input that gets the same answer to every comparison, and what the routine does wrong on it.
pub data Counterexample { input: List<Int>, mistake: Mistake }

Mistake is Shown {
  fn text(self) -> Text {
    match self {
      :wrong_item(chosen, right) => "item {chosen} is chosen in place of item {right}"
    }
  }
}

Counterexample is Shown {
  fn text(self) -> Text { "{@mistake}, on the input {@input}" }
}
