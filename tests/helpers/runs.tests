// Helpers that look at one run of a routine.

import sort_opponent { Counterexample }

// Returns the counterexample of a check that should fail.
pub fn counterexample_of(check: fn() fails Counterexample) -> Counterexample {
  check() catch found { return found }
  panic("the output was accepted")
}

// Compares plain integers, and counts how often it's asked to.
pub data Counter { comparisons: Int = 0 }

pub fn Counter.less(edit self, left: Int, right: Int) -> Bool {
  @comparisons += 1
  left < right
}
