// Helpers for the tests of a search.

import sort_opponent { Figures, Outcome, Search }

pub const up_to_five = Search { least_size: 0, greatest_size: 5 }
pub const stable_up_to_five = Search { ..up_to_five, stable: true }

pub fn only(size: Int) -> Search { Search { least_size: size, greatest_size: size } }

pub fn figures_of(outcome: Outcome) -> List<Figures> {
  :right(figures) = outcome else panic("the routine should be right: {outcome}")
  figures
}

pub fn paths_of(outcome: Outcome) -> List<Int> { figures_of(outcome).map(figures => figures.paths) }
