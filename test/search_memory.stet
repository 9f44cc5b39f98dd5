// Searches an insertion sort of 10,000 items, whose every run leaves a tie to be tried later.

import sort_opponent { Search }
import unix { Process }
import ../demo/routines { insertion_sort }

const max_peak_bytes = 40_000_000

fn search_in_little_memory(max_runs: Size) {
  search = Search { least_size: 10_000, greatest_size: 10_000, max_runs }
  outcome = search.sort((edit run, edit items) => {
    insertion_sort(edit items, (later, earlier) => run.compare(earlier, later) is :greater)
  })

  if outcome is not :gave_up(10_000, []) { panic("the search should give up: {outcome}") }
  :ok(_, _, peak) = Process.resource_usage() else panic("the peak memory is unknown")
  Console.print("{max_runs} runs peaked at {peak.with_commas()} bytes")
  if peak > max_peak_bytes { panic("the search took too much memory") }
}

fn main() {
  for max_runs in [1000, 10_000] { search_in_little_memory(max_runs) }
}
