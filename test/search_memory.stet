// Searches an insertion sort whose runs each leave a tie to be tried later. It takes the number of
// runs at size 10,000 as an optional argument.

import sort_opponent { Item, Run, Search }
import unix { Process }
import ../demo/routines { insertion_sort }

const max_peak_bytes = 40_000_000

fn swap_on_greater(edit run: Run, edit items: List<Item>) {
  insertion_sort(edit items, (later, earlier) => run.compare(earlier, later) is :greater)
}

fn search_eight_items() {
  outcome = Search { least_size: 8, greatest_size: 8 }.sort(swap_on_greater)
  :right([figures]) = outcome else panic("the sort should be right: {outcome}")
  if (figures.paths, figures.fewest, figures.most) != (545_835, 7, 28) {
    panic("the figures are wrong: {figures}")
  }
}

fn search_in_little_memory(max_runs: Size) {
  outcome = Search { least_size: 10_000, greatest_size: 10_000, max_runs }.sort(swap_on_greater)
  if outcome is not :gave_up(10_000, []) { panic("the search should give up: {outcome}") }
  :ok(_, _, peak) = Process.resource_usage() else panic("the peak memory is unknown")
  Console.print("{max_runs} runs peaked at {peak.with_commas()} bytes")
  if peak > max_peak_bytes { panic("the search took too much memory") }
}

fn main() {
  search_eight_items()
  max_runs = match Env.args() {
    [count] => count.to_int() else panic("the argument should be a number of runs")
    else => 1000
  }

  search_in_little_memory(max_runs)
}
