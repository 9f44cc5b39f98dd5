// A search's memory doesn't grow with its runs, however the routine words its questions.

import sort_opponent { Item, Run, Search }
import tasks
import ../demo/routines { insertion_sort }
import ./helpers/searches { only }

// The ways to learn whether a < b. With `then`, a question that may not settle it comes first.
type Wording =
  | less
  | not_at_most
  | compare_less
  | compare_greater
  | not_greater_then_less
  | at_most_then_not_at_least
  | not_equal_then_less

fn is_less(edit run: Run, a: Item, b: Item, wording: Wording) -> Bool {
  match wording {
    :less => run.less(a, b)
    :not_at_most => not run.at_most(b, a)
    :compare_less => run.compare(a, b) is :less
    :compare_greater => run.compare(b, a) is :greater
    :not_greater_then_less => not run.less(b, a) and run.less(a, b)
    :at_most_then_not_at_least => run.at_most(a, b) and not run.at_most(b, a)
    :not_equal_then_less => run.compare(b, a) is not :equal and run.less(a, b)
  }
}

// The integers of all the runs would take 2 MB.
test "500 runs fit in the memory that's allowed for 5" {
  set_time_limit(120s)
  wording = each(Wording.all)
  search = Search { ..only(500), max_runs: each(5, 500), no_ties: each(false, true) }
  outcome = tasks.isolated(limits: tasks.Limits { memory: 600_000 }, () => {
    search.sort((edit run, edit items) => {
      insertion_sort(edit items, (a, b) => is_less(edit run, a, b, wording))
    })
  })

  expect outcome == :gave_up(500, [])
}
