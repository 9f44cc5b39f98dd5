import sort_opponent { Counterexample, Item, Outcome, Run, Search, Wanted }
import ../demo/routines { hasty_median, insertion_sort, quickselect }
import ./helpers/searches { figures_of, only, stable_up_to_five, up_to_five }

test "the hasty median is caught without a seed" {
  outcome = only(3).select(:median, (edit run, edit items) => {
    hasty_median(items[0], items[1], items[2], (a, b) => run.less(a, b))
  })

  expect outcome == :wrong(Counterexample { input: [0, 2, 1], mistake: :wrong_item(1, 2) })
}

fn scan(items: [Item], is_better: fn(Item, Item) -> Bool) -> Item {
  var best = items[0]
  for item in items[1..] {
    if is_better(item, best) { best = item }
  }

  best
}

test "a scan finds the first minimum, and isn't tried on no items" {
  figures = figures_of(stable_up_to_five.select(:minimum, (edit run, edit items) => {
    scan(items, (a, b) => run.less(a, b))
  }))

  expect figures.map(each => each.size) == [1, 2, 3, 4, 5]
  expect figures.map(each => each.paths) == [1, 2, 4, 8, 16]
}

fn last_minimum(edit run: Run, edit items: List<Item>) -> Item {
  scan(items, (a, b) => run.at_most(a, b))
}

test "a scan by <= is only wrong if ties have to keep their places" {
  expect up_to_five.select(:minimum, last_minimum) is :right(_)
  expect Search { ..stable_up_to_five, no_ties: true }.select(:minimum, last_minimum) is :right(_)
  expect stable_up_to_five.select(:minimum, last_minimum)
    == :wrong(Counterexample { input: [0, 0], mistake: :wrong_item(1, 0) })
}

fn last_maximum(edit run: Run, edit items: List<Item>) -> Item {
  scan(items, (item, best) => run.at_most(best, item))
}

fn first_maximum(edit run: Run, edit items: List<Item>) -> Item {
  scan(items, (item, best) => run.less(best, item))
}

test "a stable scan for the maximum has to take the last of a tie" {
  stable = Search { ..only(3), stable: true }
  [figures] = figures_of(stable.select(:rank(2), last_maximum)) else panic("one size was searched")
  expect (figures.paths, figures.fewest, figures.most) == (4, 2, 2)

  expect only(3).select(:rank(2), first_maximum) is :right(_)
  expect "{stable.select(:rank(2), first_maximum)}"
    == "wrong: item 1 is chosen in place of item 2, on the input [0, 1, 1]"
}

test "a rank is only searched at the sizes that have it" {
  (least_size, sizes) = each((0, [4, 5]), (5, [5]))
  outcome = Search { least_size, greatest_size: 5 }.select(:rank(3), (edit run, edit items) => {
    quickselect(edit items, 3, (a, b) => run.less(a, b))
  })

  expect figures_of(outcome).map(figures => figures.size) == sizes
}

fn search_rank_2(max_runs: Size) -> Outcome {
  Search { least_size: 0, greatest_size: 4, max_runs }.select(:rank(2), (edit run, edit items) => {
    insertion_sort(edit items, (a, b) => run.less(a, b))
    items[2]
  })
}

test "a size that's skipped spends no runs" {
  [three, four] = figures_of(search_rank_2(30)) else panic("two sizes were searched")
  expect (three.size, three.paths) == (3, 6) and (four.size, four.paths) == (4, 24)
  expect search_rank_2(0) == :gave_up(3, [])
  expect search_rank_2(each(6, 29)) == :gave_up(4, [three])
}

test "a search's median of an even number is the lower middle item" {
  expect up_to_five.select(:median, (edit run, edit items) => {
    rank = (items.size - 1) / 2
    quickselect(edit items, rank, (a, b) => run.less(a, b))
  }) is :right(_)

  expect up_to_five.select(:median, (edit run, edit items) => {
    rank = items.size / 2
    quickselect(edit items, rank, (a, b) => run.less(a, b))
  }) == :wrong(Counterexample { input: [0, 1], mistake: :wrong_item(1, 0) })
}

const median_of_nine = [
  (1, 2),
  (4, 5),
  (7, 8),
  (0, 1),
  (3, 4),
  (6, 7),
  (1, 2),
  (4, 5),
  (7, 8),
  (0, 3),
  (5, 8),
  (4, 7),
  (3, 6),
  (1, 4),
  (2, 5),
  (4, 7),
  (4, 2),
  (6, 4),
  (4, 2),
]

fn run_network<T: Copy>(edit items: [T], steps: [(Int, Int)], less: fn(T, T) -> Bool) -> T {
  for (first, second) in steps {
    if less(items[second], items[first]) { items.swap(first, second) }
  }

  items[4]
}

test "a median of nine is right, in 19 comparisons" {
  set_time_limit(120s)
  outcome = only(9).select(:median, (edit run, edit items) => {
    run_network(edit items, median_of_nine, (a, b) => run.less(a, b))
  })

  expect figures_of(outcome).map(figures => (figures.fewest, figures.most)) == [(19, 19)]
}

test "a median of nine needs each of its steps" {
  set_time_limit(120s)
  var steps = copy median_of_nine[..]
  steps.remove(each(0..19))
  outcome = only(9).select(:median, (edit run, edit items) => {
    run_network(edit items, steps, (a, b) => run.less(a, b))
  })

  :wrong(found) = outcome else panic("a step should be missed: {outcome}")
  var numbers = copy found.input
  expect run_network(edit numbers, steps, (a, b) => a < b) != found.input.sorted()[4]
}
