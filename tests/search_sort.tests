import sim
import sort_opponent { Counterexample, Item, Run, Search }
import tasks
import ../demo/routines { insertion_sort, merge_sort }
import ./helpers/runs { Counter }
import ./helpers/searches { figures_of, only, paths_of, stable_up_to_five, up_to_five }

fn insertion(edit run: Run, edit items: List<Item>) {
  insertion_sort(edit items, (a, b) => run.less(a, b))
}

test "insertion sort is right, after one run for each path" {
  var runs = 0
  figures = figures_of(stable_up_to_five.sort((edit run, edit items) => {
    runs += 1
    insertion(edit run, edit items)
  }))

  expect runs == 154
  expect figures.map(each => each.size) == [0, 1, 2, 3, 4, 5]
  expect figures.map(each => each.paths) == [1, 1, 2, 6, 24, 120]
  expect figures.map(each => each.fewest) == [0, 0, 1, 2, 3, 4]
  expect figures.map(each => each.most) == [0, 0, 1, 3, 6, 10]
}

test "a search only gives up if paths remain when its runs are spent" {
  all = figures_of(stable_up_to_five.sort(insertion))
  expect Search { ..stable_up_to_five, max_runs: 154 }.sort(insertion) == :right(all)
  expect Search { ..stable_up_to_five, max_runs: 153 }.sort(insertion) == :gave_up(5, all[..5])
  expect Search { ..stable_up_to_five, max_runs: 34 }.sort(insertion) == :gave_up(5, all[..5])
  expect Search { ..stable_up_to_five, max_runs: 33 }.sort(insertion) == :gave_up(4, all[..4])
  expect Search { ..stable_up_to_five, max_runs: 0 }.sort(insertion) == :gave_up(0, [])
}

test "a run may make exactly as many comparisons as its limit" {
  sim.allow_panics(1)
  tight = Search { ..stable_up_to_five, max_runs: 154, max_comparisons: 10 }
  expect tight.sort(insertion) is :right(_)
  expect tasks.isolated(
    () => Search { ..tight, max_comparisons: 9 }.sort(insertion)
  ) fails tasks.StopReport { reason: :panic, .. }
}

test "a limit of no comparisons is enough for no item or one" {
  search = Search { least_size: 0, greatest_size: 1, max_comparisons: 0 }
  outcome = search.sort((edit _, edit _) => {})
  expect "{outcome}" == """
    right on every path
      size 0: 1 path of 0 comparisons
      size 1: 1 path of 0 comparisons
    """
}

fn ask_often(edit run: Run, edit items: List<Item>, count: Int) {
  for asked in 1..count {
    match asked % 3 {
      0 => _ = run.less(items[0], items[1])
      1 => _ = run.at_most(items[0], items[1])
      else => _ = run.compare(items[0], items[1])
    }
  }

  insertion(edit run, edit items)
}

test "by default a run may make 100,000 comparisons, of any kinds" {
  sim.allow_panics(1)
  expect paths_of(only(2).sort((edit run, edit items) => ask_often(edit run, edit items, 100_000)))
    == [3]
  expect tasks.isolated(
    () => only(2).sort((edit run, edit items) => ask_often(edit run, edit items, 100_001))
  ) fails tasks.StopReport { reason: :panic, .. }
}

test "a size that isn't reached costs nothing" {
  endless = Search { least_size: 0, greatest_size: 0xffff_ffff, max_runs: 10 }
  expect endless.sort(insertion) is :gave_up(4, _)
}

fn three_way_insertion(edit run: Run, edit items: List<Item>) {
  insertion_sort(edit items, (a, b) => run.compare(a, b) == :less)
}

fn ask_both_ways(edit run: Run, edit items: List<Item>) {
  _ = run.less(items[0], items[1])
  if run.less(items[1], items[0]) { items.swap(0, 1) }
}

test "ties make paths of their own, unless there are promised to be none" {
  expect paths_of(only(5).sort(three_way_insertion)) == [541]
  expect paths_of(Search { ..only(5), no_ties: true }.sort(three_way_insertion)) == [120]
  expect paths_of(only(2).sort(ask_both_ways)) == [3]
  expect paths_of(Search { ..only(2), no_ties: true }.sort(ask_both_ways)) == [2]
}

test "merge sort's worst case for eight items is 17 comparisons" {
  set_time_limit(120s)
  outcome = Search { ..only(8), stable: true }.sort((edit run, edit items) => {
    merge_sort(edit items, (a, b) => run.less(a, b))
  })

  [figures] = figures_of(outcome) else panic("one size was searched")
  expect (figures.paths, figures.fewest, figures.most) == (40_320, 12, 17)

  var numbers = copy figures.worst_case, counter = Counter {}
  merge_sort(edit numbers, (a, b) => counter.less(a, b))
  expect counter.comparisons == 17
}

fn unstable_merge(edit run: Run, edit items: List<Item>) {
  merge_sort(edit items, (a, b) => run.at_most(a, b))
}

test "a merge by <= is only wrong if ties have to keep their places" {
  expect up_to_five.sort(unstable_merge) is :right(_)
  expect stable_up_to_five.sort(unstable_merge)
    == :wrong(Counterexample { input: [0, 0], mistake: :tie_swapped(1, 0) })

  expect Search { ..stable_up_to_five, no_ties: true }.sort(unstable_merge) is :right(_)
}

fn drop_equals(edit run: Run, edit items: List<Item>) {
  if items.is_empty() { return }
  pivot = items[0]
  var lower = List<Item>(), higher = List<Item>()
  for item in items[1..] {
    match run.compare(item, pivot) {
      :less => lower.push(item)
      :equal => {}
      :greater => higher.push(item)
    }
  }

  drop_equals(edit run, edit lower)
  drop_equals(edit run, edit higher)
  items = lower + [pivot] + higher
}

test "a quicksort that drops equal items is only right without ties" {
  expect up_to_five.sort(drop_equals)
    == :wrong(Counterexample { input: [0, 0], mistake: :missing(1) })

  five = figures_of(Search { ..up_to_five, no_ties: true }.sort(drop_equals))[5]
  expect (five.paths, five.fewest, five.most) == (120, 6, 10)
}

// Each of these sorts two items correctly.
type LaterRun = mirrored | other_kind | asks_nothing

test "a routine that changes its question, or stops before it, isn't repeatable" {
  later = each(LaterRun.all)
  var runs = 0
  outcome = only(2).sort((edit run, edit items) => {
    runs += 1
    swaps = match later {
      _ if runs == 1 => run.less(items[1], items[0])
      :mirrored => not run.at_most(items[0], items[1])
      :other_kind => run.compare(items[1], items[0]) == :less
      :asks_nothing => true
    }

    if swaps { items.swap(0, 1) }
  })

  expect outcome == :not_repeatable(2)
}
