# sort_opponent
This Stet package tests sorting and selection code. It finds the inputs that make your routine slow, and the ones that make it wrong.

Random inputs rarely find a sort's worst case, or the comparison that a median finder forgot. So the package gives your routine opaque items, and answers its comparisons itself. Afterward it checks that those answers really establish your routine's output. If they don't, you get a counterexample, which is a list of integers on which that output is wrong.

## An opponent or a search?
A *path* is a series of answers that some list of integers, ties included, would give your routine. You can try one hard path, or all of them.

- **Use an [opponent](#playing-an-opponent) to find a slow input, or to test at a large size.** It leads your routine along one path, choosing unhelpful answers, and one of its strategies can play a million items. Its verdict only covers the inputs that take that path.
- **Use a [search](#searching-every-path) to learn whether your routine is right on every small input,** and to get its exact worst case. It runs your routine once for each path, which is practical up to 8 or 9 items for a sort.

For either, add the package with `stet add PATH/TO/THIS/FOLDER local/sort_opponent`. Your routine has to be generic in its items, and take its comparison as a function. To run an example below, save it as your project's src/main.stet, and enter `stet run src/main.stet`. There are more examples in demo/main.stet.

## Playing an opponent
This program catches a faulty insertion sort.

```stet
import local/sort_opponent { Opponent }

// This has a bug: it stops before it reaches the first item.
fn insertion_sort<T>(edit items: [T], less: fn(T, T) -> Bool) {
  for next in 1..items.size {
    var at = next
    while at > 1 and less(items[at], items[at - 1]) {
      items.swap(at, at - 1)
      at -= 1
    }
  }
}

fn main() {
  var opponent = Opponent.new(5, :least_informative, tie_size: 2), items = opponent.items()
  insertion_sort(edit items, (a, b) => opponent.less(a, b))
  Console.print("{opponent.comparisons.size} comparisons, as on {opponent.input()}")

  opponent.check_sorted(items, stable: true) catch counterexample {
    Console.print("{counterexample}")
  }
}
```
```text
5 comparisons, as on [2, 0, 2, 1, 1]
item 0 is put before item 1, which is less, on the input [2, 0, 2, 1, 1]
```
In a test, write `expect opponent.check_sorted(items) succeeds`.

| Call | What it does |
|-|-|
| `Opponent.new(size, strategy, seed: 0, tie_size: 1)` | Starts a run. The items are equal in groups of `tie_size`. |
| `Opponent.replaying(input)` | Starts a run that answers from your integers, to repeat one or to examine a real input. It keeps their order and their ties, but not their values. |
| `items()`, `position(item)` | Give the items in input order, and an item's position in that order, from 0. |
| `less(a, b)`, `at_most(a, b)`, `compare(a, b)` | Answer `<`, `<=` or a three-way comparison. |
| `comparisons` | Lists what each answer revealed. |
| `input()` | Returns the opponent's own integers, which give the same answer to every comparison so far. |
| `check_sorted(items)` | Checks an ascending order of all the items. |
| `check_minimum(item)`, `check_median(item)`, `check_rank(item, rank)` | Check a selection. Ranks count from 0, and the median of an even number is the lower middle item. |

Each check takes `stable: true`, to ask that tied items keep their places too.

### Choosing a strategy
- `:least_informative` gives the answer that your routine could best have guessed. It's a heuristic, and barely slows some routines, such as heapsort. It takes about size² / 4 bytes. At 10,000 items a merge sort takes seconds, and a quadratic run can take over a minute.
- `:bad_pivots` is McIlroy's adversary for quicksort and quickselect. It takes constant time for each comparison, so it's the one for large sizes. It's easy on routines that look for sorted runs, such as a quicksort that first checks whether its input is sorted.

| Comparisons for 1,000 items | One random input | `:least_informative` | `:bad_pivots` |
|-|-:|-:|-:|
| Quicksort, median of three | 10,778 | 251,500 | 251,500 |
| Quickselect of rank 500, median of three | 2,543 | 188,250 | 188,752 |
| Insertion sort | 243,149 | 499,500 (the worst case) | 999 |
| Merge sort | 8,709 | 8,977 (the worst case) | 8,977 |

**Ties can all but disarm `:bad_pivots`,** and make a quadratic sort look safe. On 1,000 items, a dual-pivot quicksort whose pivots are its first and last items makes 499,500 comparisons against it with no ties, and only 20,661 with a `tie_size` of 4. With those ties, `:least_informative` still gets 128,745. So judge speed with no ties too, and with both strategies.

Either strategy records each comparison in 12 bytes. A check takes time roughly in proportion to the number of items and comparisons, plus size² with `:least_informative`.

### Reaching other paths
Try several sizes and tie sizes, and both strategies. In particular, `compare` never says `:equal` of two different items unless `tie_size` is over 1. Try several seeds too, though **with `:bad_pivots` and no ties, the seed changes nothing.** Some paths need a helpful answer, so no seed reaches them. To cover those, use a search.

### Misusing an opponent
- A call panics on an invalid argument: an item or a rank that's out of range for the opponent, a `tie_size` below 1, a negative size, or 2³² items or more.
- **Checking with the wrong opponent can accuse a correct routine,** since a verdict only counts the answers of the one that you check with. If another opponent's item has a position that's in range, it's taken for this opponent's item at that position.
- Give your routine only its items and its comparison. One that's given an opponent, or makes its own, can read positions and make items, and one that's given a search's run can read its integers. That can't get it a pass, but the returned integers may not repeat its run.

## Searching every path
A search takes the sizes in ascending order, and checks your routine's output on each path. This program finds that an insertion sort is right and stable, and that sorting by `<=` picks the wrong one of two tied minimums.

```stet
import local/sort_opponent { Search }

fn insertion_sort<T>(edit items: [T], less: fn(T, T) -> Bool) {
  for next in 1..items.size {
    var at = next
    while at > 0 and less(items[at], items[at - 1]) {
      items.swap(at, at - 1)
      at -= 1
    }
  }
}

fn main() {
  search = Search { least_size: 2, greatest_size: 5, stable: true }
  by_less = search.sort((edit run, edit items) => {
    insertion_sort(edit items, (a, b) => run.less(a, b))
  })

  last_minimum = search.select(:minimum, (edit run, edit items) => {
    insertion_sort(edit items, (a, b) => run.at_most(a, b))
    items[0]
  })

  Console.print("{by_less}\n{last_minimum}")
}
```
```text
right on every path
  size 2: 2 paths of 1 comparison
  size 3: 6 paths of 2 to 3 comparisons, with the most on [0, 2, 1]
  size 4: 24 paths of 3 to 6 comparisons, with the most on [1, 3, 2, 0]
  size 5: 120 paths of 4 to 10 comparisons, with the most on [2, 4, 3, 0, 1]
wrong: item 1 is chosen in place of item 0, on the input [0, 0]
```
In a test, write `expect search.sort(routine) is :right(_)`.

A `run` answers `less`, `at_most` and `compare`, in any mix. With `sort`, your routine leaves its output in `items`, so if it builds a new list, assign that to `items`. With `select`, it returns the `:minimum`, the `:median` or the item at a `:rank(n)`, and sizes that are too small to have that item are skipped. A search with no size left panics.

| Field of `Search` | Default | What it says |
|-|-|-|
| `least_size`, `greatest_size` | | The sizes to try, including both. |
| `stable` | `false` | Tied items have to keep their places. |
| `no_ties` | `false` | You promise that your inputs have no ties. Only the paths of distinct integers count, no returned integers tie, and `stable` asks nothing more. An opponent takes no such promise. |
| `max_runs` | 1,000,000 | The runs that the whole search may make. |
| `max_comparisons` | 100,000 | The comparisons that one run may make. Asking for one more panics. |

| `Outcome` | What it means |
|-|-|
| `:right(figures)` | Every path is right. Each size's `Figures` has the `size`, the number of `paths`, the `fewest` and the `most` comparisons, and a `worst_case` of integers that take the most. |
| `:wrong(counterexample)` | It's a check's counterexample, at the smallest searched size that has one. The search stopped there. |
| `:gave_up(size, figures)` | Paths remained at this size when `max_runs` was spent. The figures are for the finished sizes. |
| `:not_repeatable(size)` | After the same answers as on an earlier run, your routine asked a different question, or stopped at a different point. |

**Your routine has to depend only on its answers, and a search won't always notice if it doesn't.** No path is run twice, so a search can only compare the parts that two runs share. If your routine picks random pivots, make its generator from a fixed seed inside the closure, so that every run starts alike. The outcome is then about that seed, so search a few.

### How far a search can go
A built program makes a million runs in about five seconds, and a test is several times slower. Questions whose answers were already implied slow a search down: one run that ends by comparing every pair of 200 sorted items takes seconds. Memory depends on the size and on the longest run, and doesn't grow with the number of runs.

| Routine | Greatest size in a million runs, from size 0 | Paths at that size |
|-|-:|-:|
| Merge or insertion sort, by `less` | 9 | 362,880 |
| Insertion sort, by `compare` | 8 | 545,835 |
| Quicksort, median of three | 8 | 174,367 |
| Quickselect of the median, median of three | 9 | 168,979 |
| A scan for the minimum | 19 | 262,144 |

### If your routine crashes
**A crash ends your program.** So does a routine that passes `max_comparisons`, gives an item that's out of range, or swaps its run for one of other integers. To learn integers on which that happens, begin your closure with this line:

    Log.line("trying {run.input()}")

A run's integers are settled before it starts, so the last ones in the log are those that you want. A failed test shows the end of its log, but it cuts a line after about 220 integers. If your routine loops without comparing, the test runs out of time, and shows no log at all. In either case, run the search in a built program, whose log shows the whole line.

## Reading a counterexample
A `Counterexample` has an `input`, and the `mistake` that your routine makes on it. The mistake names items by their positions in the input.

If your output is already wrong on the opponent's own integers, counting stability if you asked for it, the input is those integers. In a search, they're the last run's. You may get others, which can break a tie, in two cases. One is an output that happens to be right on the opponent's integers. The other is a sort that repeats or leaves out an item, where those integers would still come out sorted.

Bare integers can't show a swapped tie, or an item that's repeated in place of an equal one. To see those, sort records that have the integers as keys.

## Integers in your own range
Returned integers count up from 0 with no gaps. To get the same input in the range that your code takes, call `opponent.input_in_range`, `counterexample.in_range` or `figures.worst_case_in_range`. Each takes the range's `least` and `greatest`, which are both included and may be any `Int`s.

```stet
import local/sort_opponent { Opponent }

fn main() {
  var opponent = Opponent.replaying([30, 20, 10])
  Console.print("{opponent.input()} is {opponent.input_in_range(-128, 127)} in signed bytes")

  // This minimum forgets the last item.
  items = opponent.items()
  minimum = if opponent.less(items[1], items[0]) { items[1] } else { items[0] }
  opponent.check_minimum(minimum) catch counterexample {
    Console.print("{counterexample.in_range(1900, 2000)}")
  }

  _ = opponent.input_in_range(0, 1) catch refusal { Console.print("{refusal}") }
}
```
```text
[2, 1, 0] is [127, -1, -128] in signed bytes
item 1 is chosen in place of item 2, on the input [2000, 1950, 1900]
the range 0 to 1 is too narrow for 3 different values
```
The lowest value becomes `least`, the highest becomes `greatest`, and the others are evenly spaced: of d different values, the one with k below it becomes least + k × (greatest − least) / (d − 1), rounded down. If they're all equal, they become `least`. Only their order and their ties count, so a counterexample can go from one range to another. Asking changes nothing, and a million items take under a second in a built program.

A request that can't be met fails with a `RangeError`, which prints its reason:
- It's `:least_above_greatest(least, greatest)` if the ends are the wrong way round, even for an empty input.
- It's `:too_narrow(least, greatest, needed)` if the range has fewer integers than the input has different values. Squeezing them in would add ties, which could send your routine down another path.

To fit 1,000 items into bytes, start the opponent with a `tie_size` of 4, but see [what ties do to `:bad_pivots`](#choosing-a-strategy). A counterexample that's the opponent's own integers fits every range that they fit. **One that [breaks a tie](#reading-a-counterexample) may need a wider range.**

## What's proved
All of the proofs assume that memory doesn't run out, and that Stet's own libraries keep their claims.

**Of an opponent,** these hold for every size, strategy, seed and series of questions.
- The opponent never contradicts itself, directly or through a chain, and `input()` reproduces every answer.
- `replaying` answers every question as its integers would, and its `input()` has their order and their ties.
- A check passes only if the output is right for every list of integers that would have given the same answers. That includes stability, if you ask for it.
- When a check fails, its input reproduces every answer, your output is wrong on it, and its `mistake` is true of it. So a correct routine is never accused.
- If your output is wrong on `input()`, the check fails with those very integers, unless they hide a lost item.
- Your sort's output is visibly wrong on a counterexample's integers, if it would be on any that give the same answers, unless the mistake is a swapped tie.
- Unless you name a range, returned integers count up from 0 with no gaps. `input()` has exactly the opponent's ties, and with a `tie_size` of 1 there are none. A counterexample adds no ties unless you ask for stability.
- Given valid arguments, every call ends without a panic, so a check always passes or gives a counterexample. That the arguments are valid is checked on every call.

**Of a search,** these hold for a routine that depends only on its answers. With `no_ties`, "every list" means every list without ties.
- `:right` has figures for every size that's searched, and your routine is right on every list of integers of those sizes. That includes stability, if you ask for it. The same holds of the sizes that `:gave_up` finished.
- No such list takes fewer comparisons than `fewest` or more than `most`. Some list takes the fewest, and `worst_case` takes the most.
- Your routine is wrong on the input of a `:wrong`, makes the `mistake` that's named, and is right on every list of each smaller size that's searched.
- Unless you name a range, returned integers count up from 0 with no gaps, and with `no_ties`, none of them tie.

Stet only counts those as proved for this package's own uses of a search, and **your `stet prove` doesn't prove them for your routine.** They're about a closure that changes nothing outside itself and uses no port, so they leave out one that logs or counts its runs. A search isn't proved to end, or to be free of panics.

**Of every range,** these hold for each of the three calls that take one.
- Every integer is within the range, and is where the formula puts it. Together they have exactly the order and the ties of the input that you'd get with no range, so they reproduce the same comparisons.
- A counterexample keeps its mistake, which is still true of its input. Your output is still wrong on it, and if the bare integers showed that, they still do.
- A request is refused exactly when its least is above its greatest, or no integers in the range have that order and those ties. It always ends, and never panics.

## What's only tested
- The strategies are slow for the routines above. Large checks, and spreading a million items over a range, finish in reasonable time.
- Ties come in groups of the size that you asked for, and the seed changes a run, except with `:bad_pivots` and no ties.
- A routine with no opponent can't read, compare or forge an item, or print one except by `trace`. The compiler enforces that, and a script tries each way.
- A search passes on your routine's questions and its output unchanged, and checks the right rank for a `:minimum`, a `:median` or a `:rank(n)`.
- A search runs each path exactly once, so `paths` is exact.
- A search's integers only tie where the run's answers force them to, unless they're a counterexample and you asked for stability. Its counterexample is its last run's own integers, when a check's would be.
- A search only gives up when its runs are spent, and only says `:not_repeatable` of a routine that isn't repeatable.
- A search's memory doesn't grow with its runs, its limit on comparisons holds, and the log shows the integers of a crash.
- A refused range gives the right reason.
- Mistakes, outcomes and refusals print the right words, and the examples above print what's shown.
