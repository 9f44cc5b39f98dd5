# Reviews

## 2027-01-07, at 45d511c
I found no wrong verdict, counterexample or figure. There are two small bugs.

### Bugs
1. **README's way to fit 1,000 items into bytes can fail for a counterexample.**
   - Input: `Opponent.new(1000, :bad_pivots, tie_size: 4)`, and a sort whose last merge doesn't compare. It sorts each half with the demo's `merge_sort` by `less`, and then takes from the halves in turn: `items[i] = halves[i % 2 * 500 + i / 2]`. Ask for `in_range(-128, 127)` of the counterexample from `check_sorted`.
   - Right answer: signed bytes on which the sort is wrong. README.md says, of the refusal that all three range calls share, "To fit 1,000 items into bytes, start the opponent with a `tie_size` of 4." Such bytes exist, since the sort is wrong on `opponent.input_in_range(-128, 127)`.
   - What it did: it failed with "the range -128 to 127 is too narrow for 470 different values", though the opponent has only 250. `:least_informative` does the same.
2. **A search's memory can grow with its runs.**
   - Input: `Search { least_size: 10_000, greatest_size: 10_000, max_runs }.sort(…)` of the demo's `insertion_sort`, by `(a, b) => run.compare(b, a) is :greater`, in a built program.
   - Right answer: about the same memory for any `max_runs`, by NOTES.md's rule 12 and README.md's "Memory doesn't grow with the runs". The same sort by `run.compare(a, b) is :less` stays within 13 MB for 10,000 runs.
   - What it did: its peak was within 13 MB for 10 runs, 91 MB for 1,000, 427 MB for 5,000 and 872 MB for 10,000. It does level off: at size 5,000 it took about 220 MB for both 8,000 and 20,000 runs. These sizes are far above the practical ones, and a million runs at size 9 stay within 13 MB.

### For the owner to decide
- **A search's claims aren't proved for a user's own routine.** `stet prove -v` calls them "proved, only for the uses in this library, and not for other types, functions or providers". A user's `stet prove` passes without proving them. README.md now says so.
- **A routine that isn't repeatable can be called right.** A sort of two items that only makes its swap if a coin from outside the closure says so was `:right` for 47 of 100 seeds. README.md warns of this.
- **Checking with the wrong opponent accuses a correct sort, with no warning.** Sort the items of one `replaying([2, 1])`, and check them with a second: "item 1 is put before item 0, which is less, on the input [0, 1]". An earlier ticket allowed this.
- **Implied questions make a search slow.** An insertion sort that ends by comparing every pair took 1 s for one run of 200 items, and 17 s for one of 400, within the default `max_comparisons`. README.md warns of this.

### What I tried
All of it was from projects that import the package.
- 2,400 searches of generated routines at sizes 0 to 5, against trying every input. They mixed the three comparisons, for sorts, minimums, medians and ranks, with and without stability and ties. Verdicts, runs, paths, figures and counterexamples all agreed, also in ranges at the ends of `Int`.
- 24 quicksorts, with six choices of pivot and four partitions. Both strategies drove each to quadratic time, and its integers took as many comparisons in the widest range.
- Eight sorts at 10,000 items and in searches up to size 9, and three of them at a million items. None took half a minute.
- Empty and single inputs, extreme seeds and tie sizes, limits of 0, ranges that just fit or just don't, and a million random integers in the widest range.
- About 20 ways to compare, print or forge an item, all refused.
- Logging a crash, in a program and in tests. If several tests fail, Stet may show only one log, so run the one that you want alone.
- `stet prove` with closures that log or count, and `stet release` of README's search. Both pass.

## 2027-01-07, at edfae84
I found no new bug. The code hasn't changed since the review above, so I looked where it didn't, and didn't repeat its two bugs.

### For the owner to decide
- **Ties can all but disarm `:bad_pivots`, and README.md doesn't say so.** Take a dual-pivot quicksort whose pivots are its first and last items. On 1,000 items it makes 499,500 comparisons with no ties, and 10,341 on one random input. With `tie_size: 4`, which README.md advises for bytes, it makes 14,593, and with 2 it makes 16,240. `:least_informative` still gets 128,544 with 4. NOTES.md's rule 6 leaves ties out, but someone who reads only README.md could take that sort for safe.
- **A quicksort that first checks whether it's already sorted escapes `:bad_pivots`.** It makes 999 comparisons on 1,000 items, against 251,527 with `:least_informative`. README.md warns of this, but rule 6 says that both strategies drive quicksort to quadratic time.
- **A failed test doesn't always show the integers of a crash.** The ticket for searches asked that they can be learned. With README.md's `Log.line`, a built program shows them whole in both of these cases.
  - Stet cuts a test's log line at about 1,000 bytes, or 220 items, even with `-v`. A selection sort at size 448 passes the default `max_comparisons`, and the test shows only the first half of its input. That's far above the practical sizes.
  - If a routine loops forever without comparing, the test runs out of time and shows no log at all. README.md only speaks of crashes and of `max_comparisons`.
- **A copy of an opponent counts as the wrong opponent.** A helper that declares `take opponent`, and runs the demo's merge sort, gets a copy if its caller checks afterward. The correct sort is then accused. `stet check` does warn `used-twice`. A search's `Run` can't be copied.

### What I tried
All of it was from projects that import the package.
- 20 sorts at 1,000 and 2,000 items, with both strategies, with and without ties, and with six seeds for `:least_informative`. They included five insertion sorts, dual-pivot, ninther and filtering quicksorts, Shell sort and Stet's own. None was accused, and each made as many comparisons on its integers as it had on the items. `:least_informative` drove every quicksort and insertion sort to quadratic time.
- Searches of those and of stooge sort, at sizes 0 to 9, in 10 s at most. At size 7, the paths, the fewest and the most agreed with trying all 823,543 lists, and each worst case took the most in signed bytes.
- Builds for JavaScript and WebAssembly. They printed the same as a native one, for both strategies, two searches, and ranges at the ends of `Int`.
- The log of a crash at sizes 257 and 448, of a stack overflow after 300,000 runs, and of a test's panic after 40,000.
- 14 more ways to read or forge an item, such as wrapping it in a record that's compared or encoded, or having a test generate one. All were refused.
- A routine that can fail, which a search refuses at compile time, and `stet prove deps` in a user's project, which passes.
