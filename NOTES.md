# Notes

## Open questions about the spec
None.

## Rules that must always hold
1. The opponent never contradicts an earlier answer, directly or through a chain, and a replay answers as its integers would.
2. The integers that I get back reproduce every comparison exactly.
3. My routine's output is accepted only if it's right for every input that fits the comparisons it made. When I ask for stability, "right" includes that tied items keep their places.
4. Any other output comes back with a counterexample, from every check and also in a search.
   - Its input reproduces the run, my output is wrong on it, and the mistake that it names really happens there. So a correct routine is never accused.
   - If my output is wrong on the opponent's own integers, they're the input, so it fits every range that they fit. The one exception is a lost item that those bare integers wouldn't show.
   - If any integers that fit the comparisons would come out of my sort wrong, these do, unless the mistake is a swapped tie.
5. The opponent is unhelpful: with no ties, both strategies drive quicksort to quadratic time, and `:least_informative` does the same to insertion sort. The exception, for `:bad_pivots` alone, is a quicksort that first checks whether its input is sorted.
6. A routine that holds no opponent, and no search's run, can only learn about its items by comparing them, and can't make new ones.
7. Integers for a range are all within it, and have the order and the ties of those that I get with no range. Asking for them changes no other answer. A range that has fewer integers than the input has different values is refused, even where the comparisons so far wouldn't notice the new ties.
8. A search never gives answers that no integers could, and the same request always gets the same outcome.
9. A search's memory doesn't grow with the number of its runs, however my routine words its questions.
10. A run whose output went unchecked never counts as right.

And for a routine that depends only on its answers:

11. A search runs it exactly once for each path.
12. A search says "right" only if it's right on every list of integers of those sizes, or every list without ties if I promised that.
13. No such list takes fewer or more comparisons than the search reports, and a worst case takes the most.
14. It's wrong on a search's counterexample, which is of the smallest searched size that has one.

## Other rules that a user would notice
- Inputs may have ties, so "not less" leaves a tie possible, even if the opponent has none.
- For a minimum or a rank, an item that ties with the right one will do, unless stability is asked for. In a sorted list, repeating a tied item in place of another is wrong.
- With stability, the item at a rank is the one that a stable sort puts there. So it's the first of tied minimums, and the last of tied maximums.
- Outside a search, the seed deals the ties before the run.
- An item may be compared with itself. It's equal, and that counts as a comparison.
- A check changes nothing, so a run can be checked several ways, or go on afterward.
- A question is its kind of comparison and its two items, in order. So a routine that asks `b < a` on one run and `a <= b` on the next isn't repeatable, though both tell it the same.
- A search whose runs are spent just as a size is finished gives up at the next size, if there is one.
