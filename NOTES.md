# Notes

## Open questions about the spec
None.

## Rules that must always hold
1. The opponent never contradicts an earlier answer, directly or through a chain.
2. The integers that I get back reproduce every comparison exactly.
3. My routine's answer is accepted only if it's right for every input that fits the comparisons it made.
4. Any other answer comes back with an input that reproduces the run, and on which the answer is wrong. So a correct routine is never accused.
5. When I ask for stability, an answer that could move tied items out of their places is rejected.
6. The opponent is unhelpful: with no ties, both strategies drive quicksort to quadratic time, and `:least_informative` does the same to insertion sort. The exception, for `:bad_pivots` alone, is a quicksort that first checks whether its input is sorted.
7. A routine that holds no opponent, and no search's run, can only learn about its items by comparing them, and can't make new ones.
8. A replay answers as its integers would.
9. The mistake that a counterexample names really happens on its input.
10. If any integers that fit the comparisons would come out of my sort wrong, the ones that I get back do, unless the mistake is a swapped tie.
11. A search never gives answers that no integers could, and the same request always gets the same result.
12. A search's memory doesn't grow with the number of its runs, however my routine words its questions.
13. A run whose answer went unchecked never counts as right.
14. Every integer that I get for a range is within that range.
15. Integers for a range have the order and the ties of those that I get with no range, and asking for them changes no other answer.
16. If my answer is wrong on the opponent's own integers, counting stability if I asked for it, they're my counterexample, so it fits every range that they fit. That goes for every check, also in a search. The one exception is a lost item that those bare integers wouldn't show.
17. A range that has fewer integers than the input has different values is refused, even where the comparisons so far wouldn't notice the new ties.

And for a routine that depends only on its answers:

18. A search runs it exactly once for each path.
19. A search says "right" only if it's right on every list of integers of those sizes, or every list without ties if I promised that.
20. No such list takes fewer or more comparisons than the search reports.
21. It's wrong on a search's counterexample, which is of the smallest searched size that has one, and it takes the most comparisons on a worst case.

## Other rules that a user would notice
- Inputs may have ties, so "not less" leaves a tie possible. Only a search can be promised that there are none.
- For a minimum or a rank, an item that ties with the right one will do, unless stability is asked for. In a sorted list, repeating a tied item in place of another is wrong.
- Outside a search, the seed deals the ties before the run.
- An item may be compared with itself. It's equal, and that counts as a comparison.
- A check changes nothing, so a run can be checked several ways, or go on afterward.
- Unless a range is named, returned integers count up from 0 with no gaps. So a replay's `input()` has the order and ties of the integers that it was given, but not their values.
- Only an input's order and ties decide how it's spread over a range. So a counterexample that's already in one range can be put in another, as if it never had been.
- Unless stability is asked for, a counterexample has no ties that the opponent didn't have.
- With stability, the item at a rank is the one that a stable sort puts there. So it's the first of tied minimums, and the last of tied maximums.
- A rank that isn't below the size is the caller's bug, and panics. So does another opponent's item, if its position is out of range. Otherwise that item is taken for this opponent's item at the same position.
- A search's integers only tie where the run's answers force them to, unless they're a counterexample and stability was asked for.
- A question is its kind of comparison and its two items, in order. So a routine that asks `b < a` on one run and `a <= b` on the next isn't repeatable, though both tell it the same.
- A search whose runs are spent just as a size is finished gives up at the next size, if there is one.
