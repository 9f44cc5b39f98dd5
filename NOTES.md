# Notes

## Open questions about the spec
- **Which item is the median of an even number?** The spec doesn't say. It's the lower of the two middle ones here, and a routine that returns the upper one is checked by its rank.
- **May the inputs have ties?** The spec speaks of ties, so an answer has to be right for every list of integers that fits the comparisons, including lists with repeats. "Not less" leaves a tie possible.
- **Is an item interchangeable with one that it ties with?** For a minimum or a median, yes, unless stability is asked for. In a sorted list, no: writing one of them twice in place of both loses a record, so it's wrong. If the comparisons showed the two to be equal, the bare integers that come back can look right.
- **Should an opponent refuse another opponent's items?** Today an item is only a position, so checking with the wrong opponent accuses a correct routine, and doesn't panic. To tell opponents apart, each would need a random id, so every user would have to grant the package a port, and a replay could no longer take the first run's items.
- **Should ties be decided as they're asked about, too?** The spec says that the order is decided only as it's asked. Here the caller chooses a tie size, and the seed deals the ties before the run, so a bug that needs two particular items to tie can take several seeds to find. The alternative is a strategy that chooses when to answer "equal".

## Rules that must always hold
1. The opponent never contradicts an earlier answer, directly or through a chain.
2. The integers that I get back reproduce every comparison exactly.
3. My routine's answer is accepted only if it's right for every input that fits the comparisons it made.
4. Any other answer comes back with an input that reproduces the run, and on which the answer is wrong. So a correct routine is never accused.
5. When I ask for stability, an answer that could move tied items out of their places is rejected.
6. The opponent is unhelpful: with no ties, both strategies drive quicksort to quadratic time, and `:least_informative` does the same to insertion sort.
7. A routine that holds no opponent can only learn about its items by comparing them, and can't make new ones.
8. A replay answers as its integers would.
9. The mistake that a counterexample names really happens on its input.
10. If any integers that fit the comparisons would come out of my sort wrong, the ones that I get back do, unless the mistake is a swapped tie.

## Other rules that a user would notice
- An item may be compared with itself. It's equal, and that counts as a comparison.
- A check changes nothing, so a run can be checked several ways, or go on afterward.
- Returned integers count up from 0 with no gaps. So a replay's `input()` has the order and ties of the integers that it was given, but not their values.
- Unless stability is asked for, a counterexample has no ties that the opponent didn't have.
- With stability, the item at a rank is the one that a stable sort puts there. So it's the first of tied minimums, and the last of tied maximums.
- A rank that isn't below the size is the caller's bug, and panics. So does another opponent's item, if its position is out of range. Otherwise that item is taken for this opponent's item at the same position.
