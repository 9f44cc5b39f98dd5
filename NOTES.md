# Notes

## Open questions about the spec
- **Which item is the median of an even number?** The spec doesn't say. It's the lower of the two middle ones here, and a routine that returns the upper one is checked by its rank.
- **May the inputs have ties?** The spec speaks of ties, so an answer has to be right for every list of integers that fits the comparisons, including lists with repeats. "Not less" leaves a tie possible.
- **Is an item interchangeable with one that it ties with?** For a minimum or a median, yes, unless stability is asked for. In a sorted list, no: writing one of them twice in place of both loses a record, so it's wrong, though the bare integers would look right.

## Rules that must always hold
1. The opponent never contradicts an earlier answer, directly or through a chain.
2. The integers that I get back reproduce every comparison exactly.
3. My routine's answer is accepted only if it's right for every input that fits the comparisons it made.
4. Any other answer comes back with an input that reproduces the run, and on which the answer is wrong. So a correct routine is never accused.
5. When I ask for stability, an answer that could move tied items out of their places is rejected.
6. The opponent is unhelpful: it drives quicksort and insertion sort to quadratic time.

## Other rules that a user would notice
