fn described(outcome: Outcome) -> Text { "{outcome}" }

const two = Figures { size: 2, paths: 2, fewest: 1, most: 1, worst_case: [0, 1] }
const three = Figures { size: 3, paths: 6, fewest: 2, most: 3, worst_case: [0, 2, 1] }

test "each outcome is put in words" {
  expect described(:right([two, three])) == """
    right on every path
      size 2: 2 paths of 1 comparison
      size 3: 6 paths of 2 to 3 comparisons, with the most on [0, 2, 1]
    """

  expect described(:wrong(Counterexample { input: [0, 0], mistake: :missing(1) }))
    == "wrong: item 1 is left out, on the input [0, 0]"

  expect described(:gave_up(2, [])) == "gave up at size 2, with no runs left"
  expect described(:gave_up(3, [two]))
    == "gave up at size 3, with no runs left\n  size 2: 2 paths of 1 comparison"

  expect described(:not_repeatable(2))
    == "not repeatable: at size 2, the same answers led to a different question or end"
}
