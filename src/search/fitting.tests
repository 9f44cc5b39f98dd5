import ../comparisons { Position, Relation }

// 0 <= 1 <= 2 < 3. Nothing is known about 4.
const chain: List<Comparison> = [
  Comparison { left: 0, relation: :at_most, right: 1 },
  Comparison { left: 2, relation: :at_least, right: 1 },
  Comparison { left: 2, relation: :less, right: 3 },
]

fn after_chain(
  left: Position,
  relation: Relation,
  right: Position,
  allows_ties: Bool,
) -> List<Int>? {
  fit_last(chain + [Comparison { left, relation, right }], [0, 1, 2, 3, 4], allows_ties)
}

test after_chain {
  // An answer that's open needs no tie, unless it's "equal".
  4, :less, 1, false    => some([0, 2, 3, 4, 1])
  1, :at_least, 4, true => some([0, 2, 3, 4, 1])
  4, :equal, 1, true    => some([0, 1, 2, 3, 1])
  4, :equal, 1, false   => none

  // Going against a loose chain ties all of it, and a strict one can't be gone against.
  2, :at_most, 0, true  => some([1, 1, 1, 2, 0])
  2, :at_most, 0, false => none
  0, :greater, 2, true  => none
  0, :at_least, 3, true => none
  3, :equal, 0, true    => none

  // An item equals itself, which isn't a tie.
  4, :equal, 4, false   => some([0, 1, 2, 3, 4])
  4, :less, 4, true     => none
}
