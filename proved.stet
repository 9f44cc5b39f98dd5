// Claims about calls that a user makes together.

import ./sort_opponent { Counterexample, Figures, Opponent, Position }
import ./src/numbering { compare_alike }
import ./src/selection { choice_makes, has_rank, renumbering_keeps_rank }
import ./src/sortedness { looks_sorted, order_makes, sorts }

// `check_sorted` can't require its items to be in range without a warning for its callers, so
// its claim allows a panic as it reads them. This rules that out for any list of its own items.
pub fn check_own_items(opponent: Opponent, positions: [Position], stable: Bool) {
  require every position in positions { position < opponent.size }

  claim never panics

  items = opponent.items()
  opponent.check_sorted(positions.map(position => items[position]), stable) catch _ {}
}

// In any range, a counterexample takes the path that it did, and the routine's output is just as
// wrong on it, whether that's an order or a chosen item.
pub fn counterexample_survives(found: Counterexample, least: Int, greatest: Int) -> Counterexample {
  claim if succeeds {
    every opponent: Opponent { opponent.fits(result.input) == opponent.fits(found.input) }
  }

  claim if succeeds {
    every order: List<Position>, stable: Bool {
      sorts(order, result.input, stable) == sorts(order, found.input, stable)
        and order_makes(result.mistake, order, result.input, stable)
          == order_makes(found.mistake, order, found.input, stable)
    }
  }

  claim if succeeds {
    every item: Position, rank: Int, stable: Bool {
      has_rank(result.input, item, rank, stable) == has_rank(found.input, item, rank, stable)
        and choice_makes(result.mistake, item, result.input, rank)
          == choice_makes(found.mistake, item, found.input, rank)
    }
  }

  // A bug that the bare integers showed still shows.
  claim if succeeds {
    every order: List<Position> {
      if looks_sorted(order, result.input) { looks_sorted(order, found.input) }
    }
  }

  moved = found.in_range(least, greatest)
  prove every item: Position, rank: Int, stable: Bool {
    has_rank(moved.input, item, rank, stable) == has_rank(found.input, item, rank, stable)
  } by {
    renumbering_keeps_rank(moved.input, found.input, item, rank, stable)
  }

  prove every order: List<Position> {
    if looks_sorted(order, moved.input) { looks_sorted(order, found.input) }
  } by {
    renumbering_looks_sorted(moved.input, found.input, order)
  }

  moved
}

proof fn renumbering_looks_sorted(a: [Int], b: [Int], order: [Position]) {
  require compare_alike(a, b), looks_sorted(order, a)

  claim looks_sorted(order, b)

  values = order.map(item => a[item])
  permutation_map(values, a, value => counterpart(value, a, b))
  prove a.map(value => counterpart(value, a, b)) == b
  prove values.map(value => counterpart(value, a, b)) == order.map(item => b[item])
}

// Returns what `b` has where `a` has this value.
spec fn counterpart(value: Int, a: [Int], b: [Int]) -> Int {
  if a.find(value) is some(at) and at < b.size { b[at] } else { value }
}

// In any range, a worst case takes the path that it did.
pub fn worst_case_survives(figures: Figures, least: Int, greatest: Int) -> List<Int> {
  claim if succeeds {
    every opponent: Opponent { opponent.fits(result) == opponent.fits(figures.worst_case) }
  }

  figures.worst_case_in_range(least, greatest)
}
