// Has the built package reach a verdict on every order of four items, after everything that a
// routine could have learned from one question about each pair.

import sort_opponent { Comparison, Opponent }

const size = 4
const pairs = [(0, 1), (0, 2), (0, 3), (1, 2), (1, 3), (2, 3)]

// Returns every list of this many numbers from 0 to 3.
fn every_list(count: Int) -> List<List<Int>> {
  var lists: List<List<Int>> = [[]]
  for _ in 0..count {
    lists = lists.flat_map(start => List.filled_by(size, last => start + [last]))
  }

  lists
}

fn play(input: [Int], questions: [Int]) -> Opponent {
  var opponent = Opponent.replaying(input)
  items = opponent.items()
  for i, (a, b) in pairs {
    match questions[i] {
      0 => _ = opponent.less(items[a], items[b])
      1 => _ = opponent.at_most(items[a], items[b])
      2 => _ = opponent.compare(items[a], items[b])
      else => {}
    }
  }

  opponent
}

fn main() {
  orders = every_list(size).filter(order => Set.of(order).size == size)
  question_lists = every_list(pairs.size)
  var seen = Set<List<Comparison>>(), accepted = 0, refuted = 0
  for input in every_list(size) {
    for questions in question_lists {
      opponent = play(input, questions)
      if not seen.add(opponent.comparisons) { continue }
      items = opponent.items()
      for order in orders {
        for stable in [false, true] {
          opponent.check_sorted(order.map(i => items[i]), stable) catch _ {
            refuted += 1
            continue
          }

          accepted += 1
        }
      }
    }
  }

  Console.print("{seen.size} games: {accepted} orders accepted, and {refuted} refuted")
  if accepted == 0 or refuted == 0 { panic("both verdicts should occur") }
}
