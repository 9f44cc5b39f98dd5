// Claims about calls that a user makes together.

import ./sort_opponent { Opponent, Position }

// `check_sorted` can't require its items to be in range without a warning for its callers, so
// its claim allows a panic as it reads them. This rules that out for any list of its own items.
pub fn check_own_items(opponent: Opponent, positions: [Position], stable: Bool) {
  require every position in positions { position < opponent.size }

  claim never panics

  items = opponent.items()
  opponent.check_sorted(positions.map(position => items[position]), stable) catch _ {}
}
