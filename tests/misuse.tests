// A caller's own bugs have to panic, and not come back as a verdict on its routine.

import sim
import sort_opponent { Counterexample, Opponent, Search, Wanted }
import tasks

type Call = position | less | at_most | compare | sorted | rank | minimum | median

// Passes an opponent of two items the item at this position of a larger one.
fn call_with_item(call: Call, position: Int) {
  var opponent = Opponent.replaying([1, 2])
  own = opponent.items()[0]
  other = Opponent.replaying([1, 2, 3]).items()[position]
  match call {
    :position => _ = opponent.position(other)
    :less => _ = opponent.less(own, other)
    :at_most => _ = opponent.at_most(other, own)
    :compare => _ = opponent.compare(other, other)
    :sorted => opponent.check_sorted([own, own, other]) catch _ {}
    :rank => opponent.check_rank(other, 0) catch _ {}
    :minimum => opponent.check_minimum(other) catch _ {}
    :median => opponent.check_median(other) catch _ {}
  }
}

test "another opponent's item panics only if its position is out of range" {
  sim.allow_panics(1)
  call = each(Call.all)
  expect tasks.isolated(() => call_with_item(call, 1)) succeeds
  expect tasks.isolated(() => call_with_item(call, 2)) fails tasks.StopReport { reason: :panic, .. }
}

fn check_rank_of_two(rank: Size) {
  opponent = Opponent.replaying([1, 2])
  opponent.check_rank(opponent.items()[0], rank) catch _ {}
}

test "a rank that isn't below the size panics" {
  sim.allow_panics(1)
  expect tasks.isolated(() => check_rank_of_two(1)) succeeds
  expect tasks.isolated(() => check_rank_of_two(2)) fails tasks.StopReport { reason: :panic, .. }
}

// Items don't know which opponent they came from, so a routine can use one of its own.
test "what another opponent says about an item counts for nothing" {
  opponent = Opponent.replaying([3, 1, 2])
  var twin = Opponent.replaying([3, 1, 2]), items = opponent.items()
  items.sort_with((a, b) => twin.less(a, b))
  expect items.map(item => twin.position(item)) == [1, 2, 0]
  expect twin.check_sorted(items) succeeds
  expect opponent.check_sorted(items) fails Counterexample { .. }
}

// Searches a sort if no item is wanted.
fn search_sizes(least_size: Int, greatest_size: Int, wanted: Wanted?) {
  search = Search { least_size, greatest_size }
  _ = match wanted {
    some(item) => search.select(item, (edit _, edit items) => items[0])
    none => search.sort((edit _, edit _) => {})
  }
}

test "a search that has no size to try panics" {
  sim.allow_panics(1)
  (least, greatest, wanted) = each(
    (0, 3, some(Wanted.rank(3))),
    (0, 0, some(Wanted.minimum)),
    (0, 0, some(Wanted.median)),
    (3, 2, some(Wanted.minimum)),
    (3, 2, none),
  )

  expect tasks.isolated(() => search_sizes(least, greatest + 1, wanted)) succeeds
  expect tasks.isolated(() => search_sizes(least, greatest, wanted)) fails tasks.StopReport {
    reason: :panic,
    ..,
  }
}

// A search inside a search is the only way to hold two runs.
fn search_twice_over(swaps: Bool) {
  _ = Search { least_size: 1, greatest_size: 1 }.sort((edit outer, edit _) => {
    _ = Search { least_size: 0, greatest_size: 0 }.sort((edit inner, edit _) => {
      if swaps { swap(edit outer, edit inner) }
    })
  })
}

test "a routine that swaps its run for one of other integers panics" {
  sim.allow_panics(1)
  expect tasks.isolated(() => search_twice_over(false)) succeeds
  expect tasks.isolated(() => search_twice_over(true)) fails tasks.StopReport { reason: :panic, .. }
}
