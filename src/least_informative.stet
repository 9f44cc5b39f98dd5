// An adversary that gives whichever answer the routine could best have guessed.
//
// It tracks all that follows from its answers, through any chain. When the order of two keys is
// still open, it estimates each one's rank from how many keys are known to be on either side of it,
// and answers as those estimates suggest. That tends to rule out the fewest orders.

import bitset { BitSet }
import random
import ./comparisons { max_items }

pub type LeastInformative {
  // For each key, all the keys that are known to be above it, and all that are known to be below.
  above: List<BitSet>,
  below: List<BitSet>,
  // Chooses between answers that seem equally unhelpful.
  coin: random.Rng,
}
  claim @above.size == @below.size <= max_items
  claim every key in 0..@above.size {
    every other: Int {
      if @above[key].has(other) or @below[key].has(other) {
        0 <= other < @above.size and other != key
      }
    }
  }

  claim every low in 0..@above.size {
    every high in 0..@above.size { @above[low].has(high) == @below[high].has(low) }
  }

  claim every low in 0..@above.size {
    every middle in 0..@above.size {
      every high in 0..@above.size {
        if @above[low].has(middle) and @above[middle].has(high) { @above[low].has(high) }
      }
    }
  }

pub fn LeastInformative.new(key_count: Size, take coin: random.Rng) -> LeastInformative {
  require key_count <= max_items

  claim result.key_count() == key_count

  nothing_known = List.filled(key_count, BitSet.new())
  LeastInformative { above: nothing_known, below: nothing_known, coin }
}

pub fn LeastInformative.key_count(self) -> Size { @above.size }

// Whether it's settled that one key is below another.
pub fn LeastInformative.is_below(self, low: Size, high: Size) -> Bool { @above[low].has(high) }

// Settles the order of two different keys, and returns whether the left one is lower.
pub fn LeastInformative.decide(edit self, left: Size, right: Size) -> Bool {
  require left != right, left < @key_count(), right < @key_count()

  claim never panics
  claim @key_count() == (old self).key_count()
  claim if result { @is_below(left, right) } else { @is_below(right, left) }
  claim every low in 0..@key_count() {
    every high in 0..@key_count() {
      if (old self).is_below(low, high) { @is_below(low, high) }
    }
  }

  if @is_below(left, right) { return true }
  if @is_below(right, left) { return false }
  is_lower = @seems_lower(left, right) else (@coin.below(2) == 0)
  if is_lower { @put_below(left, right) } else { @put_below(right, left) }
  is_lower
}

// Returns a different number for each key, in an order that agrees with all that's settled.
pub fn LeastInformative.values(self) -> List<Int> {
  claim never panics
  claim result.size == @key_count() and result.all_distinct(value => value)
  claim every low in 0..@key_count() {
    every high in 0..@key_count() {
      if @is_below(low, high) { result[low] < result[high] }
    }
  }

  key_count = @key_count()
  heights = @below.map(lower => count_under(lower, key_count))
  prove every low in 0..key_count {
    every high in 0..key_count {
      if @is_below(low, high) { heights[low] < heights[high] }
    }
  } by {
    if @is_below(low, high) { subset_is_smaller(@below[low], @below[high], low, key_count) }
  }

  // Measuring heights from the middle keeps the numbers within an Int, for any number of keys.
  middle = key_count.ceil_div(2)
  List.filled_by(key_count, key => (heights[key] - middle) * key_count + key)
}

// Compares two keys by the ratio of the keys below each to the keys above it, counting the key
// itself on both sides. Returns none if the ratios are equal.
fn LeastInformative.seems_lower(self, left: Size, right: Size) -> Bool? {
  left_height = i128(@below[left].count() + 1) * (@above[right].count() + 1)
  right_height = i128(@below[right].count() + 1) * (@above[left].count() + 1)
  if left_height == right_height { none } else { left_height < right_height }
}

// Puts `low` and all that's below it under `high` and all that's above it.
fn LeastInformative.put_below(edit self, low: Size, high: Size) {
  require low != high, low < @key_count(), high < @key_count(), not @is_below(high, low)

  claim @key_count() == (old self).key_count() and @is_below(low, high)
  claim every a in 0..@key_count() {
    every b in 0..@key_count() {
      if (old self).is_below(a, b) { @is_below(a, b) }
    }
  }

  var lows = copy @below[low], highs = copy @above[high]
  lows.add(low)
  highs.add(high)

  // A key that was already under `high`, or already over `low`, has nothing to learn.
  lowered = difference(lows, @below[high])
  raised = difference(highs, @above[low])
  add_to_each(edit @above, lowered, highs)
  add_to_each(edit @below, raised, lows)

  // Despite the keys that were skipped, every low is now under every high, and nothing else is new.
  prove every b in 0..@above.size {
    every a: Int {
      @below[b].has(a) == ((old @below)[b].has(a) or (lows.has(a) and highs.has(b)))
    }
  }
}

fn difference(set: BitSet, left_out: BitSet) -> BitSet {
  claim every key: Int { result.has(key) == (set.has(key) and not left_out.has(key)) }

  var rest = copy set
  rest.remove_all(left_out)
  rest
}

fn add_to_each(edit sets: [BitSet], chosen: BitSet, added: BitSet) {
  claim every key in 0..sets.size {
    every other: Int {
      sets[key].has(other) == ((old sets)[key].has(other) or (chosen.has(key) and added.has(other)))
    }
  }

  keys = chosen.list()
  for done, next in keys {
    invariant every key in 0..sets.size {
      every other: Int {
        sets[key].has(other)
          == ((old sets)[key].has(other) or (keys[..done].has(key) and added.has(other)))
      }
    }

    sets[next].add_all(added)
  }
}

// Proofs don't know what BitSet.count returns, so this counts one key at a time.
fn count_under(set: BitSet, end: Size) -> Int {
  claim result == members(set, end) and 0 <= result <= end

  var count = 0
  for key in 0..end { count += Int(set.has(key)) }
  count
}

spec fn members(set: BitSet, end: Int) -> Int {
  if 0 < end <= Int.max_value() { members(set, end - 1) + Int(set.has(end - 1)) } else { 0 }
}

proof fn subset_is_smaller(subset: BitSet, set: BitSet, extra: Size, end: Size) {
  require every key in 0..end {
    if subset.has(key) { set.has(key) }
  }

  require set.has(extra) and not subset.has(extra)
  claim members(subset, end) + Int(extra < end) <= members(set, end)

  if end > 0 { subset_is_smaller(subset, set, extra, end - 1) }
}
