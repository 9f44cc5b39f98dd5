// The order of an opponent's keys, which are numbered from 0. No two keys tie.

import ./bad_pivots { BadPivots }
import ./least_informative { LeastInformative }

pub type KeyOrder = by_number(Size) | bad_pivots(BadPivots) | least_informative(LeastInformative)

pub spec fn KeyOrder.key_count(self) -> Int {
  match self {
    :by_number(key_count) => key_count
    :bad_pivots(order) => order.key_count()
    :least_informative(order) => order.key_count()
  }
}

// Whether it's settled that one key is below another.
pub spec fn KeyOrder.is_below(self, low: Int, high: Int) -> Bool {
  0 <= low < @key_count() and 0 <= high < @key_count() and match self {
    :by_number(_) => low < high
    :bad_pivots(order) => order.is_below(low, high)
    :least_informative(order) => order.is_below(low, high)
  }
}

// Settles the order of two different keys, and returns whether the left one is lower.
pub fn KeyOrder.decide(edit self, left: Size, right: Size) -> Bool {
  proved require left != right, left < @key_count(), right < @key_count()

  claim @key_count() == (old self).key_count()
  claim if result { @is_below(left, right) } else { @is_below(right, left) }
  claim every low in 0..@key_count() {
    every high in 0..@key_count() {
      if (old self).is_below(low, high) { @is_below(low, high) }
    }
  }

  match edit self {
    :by_number(_) => left < right
    :bad_pivots(order) => order.decide(left, right)
    :least_informative(order) => order.decide(left, right)
  }
}

// Returns a different number for each key, in an order that agrees with all that's settled.
pub fn KeyOrder.values(self) -> List<Int> {
  claim result.size == @key_count() and result.all_distinct(value => value)
  claim every low in 0..@key_count() {
    every high in 0..@key_count() {
      if @is_below(low, high) { result[low] < result[high] }
    }
  }

  match self {
    :by_number(key_count) => List.filled_by(key_count, key => key)
    :bad_pivots(order) => order.values()
    :least_informative(order) => order.values()
  }
}
