// The adversary from M. D. McIlroy's "A Killer Adversary for Quicksort" (1999).
//
// Every key starts out undecided, and above all the decided ones. When two undecided keys meet, one
// of them gets the next lowest rank. Choosing the one that looks like a pivot leaves nearly all the
// other keys on one side of it.

pub type BadPivots {
  // An undecided key has no rank.
  ranks: List<Size?>,
  next_rank: Size = 0,
  // The undecided key that was compared last. If it's compared again, it's probably a pivot.
  suspected_pivot: Size = 0,
}
  claim every i in 0..@ranks.size {
    every j in 0..@ranks.size { i == j or @ranks[i] is none or @ranks[i] != @ranks[j] }
  }

  claim every rank in @ranks {
    if rank is some(decided) { decided < @next_rank }
  }

  claim @next_rank == @ranks.count(rank => rank is not none)

pub fn BadPivots.new(key_count: Size) -> BadPivots {
  claim result.key_count() == key_count

  BadPivots { ranks: List.filled(key_count, none) }
}

pub fn BadPivots.key_count(self) -> Size { @ranks.size }

// Whether it's settled that one key is below another.
pub fn BadPivots.is_below(self, low: Size, high: Size) -> Bool {
  low_rank = @ranks[low] else return false
  high_rank = @ranks[high] else return true
  low_rank < high_rank
}

// Settles the order of two different keys, and returns whether the left one is lower.
pub fn BadPivots.decide(edit self, left: Size, right: Size) -> Bool {
  require left != right, left < @key_count(), right < @key_count()

  claim never panics
  claim @key_count() == (old self).key_count()
  claim if result { @is_below(left, right) } else { @is_below(right, left) }
  claim every low in 0..@key_count() {
    every high in 0..@key_count() {
      if (old self).is_below(low, high) { @is_below(low, high) }
    }
  }

  if @ranks[left] is none and @ranks[right] is none {
    @ranks[if left == @suspected_pivot { left } else { right }] = @next_rank
    @next_rank += 1
  }

  if @ranks[left] is none { @suspected_pivot = left }
  if @ranks[right] is none { @suspected_pivot = right }
  @is_below(left, right)
}

// Returns a different number for each key, in an order that agrees with all that's settled.
pub fn BadPivots.values(self) -> List<Int> {
  claim never panics
  claim result.size == @key_count() and result.all_distinct(value => value)
  claim every low in 0..@key_count() {
    every high in 0..@key_count() {
      if @is_below(low, high) { result[low] < result[high] }
    }
  }

  List.filled_by(@ranks.size, key => @ranks[key] else (@next_rank + key))
}
