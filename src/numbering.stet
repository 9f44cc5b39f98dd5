// Only the order and the ties of an input matter to a routine, so its values can be renumbered.

// Whether two lists have the same order and the same ties.
pub spec fn compare_alike(a: [Int], b: [Int]) -> Bool {
  a.size == b.size and every i in 0..a.size {
    every j in 0..a.size { (a[i] < a[j]) == (b[i] < b[j]) }
  }
}

// Whether every two items that tie in `changed` already did in `original`.
pub spec fn adds_no_ties(changed: [Int], original: [Int]) -> Bool {
  changed.size == original.size and every i in 0..changed.size {
    every j in 0..changed.size { changed[i] != changed[j] or original[i] == original[j] }
  }
}

pub spec fn has_no_ties(numbers: [Int]) -> Bool {
  every i in 0..numbers.size {
    every j in 0..numbers.size { i == j or numbers[i] != numbers[j] }
  }
}

// Whether the numbers count up from 0 with no gaps.
pub spec fn has_no_gaps(numbers: [Int]) -> Bool {
  every number in numbers { number == 0 or (number > 0 and numbers.has(number - 1)) }
}

// Renumbers values as 0, 1, 2 and so on, keeping their order and their ties.
pub fn renumber(values: [Int]) -> List<Int> {
  claim result.size == values.size
  claim every number in result { 0 <= number < values.size }
  claim compare_alike(result, values) and has_no_gaps(result)

  var distinct = values.sorted()
  distinct.dedup()
  numbers = values.map(value => distinct.partition_point(other => other < value))
  prove every i in 0..distinct.size {
    every j in 0..i { distinct[j] < distinct[i] }
  }

  prove every i, value in values { numbers[i] < distinct.size and distinct[numbers[i]] == value }
  prove every number in 0..distinct.size { numbers.has(number) }

  numbers
}

test renumber {
  []                                    => []
  [70, -3, 70, 9]                       => [2, 0, 2, 1]
  [Int.max_value(), 0, Int.min_value()] => [2, 1, 0]
}
