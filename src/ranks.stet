// Whether two lists have the same order and the same ties.
pub spec fn compare_alike(a: [Int], b: [Int]) -> Bool {
  a.size == b.size and every i in 0..a.size {
    every j in 0..a.size { (a[i] < a[j]) == (b[i] < b[j]) }
  }
}

// Renumbers values as 0, 1, 2 and so on, keeping their order and their ties.
pub fn ranks(values: [Int]) -> List<Int> {
  claim result.size == values.size
  claim every rank in result { 0 <= rank < values.size }
  claim compare_alike(result, values)

  var distinct = values.sorted()
  distinct.dedup()
  ranked = values.map(value => distinct.partition_point(other => other < value))
  prove every i in 0..distinct.size {
    every j in 0..i { distinct[j] < distinct[i] }
  }

  ranked
}

test ranks {
  []                                    => []
  [70, -3, 70, 9]                       => [2, 0, 2, 1]
  [Int.max_value(), 0, Int.min_value()] => [2, 1, 0]
}
