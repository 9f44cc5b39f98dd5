// Relates an order that only looks sorted to one that has each item once.

part of lost_items

spec fn negative_ties_hold(numbers: [Int], input: [Int]) -> Bool {
  numbers.size == input.size and every i in 0..numbers.size {
    every j in 0..numbers.size {
      if numbers[i] < 0 and numbers[i] == numbers[j] { input[i] == input[j] }
    }
  }
}

// Whether the order's values never fall, and include each of the input's.
spec fn rises_through_all(order: [Position], input: [Int]) -> Bool {
  (every item in order { item < input.size })
    and (every i in 0..order.size {
      every j in 0..i { input[order[j]] <= input[order[i]] }
    })
    and every value in input {
      any item in order { input[item] == value }
    }
}

proof fn keeps_every_value(order: [Position], input: [Int]) {
  require has_each_once(order, input.size)

  claim is_permutation(order.map(item => input[item]), input)

  listed = order.map(item => Int(item))
  all = range_list(0, input.size)
  prove every item in 0..input.size { listed.has(item) and all.has(item) }
  prove every item in listed + all { listed.count_of(item) == all.count_of(item) }

  permutation_map(listed, all, item => input.get(item) else 0)
  prove listed.map(item => input.get(item) else 0) == order.map(item => input[item])
  prove all.map(item => input.get(item) else 0) == input
}

proof fn same_values(order: [Position], mended: [Position], input: [Int]) {
  require looks_sorted(order, input), sorts(mended, input, false)

  claim order.size == mended.size
  claim every at in 0..order.size { input[order[at]] == input[mended[at]] }

  keeps_every_value(mended, input)
  permutation_sorted(
    order.map(item => input[item]),
    mended.map(item => input[item]),
    (a, b) => a < b,
  )
}

proof fn stands_in(order: [Position], mended: [Position], untied: [Int], input: [Int]) {
  require looks_sorted(order, untied), sorts(mended, untied, false), adds_no_ties(untied, input)

  claim looks_sorted(order, input) == sorts(mended, input, false)

  same_values(order, mended, untied)
  keeps_every_value(mended, input)
  prove order.map(item => input[item]) == mended.map(item => input[item])
}
