// A slow, plain model of what a right output is. It checks the package, so it mustn't share any
// code with it.

// Returns every list of this size whose numbers are from 0 to `end - 1`.
pub fn every_list(size: Int, end: Int) -> List<List<Int>> {
  if size == 0 { return [[]] }
  every_list(size - 1, end).flat_map(start => List.filled_by(end, last => start + [last]))
}

// Returns the input's positions in the order that a stable sort gives.
pub fn stable_order(input: [Int]) -> List<Int> {
  List.filled_by(input.size, i => i).sorted_by(i => (input[i], i))
}

pub fn is_right_order(input: [Int], order: [Int], stable: Bool) -> Bool {
  right = stable_order(input)
  if stable { return order == right }
  order.sorted() == right.sorted() and order.map(position => input[position]).is_sorted()
}

pub fn is_right_at_rank(input: [Int], position: Int, rank: Int, stable: Bool) -> Bool {
  right = stable_order(input)[rank]
  if stable { position == right } else { input[position] == input[right] }
}
