// Textbook routines for the demo and the tests to try. None of them knows about the opponent.

pub fn insertion_sort<T>(edit items: [T], less: fn(T, T) -> Bool) {
  for next in 1..items.size {
    var at = next
    while at > 0 and less(items[at], items[at - 1]) {
      items.swap(at, at - 1)
      at -= 1
    }
  }
}

pub fn merge_sort<T: Copy + Owned>(edit items: [T], less: fn(T, T) -> Bool) {
  if items.size < 2 { return }
  var left = copy items[..items.size / 2], right = copy items[items.size / 2..]
  merge_sort(edit left, less)
  merge_sort(edit right, less)

  var i = 0, j = 0
  for at in 0..items.size {
    if i == left.size or (j < right.size and less(right[j], left[i])) {
      items[at] = right[j]
      j += 1
    } else {
      items[at] = left[i]
      i += 1
    }
  }
}

pub fn quicksort<T>(edit items: [T], less: fn(T, T) -> Bool) {
  var start = 0, end = items.size
  while end - start > 1 {
    pivot = start + partition(edit items[start..end], less)

    // Recursing only into the smaller side keeps the stack shallow.
    if pivot - start < end - pivot {
      quicksort(edit items[start..pivot], less)
      start = pivot + 1
    } else {
      quicksort(edit items[pivot + 1..end], less)
      end = pivot
    }
  }
}

// Returns the item that sorting would put at this rank.
pub fn quickselect<T: Copy>(edit items: [T], rank: Size, less: fn(T, T) -> Bool) -> T {
  var start = 0, end = items.size
  while end - start > 1 {
    pivot = start + partition(edit items[start..end], less)
    if pivot == rank { break }
    if pivot < rank { start = pivot + 1 } else { end = pivot }
  }

  items[rank]
}

// This never compares b with c when a is the least.
pub fn hasty_median<T: Copy>(a: T, b: T, c: T, less: fn(T, T) -> Bool) -> T {
  if less(a, b) {
    return if less(a, c) { b } else { a }
  }

  if less(a, c) { a } else if less(b, c) { c } else { b }
}

// Splits the items around the median of the first, middle and last, and returns where that ends up.
fn partition<T>(edit items: [T], less: fn(T, T) -> Bool) -> Int {
  middle = items.size / 2
  last = items.size - 1
  if less(items[middle], items[0]) { items.swap(middle, 0) }
  if less(items[last], items[0]) { items.swap(last, 0) }
  if less(items[middle], items[last]) { items.swap(middle, last) }

  var lower_count = 0
  for at in 0..last {
    if less(items[at], items[last]) {
      items.swap(at, lower_count)
      lower_count += 1
    }
  }

  items.swap(lower_count, last)
  lower_count
}
