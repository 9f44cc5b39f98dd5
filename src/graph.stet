// Follows chains of recorded comparisons, to find what they force and what they leave open.

import ./comparisons { Comparison, Position, Relation, are_among, fits, is_bounded }
import ./numbering { adds_no_ties }

pub table Direction | sign: Int {
  up                | 1
  down              | -1
}

// Leads to an item that's at least as far in the graph's direction, or further if it's strict.
pub data Link { to: Position, is_strict: Bool }

// Holds the links from each item.
pub data Graph { direction: Direction, links: List<List<Link>> }

// How much further one item is than another in this direction.
pub spec fn lead(direction: Direction, input: [Int], from: Int, to: Int) -> Int {
  if direction is :up { input[to] - input[from] } else { input[from] - input[to] }
}

pub spec fn Graph.allows(self, input: [Int]) -> Bool {
  input.size == @links.size and every from in 0..@links.size {
    every link in @links[from] {
      link.to < input.size and lead(@direction, input, from, link.to) >= Int(link.is_strict)
    }
  }
}

// Whether every link leads to one of the graph's items.
pub spec fn Graph.is_self_contained(self) -> Bool {
  every from in 0..@links.size {
    every link in @links[from] { link.to < @links.size }
  }
}

// Whether a link says that `high` is at least `low`, or if it's strict, greater.
pub spec fn Graph.has_link(self, low: Position, high: Position, is_strict: Bool) -> Bool {
  (from, to) = if @direction is :up { (low, high) } else { (high, low) }
  from < @links.size and @links[from].has(Link { to, is_strict })
}

pub spec fn states(comparison: Comparison, low: Position, high: Position, is_strict: Bool) -> Bool {
  rises = comparison.left == low and comparison.right == high
  falls = comparison.left == high and comparison.right == low
  match comparison.relation {
    :less => rises and is_strict
    :at_most => rises and not is_strict
    :equal => (rises or falls) and not is_strict
    :at_least => falls and not is_strict
    :greater => falls and is_strict
  }
}

// Whether the graph has just the links that these comparisons state.
pub spec fn Graph.has_links_of(self, comparisons: [Comparison]) -> Bool {
  every low: Position, high: Position, is_strict: Bool {
    @has_link(low, high, is_strict)
      == any each in comparisons { states(each, low, high, is_strict) }
  }
}

pub fn Graph.new(size: Size, comparisons: [Comparison], direction: Direction) -> Graph {
  proved require are_among(comparisons, size)

  claim never panics
  claim result.direction == direction and result.links.size == size
  claim result.has_links_of(comparisons) and result.is_self_contained()
  claim every input: List<Int> { result.allows(input) == fits(input, size, comparisons) }

  var graph = Graph { direction, links: List.filled(size, List<Link>()) }
  for each in comparisons {
    match each.relation {
      :less => graph.link(each.left, each.right, is_strict: true)
      :at_most => graph.link(each.left, each.right, is_strict: false)
      :equal => {
        graph.link(each.left, each.right, is_strict: false)
        graph.link(each.right, each.left, is_strict: false)
      }
      :at_least => graph.link(each.right, each.left, is_strict: false)
      :greater => graph.link(each.right, each.left, is_strict: true)
    }
  }

  graph
}

fn Graph.link(edit self, low: Position, high: Position, is_strict: Bool) {
  require low < @links.size, high < @links.size

  claim @direction == old @direction and @links.size == old @links.size
  claim if (old self).is_self_contained() { @is_self_contained() }
  claim every input: List<Int> {
    @allows(input) == ((old self).allows(input) and input[high] - input[low] >= Int(is_strict))
  }

  claim every a: Position {
    every b: Position {
      every strict: Bool {
        @has_link(a, b, strict)
          == ((old self).has_link(a, b, strict) or (a == low and b == high and strict == is_strict))
      }
    }
  }

  (from, to) = if @direction is :up { (low, high) } else { (high, low) }
  @links[from].push(Link { to, is_strict })
}

// Returns the items that a chain leads to from `start`, and whether any such chain has a strict
// link. It only follows chains through items that `may_visit` accepts, and takes time in proportion
// to the links of those that it returns.
pub fn Graph.reach(
  self,
  start: Position,
  may_visit: pure fn(Position) -> Bool,
) -> Map<Position, Bool> {
  require start < @links.size
  proved require @is_self_contained()

  claim result.has(start)
  claim every item, _ in result { item < @links.size and (item == start or may_visit(item)) }
  claim @forces(start, result)
  claim every from, _ in result { @is_followed(from, result, may_visit) }

  var reached = Map.of_pairs([(start, false)]), waiting: List<Position> = [start]
  while waiting.pop() is some(from) {
    decreases waiting.size + visits_left(reached, @links.size)

    invariant every item in waiting { reached.has(item) }
    invariant every item, _ in reached { item < @links.size and (item == start or may_visit(item)) }
    invariant @forces(start, reached)
    invariant every item, _ in reached {
      waiting.has(item) or @is_followed(item, reached, may_visit)
    }

    proof pigeonhole_in_range(reached.keys(), item => Int(item), 0, @links.size)
    was_strict = reached[from]
    spec work_left = waiting.size + visits_left(reached, @links.size)
    for done, link in @links[from] {
      invariant waiting.size + visits_left(reached, @links.size) <= work_left
      invariant reached.has(from) and every item in waiting { reached.has(item) }
      invariant every item, _ in reached {
        item < @links.size and (item == start or may_visit(item))
      }

      invariant @forces(start, reached)
      invariant every item, is_strict in reached {
        waiting.has(item)
          or (item == from and is_strict == was_strict)
          or @is_followed(item, reached, may_visit)
      }

      invariant every followed in @links[from][..done] {
        if may_visit(followed.to) {
          is_known(reached, followed.to, was_strict or followed.is_strict)
        }
      }

      is_strict = was_strict or link.is_strict
      if may_visit(link.to) and not is_known(reached, link.to, is_strict) {
        reached[link.to] = is_strict
        waiting.push(link.to)
      }
    }
  }

  reached
}

// An item waits for a visit at most twice: when it's first reached, and when it turns out strict.
spec fn visits_left(reached: Map<Position, Bool>, size: Int) -> Int {
  2 * size - reached.size - reached.values().count(is_strict => is_strict)
}

fn is_known(reached: Map<Position, Bool>, item: Position, is_strict: Bool) -> Bool {
  reached.get(item) is some(was_strict) and (was_strict or not is_strict)
}

// Whether every input that the graph allows has these items at least as far along as `start`, and
// the strict ones further.
pub spec fn Graph.forces(self, start: Position, reached: Map<Position, Bool>) -> Bool {
  every input: List<Int> {
    if @allows(input) {
      every item, is_strict in reached {
        start < input.size
          and item < input.size
          and lead(@direction, input, start, item) >= Int(is_strict)
      }
    }
  }
}

pub spec fn Graph.is_followed(
  self,
  from: Position,
  reached: Map<Position, Bool>,
  may_visit: fn(Position) -> Bool,
) -> Bool {
  from < @links.size and reached.has(from) and every link in @links[from] {
    if may_visit(link.to) { is_known(reached, link.to, reached[from] or link.is_strict) }
  }
}

// Changes an allowed input so that `item` passes every other item that it can, in the graph's
// direction. With `adds_ties`, it also draws level with every item that it can.
pub fn Graph.push(self, input: [Int], item: Position, adds_ties: Bool) -> List<Int> {
  require item < input.size
  proved require @allows(input), is_bounded(input)

  claim never panics
  claim @allows(result)
  claim adds_ties or adds_no_ties(result, input)
  claim every other_input: List<Int> {
    if @allows(other_input) {
      every other in 0..input.size {
        spec least = lead(@direction, result, item, other)
        spec actual = lead(@direction, other_input, item, other)
        (least < 0 or actual >= 0) and (not adds_ties or least <= 0 or actual > 0)
      }
    }
  }

  // What's reached has to stay ahead of the item, so it all moves together, clear of the rest.
  reached = @reach(item, _ => true)
  shift = @direction.sign * input.size
  List.filled_by(input.size, other => match reached.get(u32(other)) {
    none => input[other]
    some(false) if adds_ties => input[item] + shift
    some(_) => input[other] + shift
  })
}
