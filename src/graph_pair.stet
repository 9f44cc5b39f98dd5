// Follows chains of comparisons both ways, to find the items that are known to be equal.

import ./comparisons { Comparison, Position, are_among, fits }
import ./graph { Direction, Graph }

// The two graphs of the same comparisons.
pub type GraphPair { pub readonly up: Graph, pub readonly down: Graph }
  claim @up.direction is :up and @down.direction is :down
  claim @up.is_self_contained() and @down.is_self_contained()
  claim @up.links.size == @down.links.size and mirrors(@up, @down)

pub fn GraphPair.new(size: Size, comparisons: [Comparison]) -> GraphPair {
  proved require are_among(comparisons, size)

  claim never panics
  claim result.up.links.size == size
  claim every input: List<Int> {
    result.up.allows(input) == fits(input, size, comparisons)
      and result.down.allows(input) == fits(input, size, comparisons)
  }

  GraphPair.from_up(Graph.new(size, comparisons, :up), comparisons)
}

// Completes the pair, for a caller that has used one graph to learn whether it needs the other.
pub fn GraphPair.from_up(take up: Graph, comparisons: [Comparison]) -> GraphPair {
  proved require up.direction is :up, up.has_links_of(comparisons), up.is_self_contained()
  proved require are_among(comparisons, up.links.size)

  down = Graph.new(up.links.size, comparisons, :down)

  // An importer's `stet prove` may not find this by itself.
  proof same_links_mirror(up, down)
  GraphPair { up, down }
}

// Returns `start` and the items that are known to equal it, out of those that it reached in this
// direction. They're the ones that it also reaches the other way.
pub fn GraphPair.equals_among(
  self,
  reached: Map<Position, Bool>,
  start: Position,
  direction: Direction,
) -> Map<Position, Bool> {
  require start < @up.links.size

  match direction {
    :up => @down.reach(start, item => reached.has(item))
    :down => @up.reach(start, item => reached.has(item))
  }
}

pub spec fn GraphPair.allows(self, input: [Int]) -> Bool {
  @up.allows(input) and @down.allows(input)
}

// Whether each link down is also a link up.
spec fn mirrors(up: Graph, down: Graph) -> Bool {
  every high: Position {
    if high < down.links.size {
      every link in down.links[high] { up.has_link(link.to, high, link.is_strict) }
    }
  }
}

proof fn same_links_mirror(up: Graph, down: Graph) {
  require down.direction is :down
  require every low: Position, high: Position, is_strict: Bool {
    up.has_link(low, high, is_strict) == down.has_link(low, high, is_strict)
  }

  claim mirrors(up, down)
}
