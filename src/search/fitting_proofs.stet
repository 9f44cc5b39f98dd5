part of fitting

// A link that leaves a raised item leads to another, and one that leads from there to an equal
// comes from an equal. So raising keeps every comparison that held, and meets the last one too.
proof fn raising_fits(
  comparisons: [Comparison],
  example: [Int],
  graphs: GraphPair,
  no_lower: Map<Position, Bool>,
  equals: Map<Position, Bool>,
  raised: [Int],
) {
  require not comparisons.is_empty(), are_among(comparisons, example.size)
  require is_example(example, comparisons[..comparisons.size - 1])
  require graphs.up.has_links_of(comparisons), graphs.down.has_links_of(comparisons)
  require every from, _ in no_lower { graphs.up.is_followed(from, no_lower, _ => true) }
  require every from, _ in equals {
    graphs.down.is_followed(from, equals, item => no_lower.has(item))
  }

  require equals.has(higher(comparisons[comparisons.size - 1]))
  require every item, _ in equals { no_lower.has(item) and not no_lower[item] }
  require is_raised(raised, example, no_lower, equals)

  claim reproduces(raised, comparisons)

  prove every each in comparisons {
    every is_strict: Bool {
      (not states(each, each.left, each.right, is_strict)
          or (graphs.up.has_link(each.left, each.right, is_strict)
            and graphs.down.has_link(each.left, each.right, is_strict)))
        and (not states(each, each.right, each.left, is_strict)
          or (graphs.up.has_link(each.right, each.left, is_strict)
            and graphs.down.has_link(each.right, each.left, is_strict)))
    }
  }
}
