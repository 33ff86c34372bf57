// The proof that the breadth-first search misses no walk, so a gap's reason never understates how
// well two nodes are connected.

part of gaps

// Two nodes that a walk joins aren't called unconnected, or too far apart if that walk fits.
pub proof fn reasons_are_honest(graph: Graph, question: Question, walk: [u32], from: u32, to: u32) {
  require joins(graph, question, walk, from, to)
  claim if shortest_path_sizes(graph, question, from) returns sizes {
    sizes.get(to) is some(shortest) and match reason_for(shortest, question.budget) {
      :unconnected => false
      :too_long(needed) => question.budget < needed <= walk.size
      :crowded_out => true
    }
  }

  if shortest_path_sizes(graph, question, from) returns sizes {
    no_walk_is_shorter(graph, question, sizes, walk, from, to)
  }
}

proof fn no_walk_is_shorter(
  graph: Graph,
  question: Question,
  sizes: [Int?],
  walk: [u32],
  from: u32,
  to: u32,
) {
  require is_complete(graph, question, sizes), sizes.get(from) == some(some(1))
  require joins(graph, question, walk, from, to)
  claim sizes.get(to) is some(some(size)) and size <= walk.size

  if walk.size > 1 {
    no_walk_is_shorter(graph, question, sizes, walk[..walk.size - 1], from, walk[walk.size - 2])
  }
}

// Whether a walk follows the graph's edges from one node to another, and avoids the excluded ones.
spec fn joins(graph: Graph, question: Question, walk: [u32], from: u32, to: u32) -> Bool {
  walk.first() == from and walk.last() == to and every at in 1..walk.size {
    question.allows(walk[at]) and graph.has_edge(walk[at - 1], walk[at])
  }
}

spec fn is_complete(graph: Graph, question: Question, sizes: [Int?]) -> Bool {
  every node, found in sizes {
    if found is some(size) { is_expanded(graph, question, sizes, node, size) }
  }
}

// Whether each of a node's allowed neighbors is at most one node further away.
spec fn is_expanded(
  graph: Graph,
  question: Question,
  sizes: [Int?],
  node: Node,
  size: Int,
) -> Bool {
  every next: u32 {
    if graph.has_edge(node, next) and question.allows(next) {
      sizes.get(next) is some(some(n)) and n <= size + 1
    }
  }
}

spec fn has_seen_around(graph: Graph, question: Question, sizes: [Int?], nodes: [Node]) -> Bool {
  every node in nodes {
    every next: u32 {
      if graph.has_edge(node, next) { is_seen(question, sizes, next) }
    }
  }
}

spec fn is_seen(question: Question, sizes: [Int?], node: Node) -> Bool {
  not question.allows(node) or sizes.get(node) is some(some(_))
}

// Whether the only change was to give `size` to nodes in `filled` that had none.
spec fn only_filled(before: [Int?], after: [Int?], filled: [Node], size: Int) -> Bool {
  after.size == before.size and every node, found in after {
    found == before[node] or (before[node] is none and found == size and filled.has(node))
  }
}
