// The proof that the breadth-first search finds the size of the shortest walk to each node.

part of gaps

proof fn sizes_are_exact(graph: Graph, question: Question, sizes: [Int?], from: Text, to: Text) {
  require question.is_about(graph), graph.knows(from), graph.knows(to)
  require are_shortest(graph, question, graph.number(from), sizes)
  claim match sizes[graph.number(to)] {
    none => not are_connected(graph, from, to, question.excluded)
    some(size) => fit_in(size, graph, from, to, question.excluded)
      and not fit_in(size - 1, graph, from, to, question.excluded)
  }

  prove every walk: Walk {
    if walk.connects(graph, from, to) and walk.avoids(question.excluded) {
      sizes[graph.number(to)] is some(size) and size <= walk.nodes.size
    }
  } by {
    no_walk_is_shorter(graph, question, sizes, walk, from, to)
  }

  if sizes[graph.number(to)] is some(size) { a_walk_fits(graph, question, sizes, from, to, size) }
}

proof fn no_walk_is_shorter(
  graph: Graph,
  question: Question,
  sizes: [Int?],
  walk: Walk,
  from: Text,
  to: Text,
) {
  require question.is_about(graph), are_shortest(graph, question, graph.number(from), sizes)
  require walk.connects(graph, from, to), walk.avoids(question.excluded)
  decreases walk.nodes.size
  claim sizes.get(graph.number(to)) is some(some(size)) and size <= walk.nodes.size

  last = walk.nodes.size - 1
  if last > 0 {
    no_walk_is_shorter(
      graph,
      question,
      sizes,
      Walk { nodes: walk.nodes[..last] },
      from,
      walk.nodes[last - 1],
    )
  }
}

proof fn a_walk_fits(
  graph: Graph,
  question: Question,
  sizes: [Int?],
  from: Text,
  to: Text,
  size: Int,
) {
  require question.is_about(graph), are_shortest(graph, question, graph.number(from), sizes)
  require sizes.get(graph.number(to)) is some(some(found)) and found == size
  decreases size
  claim fit_in(size, graph, from, to, question.excluded)

  if size == 1 {
    walk = Walk { nodes: [from] }
    prove walk.connects(graph, from, to) and walk.avoids(question.excluded)
  } else {
    prove every node in 0..sizes.size {
      if sizes[node] == size - 1 and graph.has_edge(node, graph.number(to)) {
        fit_in(size, graph, from, to, question.excluded)
      }
    } by {
      before = graph.names.key_at(node)
      a_walk_fits(graph, question, sizes, from, before, size - 1)
      walks.one_step_further(size - 1, graph, from, before, to, question.excluded)
    }
  }
}

spec fn are_shortest(graph: Graph, question: Question, start: Node, sizes: [Int?]) -> Bool {
  sizes.size == question.roles.size
    and sizes.get(start) == some(some(1))
    and is_complete(graph, question, sizes)
    and is_grounded(graph, question, start, sizes)
}

// Whether each node that has a size is the start, or is next to a node whose size is one less.
spec fn is_grounded(graph: Graph, question: Question, start: Node, sizes: [Int?]) -> Bool {
  every node, found in sizes {
    if found is some(size) {
      question.allows(node)
        and size >= 1
        and if size == 1 {
          node == start
        } else {
          any before in 0..sizes.size { sizes[before] == size - 1 and graph.has_edge(before, node) }
        }
    }
  }
}

spec fn follows(graph: Graph, question: Question, frontier: [Node], node: Node) -> Bool {
  question.allows(node) and any before in frontier { graph.has_edge(before, node) }
}

spec fn is_complete(graph: Graph, question: Question, sizes: [Int?]) -> Bool {
  every node, found in sizes {
    if found is some(size) { is_expanded(graph, question, sizes, node, size) }
  }
}

// Whether each of a node's allowed neighbors is at most one node further away.
spec fn is_expanded(
  graph: Graph,
  question: Question,
  sizes: [Int?],
  node: Node,
  size: Int,
) -> Bool {
  every next: Node {
    if graph.has_edge(node, next) and question.allows(next) {
      sizes.get(next) is some(some(n)) and n <= size + 1
    }
  }
}

spec fn has_seen_around(graph: Graph, question: Question, sizes: [Int?], nodes: [Node]) -> Bool {
  every node in nodes {
    every next: Node {
      if graph.has_edge(node, next) { is_seen(question, sizes, next) }
    }
  }
}

spec fn is_seen(question: Question, sizes: [Int?], node: Node) -> Bool {
  not question.allows(node) or sizes.get(node) is some(some(_))
}

// Whether the only change was to give `size` to nodes in `filled` that had none.
spec fn only_filled(before: [Int?], after: [Int?], filled: [Node], size: Int) -> Bool {
  after.size == before.size and every node, found in after {
    found == before[node] or (before[node] is none and found == size and filled.has(node))
  }
}
