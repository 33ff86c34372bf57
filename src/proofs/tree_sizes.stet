// The proof that no tree has fewer edges than were counted. Take any tree, and fold its last node
// into that one's parent, until only the root is left. Each node stands for the tips and edges that
// were folded into it, and the count for those tips at that node is never more than those edges.

part of tree_sizes

spec fn only_lowered(before: [EdgeCount], after: [EdgeCount]) -> Bool {
  after.size == before.size and every node, count in after { count <= before[node] }
}

spec fn has_planted(tips: [Node], subset: Subset, row: [EdgeCount]) -> Bool {
  every at, tip in tips {
    if subset == 1 << at { row.get(tip) == 0 }
  }
}

spec fn has_forked(row: [EdgeCount], left: [EdgeCount], right: [EdgeCount]) -> Bool {
  left.size == row.size
    and right.size == row.size
    and every node, count in row { count <= left[node] + right[node] }
}

spec fn is_within(question: Question, row: [EdgeCount], node: Node, most: Int) -> Bool {
  if question.allows(node) and row.get(node) is some(count) { count <= most }
}

spec fn has_spread(graph: Graph, question: Question, row: [EdgeCount], node: Node) -> Bool {
  0 <= node < row.size and every next: Node {
    if graph.has_edge(node, next) { is_within(question, row, next, row[node] + 1) }
  }
}

// Whether no fork and no edge would lower any count.
spec fn misses_nothing(
  graph: Graph,
  question: Question,
  tips: [Node],
  rows: [List<EdgeCount>],
) -> Bool {
  1 <= rows.size <= max_subsets
    and (every count in rows[0] { count == 0 })
    and every subset, row in rows {
      row.size == graph.names.size
        and has_planted(tips, subset, row)
        and (every node in 0..row.size { has_spread(graph, question, row, node) })
        and every part in 0..subset {
          if is_fork(subset, part) { has_forked(row, rows[part], rows[subset - part]) }
        }
    }
}

spec fn are_apart(a: Subset, b: Subset) -> Bool {
  0 <= a < max_subsets and 0 <= b < max_subsets and (a & b) == 0
}

proof fn a_new_bit(at: Int) {
  require 0 <= at < max_tips
  claim every a in 0..max_subsets {
    if a < 1 << at { are_apart(a, 1 << at) and are_apart(1 << at, a) }
  }
}

// Whether the count for a subset at a node is at most `edges`.
spec fn needs(rows: [List<EdgeCount>], subset: Subset, node: Node, edges: Int) -> Bool {
  0 <= subset < rows.size and 0 <= node < rows[subset].size and rows[subset][node] <= edges
}

proof fn forking(
  graph: Graph,
  question: Question,
  tips: [Node],
  rows: [List<EdgeCount>],
  node: Node,
  a: Subset,
  a_edges: Int,
  b: Subset,
  b_edges: Int,
) {
  require misses_nothing(graph, question, tips, rows), are_apart(a, b), a + b < rows.size
  require needs(rows, a, node, a_edges), needs(rows, b, node, b_edges)
  claim needs(rows, a + b, node, a_edges + b_edges)
}

// Whether no two nodes hold the same tip.
spec fn is_shared_out(held: [Subset]) -> Bool {
  (every subset in held { 0 <= subset < max_subsets }) and every i, a in held {
    every j, b in held { i == j or are_apart(a, b) }
  }
}

proof fn adding_tips(held: [Subset], at: Int, more: Subset) {
  require is_shared_out(held), 0 <= at < held.size, every subset in held { are_apart(more, subset) }
  claim is_shared_out(held.with_item_at(at, held[at] + more))
  claim are_apart(held[at], more) and held[at] <= held.sum()
}

// Hands each tip from `placed` on to its own node, and then folds the tree.
proof fn place_tips(
  graph: Graph,
  question: Question,
  tips: [Node],
  rows: [List<EdgeCount>],
  tree: [Node],
  held: [Subset],
  placed: Int,
) {
  require tips.size <= max_tips,
    rows.size == 1 << tips.size,
    misses_nothing(graph, question, tips, rows)
  require is_tree(graph, question, tree), every tip in tips { tree.has(tip) }
  require 0 <= placed <= tips.size,
    held.size == tree.size,
    is_shared_out(held),
    held.sum() == (1 << placed) - 1
  require every at, node in tree { needs(rows, held[at], node, 0) }
  decreases tips.size - placed
  claim needs(rows, rows.size - 1, tree[0], tree.size - 1)

  if placed == tips.size {
    fold(graph, question, tips, rows, tree, held, tree.map(_ => 0))
  } else if tree.find(tips[placed]) is some(at) {
    bit = 1 << placed
    a_new_bit(placed)
    adding_tips(held, at, bit)
    forking(graph, question, tips, rows, tree[at], held[at], 0, bit, 0)
    place_tips(graph, question, tips, rows, tree, held.with_item_at(at, held[at] + bit), placed + 1)
  }
}

proof fn fold(
  graph: Graph,
  question: Question,
  tips: [Node],
  rows: [List<EdgeCount>],
  tree: [Node],
  held: [Subset],
  edges: [Int],
) {
  require misses_nothing(graph, question, tips, rows), is_tree(graph, question, tree)
  require held.size == tree.size,
    edges.size == tree.size,
    is_shared_out(held),
    held.sum() < rows.size
  require every at, node in tree { needs(rows, held[at], node, edges[at]) }
  decreases tree.size
  claim needs(rows, held.sum(), tree[0], edges.sum() + tree.size - 1)

  last = tree.size - 1
  if last > 0
      and tree[..last].find_where(node => graph.has_edge(tree[last], node)) is some(parent) {
    prove has_spread(graph, question, rows[held[last]], tree[last])

    // The last node's tips are one more edge away from its parent, which forks to take them on.
    prove needs(rows, held[last], tree[parent], edges[last] + 1)
    adding_tips(held[..last], parent, held[last])
    forking(
      graph,
      question,
      tips,
      rows,
      tree[parent],
      held[parent],
      edges[parent],
      held[last],
      edges[last] + 1,
    )
    more_held = held[..last].with_item_at(parent, held[parent] + held[last])
    more_edges = edges[..last].with_item_at(parent, edges[parent] + edges[last] + 1)
    fold(graph, question, tips, rows, tree[..last], more_held, more_edges)
  }
}
