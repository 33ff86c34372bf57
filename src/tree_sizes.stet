// Counts the fewest edges that can join a few query nodes, by Dreyfus and Wagner's method.
//
// Seen from any one of its nodes, a tree either forks there, or leaves by a single edge. So the
// smallest trees for some query nodes can be built from those for fewer, and then spread outward.

part proofs/tree_sizes

import ./question { Question, join_limit }
import ./weighted { Graph, Node }

// A tree joins one query node, its root, to the others, which are its tips.
pub const max_tips = join_limit - 1

// How many subsets that many tips have. Each node has a count for every one.
pub const max_subsets = 1 << max_tips

// More edges than any tree has.
const unreached = 1 << 30

pub type EdgeCount = u32 where it <= unreached

// Some of the tips, with a bit for each.
pub type Subset = Int

// For each subset of `tips` and each node, the fewest edges of a tree that holds them all, and has
// no excluded node.
pub fn fewest_edges(graph: Graph, question: Question, tips: [Node]) -> List<List<EdgeCount>> {
  proved require tips.size <= max_tips
  claim result.size == 1 << tips.size
  claim every tree: Tree {
    if tree.spans(graph, question, tips) {
      result[result.size - 1].get(tree.nodes[0]) is some(edges) and edges < tree.nodes.size
    }
  }

  node_count = graph.names.size
  var rows: List<List<EdgeCount>> = [List.filled(node_count, EdgeCount(0))]
  for subset in 1..1 << tips.size {
    invariant rows.size == subset and misses_nothing(graph, question, tips, rows)

    row = next_row(graph, question, tips, rows)
    rows.push(row)
  }

  prove every tree: Tree {
    if tree.spans(graph, question, tips) {
      rows[rows.size - 1].get(tree.nodes[0]) is some(edges) and edges < tree.nodes.size
    }
  } by {
    place_tips(graph, question, tips, rows, tree.nodes, tree.nodes.map(_ => 0), 0)
  }

  rows
}

// The counts for the first subset that has none yet.
fn next_row(
  graph: Graph,
  question: Question,
  tips: [Node],
  rows: [List<EdgeCount>],
) -> List<EdgeCount> {
  proved require tips.size <= max_tips,
    1 <= rows.size < max_subsets,
    misses_nothing(graph, question, tips, rows)
  claim misses_nothing(graph, question, tips, rows + [result])

  subset = rows.size
  var row = List.filled(graph.names.size, EdgeCount(unreached))
  for at, tip in tips {
    invariant has_planted(tips[..at], subset, row)

    if subset == 1 << at { row[tip] = 0 }
  }

  parts = forks_of(subset)
  for at, part in parts {
    invariant has_planted(tips, subset, row) and row.size == graph.names.size
    invariant every done in parts[..at] { has_forked(row, rows[done], rows[subset - done]) }

    try_fork(edit row, rows[part], rows[subset - part])
  }

  spread(graph, question, edit row)
  row
}

// The lesser part of each way to split a subset in two.
pub fn forks_of(subset: Subset) -> List<Subset> {
  claim every part: Subset { result.has(part) == is_fork(subset, part) }

  List.filled_by(subset / 2, at => at + 1).filter(part => (part & subset) == part)
}

fn try_fork(edit row: [EdgeCount], left: [EdgeCount], right: [EdgeCount]) {
  proved require left.size == row.size, right.size == row.size
  claim only_lowered(old row, row) and has_forked(row, left, right)

  for node in 0..row.size { row[node] = min(row[node], left[node] + right[node]) }
}

// Lets each node use a neighbor's tree, for one more edge. This is a breadth-first search, which
// takes up each of its starts when it gets to that one's count.
fn spread(graph: Graph, question: Question, edit row: [EdgeCount]) {
  claim only_lowered(old row, row)
  claim every node in 0..row.size { has_spread(graph, question, row, node) }

  var starts = List<Node>(), lowered = Deque<Node>()
  for node, count in row {
    invariant every done in 0..node { row[done] == unreached or starts.has(done) }

    if count < unreached { starts.push(node) }
  }

  starts.sort_by_int(node => -Int(row[node]))
  while pop_nearest(row, edit starts, edit lowered) is some(node) {
    invariant every other in 0..row.size {
      has_spread(graph, question, row, other) or starts.has(other) or lowered.items().has(other)
    }

    count = row[node] + 1
    neighbors = graph.neighbors(node)
    for at, next in neighbors {
      invariant only_lowered(old row, row) and count == row[node] + 1
      invariant every seen in neighbors[..at] { is_within(question, row, seen, count) }
      invariant every other in 0..row.size {
        other == node
          or has_spread(graph, question, row, other)
          or starts.has(other)
          or lowered.items().has(other)
      }

      if count < row[next] and question.roles[next] is not :excluded {
        row[next] = count
        lowered.push_back(next)
      }
    }
  }
}

fn pop_nearest(row: [EdgeCount], edit starts: List<Node>, edit lowered: Deque<Node>) -> Node? {
  claim result is not none or (starts.is_empty() and lowered.items().is_empty())
  claim every node in old starts { result == node or starts.has(node) }
  claim every node in (old lowered).items() { result == node or lowered.items().has(node) }

  first = lowered.first() else return starts.pop()
  if starts.last() is some(start) and row[start] < row[first] {
    starts.pop()
  } else {
    lowered.pop_front()
  }
}

// The claims above are written in these terms.

// The nodes of a tree, from its root outward.
pub spec data Tree { nodes: List<Node> }

pub spec fn Tree.spans(self, graph: Graph, question: Question, tips: [Node]) -> Bool {
  is_tree(graph, question, @nodes) and every tip in tips { @nodes.has(tip) }
}

// Whether each node after the first has an edge to an earlier one, and none is excluded.
pub spec fn is_tree(graph: Graph, question: Question, nodes: [Node]) -> Bool {
  nodes.size >= 1
    and (every node in nodes { 0 <= node < graph.names.size and question.allows(node) })
    and every at in 1..nodes.size {
      any parent in 0..at { graph.has_edge(nodes[at], nodes[parent]) }
    }
}

pub spec fn is_fork(subset: Subset, part: Subset) -> Bool {
  1 <= part <= subset / 2 and (part & subset) == part
}
