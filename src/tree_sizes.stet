// Counts the fewest edges that can join a few query nodes, by Dreyfus and Wagner's method.
//
// Seen from any one of its nodes, a tree either forks there, or leaves by a single edge. So the
// smallest trees for some query nodes can be built from those for fewer, and then spread outward.

import ./question { Question }
import ./weighted { Graph, Node }

// More edges than any tree has.
const unreached = 1 << 30

pub type EdgeCount = u32 where it <= unreached

// Some of the tips, with a bit for each.
pub type Subset = Int

// For each subset of `tips` and each node, the fewest edges of a tree that holds them all, and has
// no excluded node.
pub fn fewest_edges(graph: Graph, question: Question, tips: [Node]) -> List<List<EdgeCount>> {
  node_count = graph.names.size
  var rows: List<List<EdgeCount>> = [List.filled(node_count, EdgeCount(0))]
  for subset in 1..1 << tips.size {
    var row = List.filled(node_count, EdgeCount(unreached))
    for at, tip in tips {
      if subset == 1 << at { row[tip] = 0 }
    }

    for part in forks_of(subset) { try_fork(edit row, rows[part], rows[subset - part]) }
    spread(graph, question, edit row)
    rows.push(row)
  }

  rows
}

// The lesser part of each way to split a subset in two.
pub fn forks_of(subset: Subset) -> List<Subset> {
  var parts = List<Subset>()
  for part in 1..=subset / 2 {
    if (part & subset) == part { parts.push(part) }
  }

  parts
}

fn try_fork(edit row: [EdgeCount], left: [EdgeCount], right: [EdgeCount]) {
  for node in 0..row.size { row[node] = min(row[node], left[node] + right[node]) }
}

// Lets each node use a neighbor's tree, for one more edge. This is a breadth-first search, which
// takes up each of its starts when it gets to that one's count.
fn spread(graph: Graph, question: Question, edit row: [EdgeCount]) {
  var starts = List<Node>(), lowered = Deque<Node>()
  for node, count in row {
    if count < unreached { starts.push(node) }
  }

  starts.sort_by_int(node => -Int(row[node]))
  while pop_nearest(row, edit starts, edit lowered) is some(node) {
    count = row[node] + 1
    for next in graph.neighbors(node) {
      if count < row[next] and question.roles[next] is not :excluded {
        row[next] = count
        lowered.push_back(next)
      }
    }
  }
}

fn pop_nearest(row: [EdgeCount], edit starts: List<Node>, edit lowered: Deque<Node>) -> Node? {
  first = lowered.first() else return starts.pop()
  if starts.last() is some(start) and row[start] < row[first] {
    starts.pop()
  } else {
    lowered.pop_front()
  }
}
