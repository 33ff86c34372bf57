// Says why two query nodes aren't joined in the subgraph that's shown.

import ./question { Question }
import ./weighted { Graph, Node }

// Two query nodes that the subgraph doesn't join.
pub data Gap { from: Text, to: Text, reason: Reason }

pub type Reason =
  // Every path between them, if there is any, has an excluded node.
  | unconnected
  // Their shortest path has this many nodes, counting its ends, which is more than the budget.
  | too_long(Int)
  // A path between them fits the budget, but other query nodes' paths took the room.
  | crowded_out

Gap is Shown {
  fn text(self) -> Text {
    match @reason {
      :unconnected => "{@from} and {@to} aren't connected"
      :too_long(needed) =>
        "{@from} and {@to} are connected, but it takes {needed} nodes to show how"
      :crowded_out => "{@from} and {@to} are connected, but other paths used up the budget"
    }
  }
}

// The gaps between each pair of query nodes, in the query's order.
pub fn find_gaps(graph: Graph, question: Question, shown: Set<Node>) -> List<Gap> {
  groups = graph.groups_within(shown, question.query)
  var gaps = List<Gap>()
  for at, from in question.query {
    apart = question.query[at + 1..].filter(to => groups[to] != groups[from])
    if apart.is_empty() { continue }

    sizes = shortest_path_sizes(graph, question, from)
    for to in apart {
      reason = reason_for(sizes[to], question.budget)
      gaps.push(Gap { from: graph.name(from), to: graph.name(to), reason })
    }
  }

  gaps
}

fn reason_for(shortest: Int?, budget: Int) -> Reason {
  needed = shortest else return :unconnected
  if needed > budget { :too_long(needed) } else { :crowded_out }
}

// For each node, the fewest nodes on a path to it from `start` that avoids the excluded ones.
fn shortest_path_sizes(graph: Graph, question: Question, start: Node) -> List<Int?> {
  var sizes = List<Int?>.filled(question.roles.size, none), queue = Deque<(Node, Int)>()
  sizes[start] = 1
  queue.push_back((start, 1))
  while queue.pop_front() is some((node, size)) {
    for next in graph.neighbors(node) {
      if sizes[next] is none and question.roles[next] is not :excluded {
        sizes[next] = size + 1
        queue.push_back((Int(next), size + 1))
      }
    }
  }

  sizes
}
