// Says why two query nodes aren't joined in the subgraph that's shown.

part proofs/gaps

import ./question { Question }
import ./weighted { Graph, Node }

// Two query nodes that the subgraph doesn't join.
pub data Gap { from: Text, to: Text, reason: Reason }

pub type Reason =
  // Every path between them, if there is any, has an excluded node.
  | unconnected
  // Their shortest path has this many nodes, counting its ends, which is more than the budget.
  | too_long(Int)
  // A path between them fits the budget, but other query nodes' paths took the room.
  | crowded_out

Gap is Shown {
  fn text(self) -> Text {
    match @reason {
      :unconnected => "{@from} and {@to} aren't connected"
      :too_long(needed) =>
        "{@from} and {@to} are connected, but it takes {needed} nodes to show how"
      :crowded_out => "{@from} and {@to} are connected, but other paths used up the budget"
    }
  }
}

// The gaps between each pair of query nodes, in the query's order.
pub fn find_gaps(graph: Graph, question: Question, shown: Set<Node>) -> List<Gap> {
  groups = graph.groups_within(shown, question.query)
  var gaps = List<Gap>()
  for at, from in question.query {
    apart = question.query[at + 1..].filter(to => groups[to] != groups[from])
    if apart.is_empty() { continue }

    sizes = shortest_path_sizes(graph, question, from)
    for to in apart {
      reason = reason_for(sizes[to], question.budget)
      gaps.push(Gap { from: graph.name(from), to: graph.name(to), reason })
    }
  }

  gaps
}

fn reason_for(shortest: Int?, budget: Int) -> Reason {
  needed = shortest else return :unconnected
  if needed > budget { :too_long(needed) } else { :crowded_out }
}

// For each node, the fewest nodes on a path to it from `start` that avoids the excluded ones.
fn shortest_path_sizes(graph: Graph, question: Question, start: Node) -> List<Int?> {
  claim is_complete(graph, question, result) and result.get(start) == some(some(1))

  var sizes = List<Int?>.filled(question.roles.size, none), frontier: List<Node> = [start], size = 1
  sizes[start] = size
  while not frontier.is_empty() {
    invariant every node, found in sizes {
      if found is some(n) {
        n <= size
          and ((n == size and frontier.has(node)) or is_expanded(graph, question, sizes, node, n))
      }
    }

    frontier = expand(graph, question, frontier, size + 1, edit sizes)
    size += 1
  }

  sizes
}

// Gives `size` to each neighbor of the frontier that has none yet, and returns those neighbors.
fn expand(
  graph: Graph,
  question: Question,
  frontier: [Node],
  size: Int,
  edit sizes: List<Int?>,
) -> List<Node> {
  claim only_filled(old sizes, sizes, result, size)
  claim has_seen_around(graph, question, sizes, frontier)

  var reached = List<Node>()
  for node in frontier {
    neighbors = graph.neighbors(node)
    for at, next in neighbors {
      invariant only_filled(old sizes, sizes, reached, size)
      invariant every seen in neighbors[..at] { is_seen(question, sizes, seen) }

      if sizes[next] is none and question.roles[next] is not :excluded {
        sizes[next] = size
        reached.push(next)
      }
    }
  }

  reached
}
