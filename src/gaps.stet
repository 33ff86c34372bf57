// Says why two query nodes aren't joined in the subgraph that's shown.

part proofs/gaps

import ./groups { groups_within, joins }
import ./question { Question }
import ./walks { Walk, are_connected, fit_in }
import ./weighted { Graph, Node }

// Two query nodes that the subgraph doesn't join.
pub data Gap { from: Text, to: Text, reason: Reason }

pub type Reason =
  // Every path between them, if there is any, has an excluded node.
  | unconnected
  // Their shortest path has this many nodes, counting its ends, which is more than the budget.
  | too_long(Int)
  // A path between them fits the budget, but other query nodes' paths took the room.
  | crowded_out

Gap is Shown {
  fn text(self) -> Text {
    match @reason {
      :unconnected => "{@from} and {@to} aren't connected"
      :too_long(needed) =>
        "{@from} and {@to} are connected, but it takes {needed} nodes to show how"
      :crowded_out => "{@from} and {@to} are connected, but other paths used up the budget"
    }
  }
}

pub spec fn Gap.has_true_reason(self, graph: Graph, budget: Int, excluded: [Text]) -> Bool {
  match @reason {
    :unconnected => not are_connected(graph, @from, @to, excluded)
    :too_long(needed) => needed > budget
      and fit_in(needed, graph, @from, @to, excluded)
      and not fit_in(needed - 1, graph, @from, @to, excluded)
    :crowded_out => fit_in(budget, graph, @from, @to, excluded)
  }
}

// The gaps between each pair of query nodes, in the query's order.
pub fn find_gaps(graph: Graph, question: Question, shown: Set<Node>) -> List<Gap> {
  proved require question.is_about(graph)
  claim every gap in result {
    gap.has_true_reason(graph, question.budget, question.excluded)
  }

  labels = groups_within(graph, shown, question.query)
  var gaps = List<Gap>()
  for at, from in question.query {
    apart = question.query[at + 1..].filter(to => labels[to] != labels[from])
    if apart.is_empty() { continue }

    sizes = shortest_path_sizes(graph, question, from)
    for to in apart { gaps.push(gap_between(graph, question, from, to, sizes)) }
  }

  gaps
}

fn gap_between(graph: Graph, question: Question, from: Node, to: Node, sizes: [Int?]) -> Gap {
  proved require question.is_about(graph), are_shortest(graph, question, from, sizes)
  claim graph.names.position(result.from) == from and graph.names.position(result.to) == to
  claim result.has_true_reason(graph, question.budget, question.excluded)

  gap = Gap {
    from: graph.name(from),
    to: graph.name(to),
    reason: reason_for(sizes[to], question.budget),
  }

  proof sizes_are_exact(graph, question, sizes, gap.from, gap.to)
  gap
}

fn reason_for(shortest: Int?, budget: Int) -> Reason {
  needed = shortest else return :unconnected
  if needed > budget { :too_long(needed) } else { :crowded_out }
}

// For each node, the fewest nodes on a path to it from `start` that avoids the excluded ones.
fn shortest_path_sizes(graph: Graph, question: Question, start: Node) -> List<Int?> {
  proved require question.allows(start)
  claim are_shortest(graph, question, start, result)

  var sizes = List<Int?>.filled(question.roles.size, none), frontier: List<Node> = [start], size = 1
  sizes[start] = size
  while not frontier.is_empty() {
    invariant every node, found in sizes {
      if found is some(n) {
        n <= size
          and ((n == size and frontier.has(node)) or is_expanded(graph, question, sizes, node, n))
      }
    }

    invariant is_grounded(graph, question, start, sizes)
    invariant size >= 1 and every node in frontier { sizes.get(node) == some(some(size)) }

    frontier = expand(graph, question, frontier, size + 1, edit sizes)
    size += 1
  }

  sizes
}

// Gives `size` to each neighbor of the frontier that has none yet, and returns those neighbors.
fn expand(
  graph: Graph,
  question: Question,
  frontier: [Node],
  size: Int,
  edit sizes: List<Int?>,
) -> List<Node> {
  claim only_filled(old sizes, sizes, result, size)
  claim has_seen_around(graph, question, sizes, frontier)
  claim every node in result {
    sizes.get(node) == some(some(size)) and follows(graph, question, frontier, node)
  }

  var reached = List<Node>()
  for node in frontier {
    neighbors = graph.neighbors(node)
    for at, next in neighbors {
      invariant only_filled(old sizes, sizes, reached, size)
      invariant every found in reached {
        sizes.get(found) == some(some(size)) and follows(graph, question, frontier, found)
      }

      invariant every seen in neighbors[..at] { is_seen(question, sizes, seen) }

      if sizes[next] is none and question.roles[next] is not :excluded {
        sizes[next] = size
        reached.push(next)
      }
    }
  }

  reached
}
