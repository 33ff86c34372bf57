// Says why two query nodes aren't joined in the subgraph that's shown.

part proofs/gaps

import ./groups { groups_within, joins }
import ./question { Question }
import ./walks { Walk, are_connected, fit_in }
import ./weighted { Graph, Node }

// Two query nodes that the subgraph doesn't join.
pub data Gap { from: Text, to: Text, reason: Reason }

pub type Reason =
  // Every path between them, if there is any, has an excluded node.
  | unconnected
  // Their shortest path has this many nodes, counting its ends, which is more than the budget.
  | too_long(Int)
  // A path between them fits the budget, but other query nodes' paths took the room, or the cutoff
  // stopped the spending first.
  | crowded_out

Gap is Shown {
  fn text(self) -> Text {
    match @reason {
      :unconnected => "{@from} and {@to} aren't connected"
      :too_long(needed) =>
        "{@from} and {@to} are connected, but it takes {needed} nodes to show how"
      :crowded_out =>
        "{@from} and {@to} are connected, but the budget or the cutoff left their path out"
    }
  }
}

// The gaps between each pair of query nodes, in the query's order.
pub fn find_gaps(graph: Graph, question: Question, shown: Set<Node>) -> List<Gap> {
  proved require question.is_about(graph)
  claim every gap in result { is_real(graph, question, shown, gap) }
  claim every a in question.query {
    every b in question.query {
      a == b or is_covered(graph, shown, result, a, b) or is_covered(graph, shown, result, b, a)
    }
  }

  labels = groups_within(graph, shown, question.query)
  var gaps = List<Gap>()
  for at, from in question.query {
    // Each earlier query node is joined to every later one, or has a gap with it.
    invariant every i in 0..at {
      every j in i + 1..question.query.size {
        is_covered(graph, shown, gaps, question.query[i], question.query[j])
      }
    }

    apart = question.query[at + 1..].filter(to => labels[to] != labels[from])
    prove every to in question.query[at + 1..] { to != from }
    prove every to in apart {
      question.asks_about(to) and to != from and not joins(graph, shown, from, to)
    }

    if not apart.is_empty() { gaps.append(gaps_from(graph, question, from, apart)) }
  }

  gaps
}

fn gaps_from(graph: Graph, question: Question, from: Node, targets: [Node]) -> List<Gap> {
  proved require question.is_about(graph), question.allows(from)
  claim every to in targets { has_gap(graph, result, from, to) }
  claim every gap in result {
    graph.number(gap.from) == from
      and targets.has(graph.number(gap.to))
      and gap.has_true_reason(graph, question.budget, question.excluded)
  }

  sizes = shortest_path_sizes(graph, question, from)
  var gaps = List<Gap>()
  for to in targets {
    reason = reason_for(sizes[to], question.budget)
    gap = Gap { from: graph.name(from), to: graph.name(to), reason }
    proof sizes_are_exact(graph, question, sizes, gap.from, gap.to)
    gaps.push(gap)
  }

  gaps
}

fn reason_for(shortest: Int?, budget: Int) -> Reason {
  needed = shortest else return :unconnected
  if needed > budget { :too_long(needed) } else { :crowded_out }
}

// For each node, the fewest nodes on a path to it from `start` that avoids the excluded ones.
fn shortest_path_sizes(graph: Graph, question: Question, start: Node) -> List<Int?> {
  proved require question.allows(start)
  claim are_shortest(graph, question, start, result)

  var sizes = List<Int?>.filled(question.roles.size, none), frontier: List<Node> = [start], size = 1
  sizes[start] = size
  while not frontier.is_empty() {
    invariant every node, found in sizes {
      if found is some(n) {
        n <= size
          and ((n == size and frontier.has(node)) or is_expanded(graph, question, sizes, node, n))
      }
    }

    invariant is_grounded(graph, question, start, sizes)
    invariant size >= 1 and every node in frontier { sizes.get(node) == some(some(size)) }

    frontier = expand(graph, question, frontier, size + 1, edit sizes)
    size += 1
  }

  sizes
}

// Gives `size` to each neighbor of the frontier that has none yet, and returns those neighbors.
fn expand(
  graph: Graph,
  question: Question,
  frontier: [Node],
  size: Int,
  edit sizes: List<Int?>,
) -> List<Node> {
  claim only_filled(old sizes, sizes, result, size)
  claim has_seen_around(graph, question, sizes, frontier)
  claim every node in result {
    sizes.get(node) == some(some(size)) and follows(graph, question, frontier, node)
  }

  var reached = List<Node>()
  for node in frontier {
    neighbors = graph.neighbors(node)
    for at, next in neighbors {
      invariant every seen in neighbors[..at] { is_seen(question, sizes, seen) }

      if sizes[next] is none and question.roles[next] is not :excluded {
        sizes[next] = size
        reached.push(next)
      }
    }
  }

  reached
}

// The claims above are written in these terms.

pub spec fn Gap.is_between(self, a: Text, b: Text) -> Bool {
  (@from == a and @to == b) or (@from == b and @to == a)
}

pub spec fn Gap.has_true_reason(self, graph: Graph, budget: Int, excluded: [Text]) -> Bool {
  opaque
  match @reason {
    :unconnected => not are_connected(graph, @from, @to, excluded)
    :too_long(needed) => needed > budget
      and fit_in(needed, graph, @from, @to, excluded)
      and not fit_in(needed - 1, graph, @from, @to, excluded)
    :crowded_out => fit_in(budget, graph, @from, @to, excluded)
  }
}

// Whether a gap is between two query nodes that the subgraph doesn't join, and says why.
pub spec fn is_real(graph: Graph, question: Question, shown: Set<Node>, gap: Gap) -> Bool {
  (from, to) = (graph.number(gap.from), graph.number(gap.to))
  question.asks_about(from)
    and question.asks_about(to)
    and from != to
    and not joins(graph, shown, from, to)
    and gap.has_true_reason(graph, question.budget, question.excluded)
}

pub spec fn is_covered(graph: Graph, shown: Set<Node>, gaps: [Gap], from: Node, to: Node) -> Bool {
  joins(graph, shown, from, to) or has_gap(graph, gaps, from, to)
}

spec fn has_gap(graph: Graph, gaps: [Gap], from: Node, to: Node) -> Bool {
  any gap in gaps {
    graph.number(gap.from) == from and graph.number(gap.to) == to
  }
}
