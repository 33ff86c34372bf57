// Joins eight query nodes on 100,000 edges, with budgets so tight that joining has to start over.

import connect { Edge, Graph }
import random

// They take under 2 s each. The rest is for a slow or busy machine.
const time_limit = 20s

fn edge(from: Int, to: Int, weight: Int) -> Edge {
  Edge { from: "{from}", to: "{to}", weight: F64(weight) }
}

// Each of 12,500 nodes links to all of 0 to 7, so each makes a smallest tree, and that of 5000 is
// the strongest. The strongest path is by way of -1, which leaves no room for any of them.
fn fan() -> List<Edge> {
  var edges: List<Edge> = [edge(0, -1, 1000), edge(-1, 1, 1000)]
  for node in 8..12_508 {
    for to in 0..8 {
      edges.push(edge(node, to, if node == 5000 { 3 } else { 2 }))
    }
  }

  edges
}

// It has 224 rows and columns, and its strongest paths wander.
fn grid() -> List<Edge> {
  var rng = random.new(1), edges = List<Edge>()
  for node in 0..224 * 224 {
    if node % 224 > 0 { edges.push(edge(node, node - 1, 1 << rng.below(20))) }
    if node >= 224 { edges.push(edge(node, node - 224, 1 << rng.below(20))) }
  }

  edges
}

// Returns the nodes of the answer at `needed`, which has to be the smallest budget for a whole one.
fn join(edges: [Edge], query: [Int], needed: Int) -> List<Text> {
  graph = Graph.new(edges)
  names = query.map(node => "{node}")
  start = Clock.monotonic()
  short = connect.explain(graph, names, needed - 1, join_first: true)
  whole = connect.explain(graph, names, needed, join_first: true)
  if Clock.monotonic() - start > time_limit * 2 { panic("joining took too long") }
  if short.budget_needed != needed or short.gaps.is_empty() { panic("the budget needed is wrong") }
  if not whole.gaps.is_empty() { panic("the answer isn't whole") }
  whole.nodes
}

fn main() {
  if not join(fan(), List.filled_by(8, node => node), 9).has("5000") {
    panic("the strongest tree wasn't taken")
  }

  // Nodes on a diagonal are joined by any staircase from the first to the last.
  _ = join(grid(), List.filled_by(8, at => at * 30 * 225), 2 * 210 + 1)
}
