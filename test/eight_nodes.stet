// Joins eight query nodes on 100,000 edges, with budgets so tight that joining has to start over.

import connect { Edge, Graph }
import ./measures { check }
import ./shapes { fan, grid, names }

// They take under 2 s each. The rest is for a slow or busy machine.
const time_limit = 20s

// Returns the nodes of the answer at `needed`, which has to be the smallest budget for a whole one.
fn join(edges: [Edge], query: [Int], needed: Int) -> List<Text> {
  graph = Graph.new(edges)
  start = Clock.monotonic()
  short = connect.explain(graph, names(query), needed - 1, join_first: true)
  whole = connect.explain(graph, names(query), needed, join_first: true)
  check(Clock.monotonic() - start <= time_limit * 2, "joining {query} is quick enough")
  check(short.budget_needed == needed and not short.gaps.is_empty(), "{query} needs {needed} nodes")
  check(whole.gaps.is_empty(), "{query} is whole with budget {needed}")
  whole.nodes
}

fn main() {
  // Each of 12,500 nodes makes a smallest tree, and that of 5000 is the strongest.
  rivals = fan(12_508, node => if node == 5000 { 3.0 } else { 2.0 })
  check(join(rivals, List.filled_by(8, node => node), 9).has("5000"), "the strongest tree is taken")

  // Nodes on a diagonal are joined by any staircase from the first to the last.
  _ = join(grid(224, 224, 20), List.filled_by(8, at => at * 30 * 225), 2 * 210 + 1)
}
