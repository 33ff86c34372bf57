// Joins the ends of long graphs of 100,000 edges, with budgets that are enough for the shortest
// path and too little for the strongest.

import connect { Edge, Explanation, Graph }
import ./measures { check, peak_memory }
import ./shapes { band, ends, row }

fn ask(edges: [Edge], query: [Int], budget: Int) -> Explanation {
  graph = Graph.new(edges)
  start = Clock.monotonic()
  answer = connect.explain(graph, query.map(node => "{node}"), budget, join_first: true)
  check(Clock.monotonic() - start < 10s, "{query} with budget {budget} takes under 10 s")
  check(peak_memory() < 1_000_000_000, "{query} with budget {budget} takes under 1 GB")
  check(answer.gaps.is_empty(), "{query} with budget {budget} has no gap")
  answer
}

fn fill_budget(edges: [Edge], query: [Int], budget: Int, direct_edges: Int) {
  answer = ask(edges, query, budget)
  check(answer.nodes.size == budget, "budget {budget} is filled")
  check(answer.paths.size == direct_edges + 1, "budget {budget} has {direct_edges + 1} paths")
  check(answer.paths.count(path => path.nodes.size > 2) == 1, "budget {budget} has one long path")
}

fn main() {
  for budget in [257, 500, 1000] { fill_budget(band(5000), ends(5000), budget, 12) }
  for budget in [25_004, 26_000] { fill_budget(row(50_000), ends(50_000), budget, 10) }
}
