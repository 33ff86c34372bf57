// Joins the ends of long graphs of 100,000 edges, with budgets that are enough for the shortest
// path and too little for the strongest.

import connect { Edge, Explanation, Graph }
import random
import ./measures { check, peak_memory }
import ./shapes { band, ends, line, names, row }

// A cutoff of 1 leaves out the spending of what joining leaves.
fn ask(
  edges: [Edge],
  query: [Int],
  budget: Int,
  join_first: Bool = true,
  cutoff: F64 = 0.0,
) -> Explanation {
  graph = Graph.new(edges)
  start = Clock.monotonic()
  answer = connect.explain(graph, names(query), budget, [], join_first, cutoff)
  check(Clock.monotonic() - start < 10s, "{query} with budget {budget} takes under 10 s")
  check(peak_memory() < 1_000_000_000, "{query} with budget {budget} takes under 1 GB")
  check(answer.gaps.is_empty(), "{query} with budget {budget} has no gap")
  answer
}

fn fill_budget(edges: [Edge], query: [Int], budget: Int, direct_edges: Int) {
  answer = ask(edges, query, budget)
  check(answer.nodes.size == budget, "budget {budget} is filled")
  check(answer.paths.size == direct_edges + 1, "budget {budget} has {direct_edges + 1} paths")
  check(answer.paths.count(path => path.nodes.size > 2) == 1, "budget {budget} has one long path")
}

// Longer edges are weaker, so each node that the budget has to spare makes a stronger path.
fn ask_about_drawn_line(seed: Int) {
  var rng = random.new(seed)
  (reach, power, noise) = (3 + rng.below(12), 1.5 + rng.float(), F64(rng.below(3)))
  node_count = 100_000 / reach
  edges = line(node_count, reach, distance => {
    F64(0.25).pow(F64(distance).pow(power)) * (1.0 + noise * rng.float())
  })

  scattered = List.filled_by(8, _ => rng.below(node_count))
  budget = node_count / reach + 20 + rng.below(3000)
  _ = ask(edges, if seed % 2 == 0 { ends(node_count) } else { scattered }, budget, cutoff: 1.0)
}

fn main() {
  for seed in 0..8 { ask_about_drawn_line(seed) }
  for budget in [257, 500, 1000] { fill_budget(band(5000), ends(5000), budget, 12) }
  for budget in [25_004, 26_000] { fill_budget(row(50_000), ends(50_000), budget, 10) }

  // The first path has the same choices to make without joining first.
  for (edges, last, budget) in [(band(5000), 4999, 500), (row(50_000), 49_999, 26_000)] {
    answer = ask(edges, [0, last], budget, join_first: false)
    check(answer.paths.size == 1 and answer.nodes.size == budget, "one path fills budget {budget}")
  }
}
