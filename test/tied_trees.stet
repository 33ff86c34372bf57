// Measures the memory that joining first takes, on drawn graphs where many trees are equally small.

import connect { Edge, Graph }
import random
import ./measures { check, peak_memory }
import ./shapes { edge }

const node_count = 20_000

// Each of the query nodes 0 to 7 is a hub, or has a chain to one. The other nodes make short
// chains, whose nodes share out the edges to most of the hubs.
fn crowd(seed: Int) -> Graph {
  var rng = random.new(seed), edges = List<Edge>()
  (first_hub, chain, spread) = (8 * (seed % 3), 1 + seed % 2, 1 + rng.below(9))
  for node in 0..first_hub { edges.push(edge(node, node + 8)) }
  for first in first_hub + 8..=node_count - chain by chain {
    for node in first + 1..first + chain { edges.push(edge(node - 1, node)) }
    for hub in first_hub..first_hub + 8 {
      if rng.below(50) > 0 {
        edges.push(edge(first + hub % chain, hub, F64(1 + rng.below(spread))))
      }
    }
  }

  Graph.new(edges)
}

fn main() {
  graphs = List.filled_by(6, crowd)
  query = List.filled_by(8, node => "{node}")
  limit = peak_memory() + 3000 * node_count
  for seed, graph in graphs {
    answer = connect.explain(graph, query, 0, join_first: true)
    check(answer.budget_needed is not none, "graph {seed} needs a smallest set")
    check(peak_memory() <= limit, "graph {seed} takes at most 3,000 bytes a node")
  }
}
