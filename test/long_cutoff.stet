// Compares a path of a million nodes with a cutoff, which is too many for a plain test.

import connect { Graph }
import ./chains { two_chains }
import ./measures { check }

const inner = 999_998
const scale = 0.7e300

fn main() {
  graph = Graph.new(two_chains(inner, scale, 0.3 * scale))
  for (cutoff, expected) in [(0.3, 2), (0.3 * (1.0 + 2e-9), 1)] {
    answer = connect.explain(graph, ["a", "b"], 2 * inner + 2, cutoff: cutoff)
    check(answer.paths.size == expected, "a cutoff of {cutoff} leaves {expected} of the two paths")
  }
}
