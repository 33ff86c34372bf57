// Compares a path of a million nodes with a cutoff, which is too many for a plain test.

import connect { Edge, Graph }

const inner = 999_998

// Two chains from a to b. However long they are, and whatever their edges weigh, each is as strong
// as its weight times the same power of a half. So the second is 0.3 times as strong as the first.
fn two_chains(scale: F64) -> Graph {
  var edges = List<Edge>()
  for (name, weight) in [("first", scale), ("second", 0.3 * scale)] {
    nodes: List<Text> = ["a"] + List.filled_by(inner, at => "{name}.{at}") + ["b"]
    for at in 0..=inner {
      edges.push(Edge { from: nodes[at], to: nodes[at + 1], weight })
    }
  }

  Graph.new(edges)
}

fn main() -> u8 {
  graph = two_chains(0.7e300)
  for (cutoff, expected) in [(0.3, 2), (0.3 * (1.0 + 2e-9), 1)] {
    answer = connect.explain(graph, ["a", "b"], 2 * inner + 2, cutoff: cutoff)
    if answer.paths.size != expected {
      Log.line("a cutoff of {cutoff} should have left {expected} of the two paths")
      return 1
    }
  }

  0
}
