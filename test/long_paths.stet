// Compares two paths of a million nodes, which is too many for a plain test.

import connect { Edge, Graph }

const inner = 999_998

// Two chains from a to b, whose edges weigh `scale`. The first begins with an edge that's heavier
// by `head_start`, and its inner nodes have leaves that weigh 2 parts in 10^8 between them.
fn rival_chains(scale: F64, head_start: F64) -> Graph {
  var edges = List<Edge>()
  for name in ["first", "second"] {
    nodes: List<Text> = ["a"] + List.filled_by(inner, at => "{name}.{at}") + ["b"]
    for at in 0..=inner {
      edges.push(Edge { from: nodes[at], to: nodes[at + 1], weight: scale })
    }
  }

  edges[0].weight *= 1.0 + head_start
  for at in 0..inner {
    edges.push(Edge { from: "first.{at}", to: "leaf.{at}", weight: scale * (2e-8 / F64(inner)) })
  }

  Graph.new(edges)
}

fn main() -> u8 {
  // The first chain gains half of its head start, and loses half of what it leaks.
  for (scale, head_start, winner) in [(1.0, 17e-9, "second.0"), (0.7e300, 23e-9, "first.0")] {
    graph = rival_chains(scale, head_start)
    for join_first in [false, true] {
      answer = connect.explain(graph, ["a", "b"], inner + 2, join_first: join_first)
      if answer.nodes.size != inner + 2 or answer.nodes[1] != winner {
        Log.line("the path by way of {winner} should have won, with join_first: {join_first}")
        return 1
      }
    }
  }

  0
}
