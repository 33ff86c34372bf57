// Graphs that are made of chains, for the scripts and the tests.

import connect { Edge }

// Edges that lead from one node to another by way of `inner` nodes of their own.
pub fn chain(from: Str, to: Str, name: Str, inner: Int, weight: F64 = 1.0) -> List<Edge> {
  nodes: List<Text> = [from] + List.filled_by(inner, at => "{name}.{at}") + [to]
  List.filled_by(inner + 1, at => Edge { from: nodes[at], to: nodes[at + 1], weight })
}

// Two chains from a to b. However long they are, each is as strong as its edges' weight times the
// same power of a half.
pub fn two_chains(inner: Int, first_weight: F64, second_weight: F64) -> List<Edge> {
  chain("a", "b", "first", inner, first_weight) + chain("a", "b", "second", inner, second_weight)
}

// Two chains whose edges weigh `scale`. The first begins with an edge that's heavier by
// `head_start`, and its inner nodes have leaves that weigh 2 parts in 10^8 between them. It gains
// half of the one and loses half of the other, so it wins if its head start is over 20e-9.
pub fn rival_chains(inner: Int, scale: F64, head_start: F64) -> List<Edge> {
  var edges = two_chains(inner, scale, scale)
  edges[0].weight *= 1.0 + head_start
  for at in 0..inner {
    edges.push(Edge { from: "first.{at}", to: "leaf.{at}", weight: scale * (2e-8 / F64(inner)) })
  }

  edges
}
