// Compares two paths of a million nodes, which is too many for a plain test.

import connect { Graph }
import ./chains { rival_chains }
import ./measures { check }

const inner = 999_998

fn main() {
  for (scale, head_start, winner) in [(1.0, 17e-9, "second.0"), (0.7e300, 23e-9, "first.0")] {
    graph = Graph.new(rival_chains(inner, scale, head_start))
    for join_first in [false, true] {
      answer = connect.explain(graph, ["a", "b"], inner + 2, join_first: join_first)
      check(
        answer.nodes.size == inner + 2 and answer.nodes[1] == winner,
        "the path by way of {winner} wins, with join_first: {join_first}",
      )
    }
  }
}
