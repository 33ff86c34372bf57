// Times questions whose paths go out along a line of nodes, and have to come back by the others.

import connect { Edge, Explanation, Graph }
import ./measures { check }
import ./shapes { band }

fn ask(edges: [Edge], query: [Int], budget: Int) -> Explanation {
  graph = Graph.new(edges)
  start = Clock.monotonic()
  answer = connect.explain(graph, query.map(node => "{node}"), budget)
  check(Clock.monotonic() - start < 10s, "{query} on {edges.size} edges takes under 10 s")
  answer
}

fn main() {
  answer = ask(band(100), [0, 1], 90)
  check(answer.nodes == List.filled_by(90, node => "{node}"), "the first 90 nodes are shown")
  check(answer.paths.size == 89, "each path after the first brings one node")
  for at, path in answer.paths {
    nodes = List.filled_by(at + 2, node => node)
    expected = nodes.filter(node => node % 2 == 0) + nodes.filter(node => node % 2 == 1).reversed()
    check(path.nodes == expected.map(node => "{node}"), "path {at} goes up evens and down odds")
  }
}
