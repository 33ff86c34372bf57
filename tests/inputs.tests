// How the edges and names that a caller supplies are read.

import connect { Connection, Edge, Gap, Graph, explain }
import ./helpers/sketches { graph_of, strengths_of }

test "repeated edges add up, a repeated query node counts once, and a self-edge adds nothing" {
  answer = explain(graph_of("a-x x-a=2 x-x=50 x-b"), ["b", "a", "b"], 3)
  expect answer.nodes == ["b", "x", "a"] and strengths_of(answer) == "b-x-a (0.75)"
  expect answer.edges == [Edge { from: "b", to: "x" }, Edge { from: "x", to: "a", weight: 3.0 }]
}

test "names are compared exactly, and may be empty" {
  edges = [Edge { from: "a", to: "" }, Edge { from: "", to: "a " }, Edge { from: "A", to: "A" }]
  answer = explain(Graph.new(edges), ["a", "a ", "A"], 3, excluded: [" "])
  expect answer.paths == [Connection { nodes: ["a", "", "a "], strength: 0.5 }]
  expect answer.gaps == [
    Gap { from: "a", to: "A", reason: :unconnected },
    Gap { from: "a ", to: "A", reason: :unconnected },
  ]
}
