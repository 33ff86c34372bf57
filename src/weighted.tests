import ./costs { halving_cost }

fn edge(from: Str, to: Str, weight: F64 = 1.0) -> Edge { Edge { from, to, weight } }

test "edges between the same nodes add up, whichever way they point" {
  graph = Graph.new([edge("a", "b", 2.0), edge("b", "a", 3.0), edge("b", "c")])
  expect graph.weight(0, 1) == 5.0 and graph.weight(1, 0) == 5.0
  expect graph.weight(0, 2) is none
  expect graph.neighbors(1).sorted() == [0, 2]
}

test "an edge from a node to itself only makes the node known" {
  graph = Graph.new([edge("a", "b"), edge("b", "b", 9.0), edge("b", "c"), edge("d", "d")])
  expect graph.strength([0, 1, 2]) == 0.5
  expect graph.names.has("d") and graph.neighbors(3).is_empty()
}

test "a path is discounted by the nodes on its way, and not by its ends" {
  graph = Graph.new([edge("a", "b", 2.0), edge("b", "c"), edge("b", "d", 5.0), edge("a", "e", 7.0)])
  expect graph.strength([0, 1]) == 2.0
  expect graph.strength([0, 1, 2]) == 0.25 and graph.strength([2, 1, 0]) == 0.25
}

expect Graph.new([]).names.is_empty()

test "weights that are too light to change a total one at a time still add to a step's cost" {
  leaves = List.filled_by(1000, at => edge("b", "{at}", 1e-16))
  graph = Graph.new([edge("a", "b"), edge("b", "c")] + leaves)
  expect (Int(graph.step_costs(1)[0]) - scaled_log(2.0 + 1e-13)).abs() <= 1
}

test "a step can cost all the way from the heaviest weight to the lightest" {
  heaviest = F64.max_value()
  lightest = F64.from_bits(1)
  almost_too_much = List.filled_by(9, at => edge("b", "{at}", heaviest * 2e-17))
  graph = Graph.new([edge("a", "b", heaviest), edge("b", "c", lightest)] + almost_too_much)
  expect graph.step_costs(1)[0] == 0
  expect (i128(graph.step_costs(1)[1]) - i128(1024 + 1074) * halving_cost).abs() <= 1
}
