// Which graphs and questions are refused, in what words, and which fault is named if there are
// several.

import connect { Edge, Graph, GraphError, QuestionError, explain }
import ./helpers/sketches { fading_paths, graph_of, readme_graph }

test "a weight has to be finite and above 0" {
  weight = each(0.0, -1.0, F64.infinity(), 0.0 / 0.0)
  edges = [Edge { from: "a", to: "b" }, Edge { from: "b", to: "c", weight }]
  expect Graph.new(edges) fails :bad_weight(Edge { to: "c", .. })
}

test "weights whose sum overflows are refused" {
  edges = [
    Edge { from: "a", to: "b", weight: F64.max_value() },
    Edge { from: "b", to: "c", weight: F64.max_value() },
  ]
  expect Graph.new(edges) fails :total_weight_overflows("b")
}

expect "{GraphError.bad_weight(Edge { from: "a", to: "b", weight: -2.0 })}"
  == "the edge from a to b needs a finite weight above 0, not -2"

fn graph_refusal(sketch: Str) -> Text? {
  _ = graph_of(sketch) catch e { return "{e}" }
  none
}

test "a graph is refused for a bad weight before a total that overflows" {
  expect graph_refusal("a-b=1e308 b-a=1e308") == "the weights at a add up to more than an F64 holds"
  expect graph_refusal("a-b=1e308 b-a=1e308 c-c=0")
    == "the edge from c to c needs a finite weight above 0, not 0"
}

test "a question needs two different nodes that are known and allowed, and a budget of 0 or more" {
  graph = graph_of("a-b c-d")
  expect explain(graph, [], 5) fails :too_few_query_nodes
  expect explain(graph, ["a", "a"], 5) fails :too_few_query_nodes
  expect explain(graph, ["a", "nobody"], 5) fails :unknown_query_node("nobody")
  expect explain(graph, ["a", "b"], 5, ["b"]) fails :excluded_query_node("b")
  expect explain(graph, ["a", "b"], -1) fails :negative_budget
}

fn refusal(graph: Graph, query: [Text], budget: Int, excluded: [Text] = []) -> Text? {
  _ = explain(graph, query, budget, excluded) catch e { return "{e}" }
  none
}

test "a refusal says what's wrong with the question" {
  graph = graph_of("a-b c-c")
  expect refusal(graph, ["a", "a"], 5) == "a query needs at least two different nodes"
  expect refusal(graph, ["a", "B"], 5) == "the query node B isn't in the graph"
  expect refusal(graph, ["a", "b"], 5, ["b"]) == "the query node b is also excluded"
  expect refusal(graph, ["a", "b"], Int.min_value()) == "the budget can't be negative"

  // These are odd but valid: a repeat, a node with no edges, no room and an unknown exclusion.
  expect refusal(graph, ["c", "c", "a"], 0, ["nobody"]) is none
}

test "a question is refused for its budget first, and then for its first bad query node" {
  graph = readme_graph()
  expect explain(graph, ["Ada", "Nobody"], -1) fails :negative_budget
  expect explain(graph, ["Nobody"], 5) fails :unknown_query_node("Nobody")
  expect explain(graph, ["Mary", "Nobody"], 5, ["Mary"]) fails :excluded_query_node("Mary")
  expect explain(graph, ["Nobody", "Mary"], 5, ["Mary"]) fails :unknown_query_node("Nobody")
}

test "at most eight different query nodes are joined first, and other errors come before that" {
  nine = List.filled_by(9, at => "n{at + 1}")
  graph = graph_of(nine.join("-"))
  expect explain(graph, nine, 9, join_first: true) fails :too_many_query_nodes
  expect explain(graph, nine, 9).nodes.size == 9
  expect explain(graph, nine + ["n0"], 9, join_first: true) fails :unknown_query_node("n0")
  expect explain(graph, nine, 9, ["n9"], join_first: true) fails :excluded_query_node("n9")
  expect explain(graph, nine, -1, join_first: true) fails :negative_budget

  eight = explain(graph, nine[..8] + ["n1"], 8, join_first: true)
  expect eight.nodes.size == 8 and eight.gaps.is_empty()
}

expect "{QuestionError.too_many_query_nodes}"
  == "at most 8 different query nodes can be joined first"

test "a cutoff has to be a number from 0 to 1, and other errors come before that" {
  cutoff = each(-0.1, 1.5, F64.infinity(), 0.0 / 0.0, -F64.from_bits(1), 1.0 + F64.epsilon())
  graph = fading_paths()
  expect explain(graph, ["A", "B"], each(0, 10), cutoff: cutoff) fails :bad_cutoff
  expect explain(graph, ["A", "Z"], 10, cutoff: cutoff) fails :unknown_query_node("Z")
  expect explain(graph, ["A", "B"], 10, ["B"], cutoff: cutoff) fails :excluded_query_node("B")
  expect explain(graph, ["A", "A"], 10, cutoff: cutoff) fails :too_few_query_nodes
  expect explain(graph, ["A", "B"], -1, cutoff: cutoff) fails :negative_budget

  nine = List.filled_by(9, at => "n{at}")
  row = graph_of(nine.join("-"))
  expect explain(row, nine, 9, join_first: true, cutoff: cutoff) fails :too_many_query_nodes
}

expect "{QuestionError.bad_cutoff}" == "the cutoff has to be a number from 0 to 1"
