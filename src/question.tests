import ./weighted { Edge }

fn ask(query: [Text], budget: Int = 5, excluded: [Text] = []) -> Question {
  graph = Graph.new([Edge { from: "a", to: "b" }, Edge { from: "c", to: "d" }])
  Question.new(graph, query, budget, excluded)
}

test "repeated query nodes count once, and unknown excluded nodes are harmless" {
  question = ask(["c", "a", "c"], excluded: ["b", "nobody"])
  expect question.query == [2, 0]
  expect question.roles == [:query, :excluded, :query, :ordinary]
}

expect ask([]) fails :too_few_query_nodes
expect ask(["a", "a"]) fails :too_few_query_nodes
expect ask(["a", "nobody"]) fails :unknown_query_node("nobody")
expect ask(["a", "b"], excluded: ["b"]) fails :excluded_query_node("b")
expect ask(["a", "b"], budget: -1) fails :negative_budget
