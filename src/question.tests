import ./weighted { Edge }

fn ask(query: [Text], excluded: [Text]) -> Question {
  graph = Graph.new([Edge { from: "a", to: "b" }, Edge { from: "c", to: "d" }])
  Question.new(graph, query, 5, excluded)
}

test "repeated query nodes count once, and unknown excluded nodes are harmless" {
  question = ask(["c", "a", "c"], excluded: ["b", "nobody"])
  expect question.query == [2, 0]
  expect question.roles == [:query, :excluded, :query, :ordinary]
}
