// README.md's examples. The tests of each rule are in a file of their own in tests/.

import ./tests/helpers/sketches { paths_of, readme_graph, strengths_of }

test "README.md's first example goes through the Engine, and then through London" {
  query: List<Text> = ["Ada", "Charles"]
  expect strengths_of(explain(readme_graph(), query, 3)) == "Ada-Engine-Charles (1.5)"
  expect paths_of(explain(readme_graph(), query, 4)) == "Ada-Engine-Charles Ada-London-Charles"
  expect paths_of(explain(readme_graph(), query, 3, excluded: ["Engine"])) == "Ada-London-Charles"
}

test "README.md's example of joining first falls short with 3 nodes, and is whole with 4" {
  query: List<Text> = ["Ada", "Charles", "Mary"]
  short = explain(readme_graph(), query, 3, join_first: true)
  expect strengths_of(short) == "Ada-Engine-Charles (1.5)" and short.budget_needed == 4
  expect short.gaps == [
    Gap { from: "Ada", to: "Mary", reason: :crowded_out },
    Gap { from: "Charles", to: "Mary", reason: :crowded_out },
  ]

  whole = explain(readme_graph(), query, 4, join_first: true)
  expect whole.nodes.sorted() == ["Ada", "Charles", "London", "Mary"]
  expect paths_of(whole) == "Ada-London-Charles Ada-London-Mary"
  expect whole.paths.map(path => path.strength) == [1.0 / 3.0, 1.0 / 3.0]
  expect whole.gaps.is_empty() and whole.budget_needed is none
}

test "README.md's example of a cutoff keeps the path through London at 0.2, and not at 0.25" {
  (cutoff, paths) =
    each((0.2, "Ada-Engine-Charles Ada-London-Charles"), (0.25, "Ada-Engine-Charles"))
  expect paths_of(explain(readme_graph(), ["Ada", "Charles"], 20, cutoff: cutoff)) == paths
}
