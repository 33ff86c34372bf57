// What an answer says about query nodes that it leaves apart. The model also checks the gaps of
// every answer that it judges.

import connect { Gap, Graph, explain }
import ./helpers/cases { Case, Family }
import ./helpers/model { all_paths, shortest }
import ./helpers/sketches { fading_paths, graph_of, paths_of, strengths_of }

test "being unconnected and being too far apart are told apart, at any budget" {
  graph = graph_of("a-x-y-b c-d")
  answer = explain(graph, ["a", "b", "c"], each(0..4))
  expect answer.nodes.is_empty() and answer.edges.is_empty() and answer.paths.is_empty()
  expect answer.gaps == [
    Gap { from: "a", to: "b", reason: :too_long(4) },
    Gap { from: "a", to: "c", reason: :unconnected },
    Gap { from: "b", to: "c", reason: :unconnected },
  ]

  expect "{answer.gaps[0]}" == "a and b are connected, but it takes 4 nodes to show how"
  expect "{answer.gaps[1]}" == "a and c aren't connected"
  expect explain(graph, ["a", "b"], 4).gaps.is_empty()
}

test "an exclusion can lengthen a connection or cut it" {
  graph = graph_of("a-x-b a-y-z-b")
  expect explain(graph, ["a", "b"], 3, ["x"]).gaps.map(gap => gap.reason) == [:too_long(4)]
  expect explain(graph, ["a", "b"], 3, ["x", "z"]).gaps.map(gap => gap.reason) == [:unconnected]
}

test "query nodes that are joined by way of a third leave no gap" {
  expect explain(graph_of("a-x-b-y-c"), ["a", "b", "c"], 5).gaps.is_empty()
}

test "a connection that lost its room to others isn't called too long" {
  answer = explain(graph_of("a-x-b=4 a-y-b=3 b-z-c"), ["a", "b", "c"], 5)
  expect paths_of(answer) == "a-x-b a-y-b"
  expect answer.gaps.map(gap => gap.reason) == [:crowded_out, :crowded_out]
  expect "{answer.gaps[1]}"
    == "b and c are connected, but the budget or the cutoff left their path out"
}

test "a pair that a cutoff leaves apart is crowded out" {
  answer = explain(fading_paths(), ["A", "B", "C"], 10, cutoff: 0.5)
  expect strengths_of(answer) == "A-x-B (2) A-y-B (1.5)"
  expect answer.gaps == [
    Gap { from: "A", to: "C", reason: :crowded_out },
    Gap { from: "B", to: "C", reason: :crowded_out },
  ]
}

test "a crowded-out gap names both the budget and the cutoff" {
  graph = graph_of("Ada-Engine-Charles=3 Ada-London-Charles Mary-London")
  query: List<Text> = ["Ada", "Charles", "Mary"]
  (budget, cutoff) = each((20, 0.5), (3, 0.0))
  answer = explain(graph, query, budget, cutoff: cutoff)
  expect strengths_of(answer) == "Ada-Engine-Charles (1.5)"
  expect answer.gaps.map(gap => "{gap}") == [
    "Ada and Mary are connected, but the budget or the cutoff left their path out",
    "Charles and Mary are connected, but the budget or the cutoff left their path out",
  ]

  expect "{explain(graph, query, 2, cutoff: cutoff).gaps[0]}"
    == "Ada and Charles are connected, but it takes 3 nodes to show how"
}

// Takes a gap at its word. If it blames the budget or the cutoff, lifting just what it blames has
// to close it.
fn check_words(case: Case, cutoff: F64, gap: Gap) {
  words = "{gap}"
  size = shortest(all_paths(case), gap.from, gap.to) else {
    expect words == "{gap.from} and {gap.to} aren't connected"
    return
  }

  expect words.starts_with("{gap.from} and {gap.to} are connected, but ")
  if size > case.budget {
    expect words.contains("it takes {size} nodes")
    return
  }

  next_budget = if words.contains("budget") { Int.max_value() } else { case.budget }
  next_cutoff = if words.contains("cutoff") { 0.0 } else { cutoff }
  graph = Graph.new(case.edges)
  next = explain(graph, case.query, next_budget, case.excluded, case.join_first, next_cutoff)
  expect not next.gaps.any(other => other.from == gap.from and other.to == gap.to)
}

test "what a gap says in words is true, with or without a cutoff" {
  set_time_limit(120s)
  join_first = each(false, true)
  cutoff = each(0.0, 0.3, 1.0)
  var crowded_out = 0
  for seed in 0..300 {
    case = Family.small.case(seed, :fractions, join_first)
    graph = Graph.new(case.edges)
    gaps = explain(graph, case.query, case.budget, case.excluded, join_first, cutoff).gaps
    for gap in gaps { check_words(case, cutoff, gap) }
    crowded_out += gaps.count(gap => gap.reason is :crowded_out)
  }

  // This shows that the cases still reach what they're meant to.
  expect crowded_out >= 20
}
