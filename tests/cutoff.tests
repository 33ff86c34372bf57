// Where a cutoff stops the spending, with or without joining first.

import connect { Gap, Graph, explain }
import ./helpers/cases { Case, Family, Weighting, tolerance }
import ./helpers/model {
  all_paths, check_edges, check_gaps, checked_answer, count_kept, log_strength, weights_of,
}
import ./helpers/sketches { fading_paths, graph_of, stars_and_islands, strengths_of }

// The paths from A to B, with a budget of 10.
fn cut_at(graph: Graph, cutoff: F64) -> Text {
  strengths_of(explain(graph, ["A", "B"], 10, cutoff: cutoff))
}

test "a cutoff leaves out weak paths, and keeps one that's exactly at it" {
  graph = fading_paths()
  everything = "A-x-B (2) A-y-B (1.5) A-H-B (0.01)"
  expect strengths_of(explain(graph, ["A", "B"], 10)) == everything
  expect cut_at(graph, each(0.0, -0.0)) == everything
  expect cut_at(graph, each(0.76, 1.0)) == "A-x-B (2)"

  answer = explain(graph, ["A", "B"], 10, cutoff: each(0.1, 0.75))
  expect strengths_of(answer) == "A-x-B (2) A-y-B (1.5)"
  expect answer.nodes == ["A", "x", "B", "y"] and answer.edges.size == 4
}

test "the budget still applies with a cutoff, and the first path is always kept" {
  graph = fading_paths()
  expect strengths_of(explain(graph, ["A", "B"], 3, cutoff: 0.1)) == "A-x-B (2)"
  expect strengths_of(explain(graph, ["A", "B"], 10, ["x", "y"], cutoff: 1.0)) == "A-H-B (0.01)"
}

test "spending stops at the first weak path, though a later one is stronger" {
  graph = graph_of("A-x-B=4 A-y-B=2 A-p-q-B=6")
  expect cut_at(graph, 0.5) == "A-x-B (2) A-y-B (1) A-p-q-B (1.5)"
  expect cut_at(graph, 0.6) == "A-x-B (2)"
}

test "a cutoff is measured from the strongest path so far, which needn't be the first" {
  graph = graph_of("A-x-B=2 A-p-q-B=5 A-y-B")
  expect cut_at(graph, 0.4) == "A-x-B (1) A-p-q-B (1.25) A-y-B (0.5)"
  expect cut_at(graph, 0.45) == "A-x-B (1) A-p-q-B (1.25)"
}

test "a cutoff compares strengths that are too small for an F64" {
  graph = graph_of("A-x-B=1e-200 x-L A-y=1e-200 y-B=1e-202 y-M")
  expect explain(graph, ["A", "B"], 10).paths.map(path => path.strength) == [0.0, 0.0]
  expect cut_at(graph, 0.1) == "A-x-B (0)"
  expect cut_at(graph, each(0.001, 0.01)) == "A-x-B (0) A-y-B (0)"
}

test "a cutoff is compared to one part in 10^9, however small it is" {
  (strong, weak) = each((3.0, 3.0), (0.7, 0.07), (3e300, 1e299), (1e-290, 7e-300), (1e150, 3e-160))
  graph = graph_of("A-B={strong} A-y-B={2.0 * weak}")
  expect explain(graph, ["A", "B"], 10, cutoff: weak / strong).paths.size == 2

  weaker = graph_of("A-B={strong} A-y-B={2.0 * weak * (1.0 - 2e-9)}")
  expect explain(weaker, ["A", "B"], 10, cutoff: weak / strong).paths.size == 1
}

test "a free direct edge is listed however weak it is, and doesn't stop the spending" {
  expect cut_at(graph_of("A-x-B=4 A-B=0.01"), 0.5) == "A-x-B (2) A-B (0.01)"
  expect cut_at(graph_of("A-x-B=4 A-B=0.01 A-y-B=3"), 0.5) == "A-x-B (2) A-B (0.01) A-y-B (1.5)"
}

test "a weak direct edge that would bring a node isn't free" {
  answer = explain(graph_of("A-x-B=4 B-C=0.1 A-C=0.01"), ["A", "B", "C"], 10, cutoff: 0.5)
  expect strengths_of(answer) == "A-x-B (2)"
}

test "free direct edges come strongest first, and go with the path that made them free" {
  graph = graph_of("a-b=8 b-x-c=4 a-c=0.25 b-c=0.5")
  answer = explain(graph, ["a", "b", "c"], 4, cutoff: each(0.0, 0.25))
  expect strengths_of(answer) == "a-b (8) b-x-c (2) b-c (0.5) a-c (0.25)"

  short = explain(graph, ["a", "b", "c"], 4, cutoff: 0.5)
  expect strengths_of(short) == "a-b (8)"
  expect short.gaps == [
    Gap { from: "a", to: "c", reason: :crowded_out },
    Gap { from: "b", to: "c", reason: :crowded_out },
  ]
}

test "a cutoff stops the spending of what's left after joining" {
  answer = explain(fading_paths(), ["A", "B", "C"], 10, join_first: true, cutoff: 0.2)
  expect strengths_of(answer) == "A-x-B (2) B-z-C (0.5) A-y-B (1.5)"
  expect answer.gaps.is_empty() and not answer.nodes.has("H")
}

test "a cutoff keeps the weak paths that make an answer whole, and spends nothing after them" {
  (budget, cutoff) = (each(5, 10), each(0.26, 0.5, 1.0))
  answer = explain(fading_paths(), ["A", "B", "C"], budget, join_first: true, cutoff: cutoff)
  expect strengths_of(answer) == "A-x-B (2) B-z-C (0.5)"
  expect answer.gaps.is_empty() and answer.budget_needed is none
}

test "a cutoff keeps the weak paths that joining starts over with" {
  answer = explain(stars_and_islands(), ["A", "B", "C"], 4, join_first: true, cutoff: 1.0)
  expect strengths_of(answer) == "B-S-C (1.25) A-S-C (0.625)" and answer.gaps.is_empty()
}

test "a cutoff drops weak joining paths from an answer that can't be whole" {
  graph = graph_of("A-x-B=4 A-y-B=3 B-z-C D-p-q-E=0.1")
  query: List<Text> = ["A", "B", "C", "D", "E"]
  uncut = explain(graph, query, 8, join_first: true, cutoff: each(0.0, 0.25))
  expect strengths_of(uncut) == "A-x-B (2) B-z-C (0.5) A-y-B (1.5)"

  short = explain(graph, query, 8, join_first: true, cutoff: 0.5)
  expect strengths_of(short) == "A-x-B (2)" and short.nodes == ["A", "x", "B"]
  expect short.gaps.has(Gap { from: "B", to: "C", reason: :crowded_out })
  expect short.budget_needed == 9

  whole = explain(graph, query, 9, join_first: true, cutoff: 0.5)
  expect strengths_of(whole) == "A-x-B (2) B-z-C (0.5) D-p-q-E (0.025)"
}

test "one node short of a whole answer, the cutoff still applies to the joining paths" {
  graph = graph_of("A-x-B=4 B-z-C-p-q-D")
  whole = explain(graph, ["A", "B", "C", "D"], 8, join_first: true, cutoff: 0.5)
  expect strengths_of(whole) == "A-x-B (2) B-z-C (0.5) C-p-q-D (0.25)" and whole.gaps.is_empty()

  short = explain(graph, ["A", "B", "C", "D"], 7, join_first: true, cutoff: 0.5)
  expect strengths_of(short) == "A-x-B (2)" and short.budget_needed == 8
}

test "a weak free edge among the joining paths doesn't stop the spending" {
  graph = graph_of("A-x-B=4 A-B=0.01 B-z-C=3 A-y-B=2 D-p-q-r-s-E=0.1")
  query: List<Text> = each(["A", "B", "C"], ["A", "B", "C", "D", "E"])
  answer = explain(graph, query, 6, join_first: true, cutoff: 0.5)
  expect strengths_of(answer) == "A-x-B (2) A-B (0.01) B-z-C (1.5) A-y-B (1)"
}

// Asks again with cutoffs that are exactly at some of the answer's paths, and just above them.
// Returns how many of those shortened the answer.
fn check_cutoffs(case: Case) -> Int {
  full = checked_answer(case)
  routes = all_paths(case)
  weights = weights_of(case.edges)
  strengths = full.paths.map(path => log_strength(weights, path.nodes))
  var cutoffs: List<F64> = [0.0, 0.1, 1.0]
  for at in 1..strengths.size by 1 + strengths.size / 5 {
    fraction = (strengths[at] - (strengths[..at].max() else panic("there's one before"))).exp()
    cutoffs.extend([fraction, fraction * (1.0 + 3.0 * tolerance)].filter(near => near <= 1.0))
  }

  graph = Graph.new(case.edges)
  var shortened = 0
  for cutoff in cutoffs {
    answer = explain(graph, case.query, case.budget, case.excluded, case.join_first, cutoff)

    // A path that's short by about one part in 10^9 may go either way.
    expect answer.paths.size >= count_kept(case, routes, full, cutoff, tolerance / 100.0)
    expect answer.paths.size <= count_kept(case, routes, full, cutoff, tolerance * 2.0)
    expect answer.paths == full.paths[..answer.paths.size]
    expect answer.nodes == Set.of(answer.paths.flat_map(path => path.nodes)).keys()
    expect answer.budget_needed == full.budget_needed
    check_edges(case, answer)
    check_gaps(case, routes, answer)
    if answer.paths.size < full.paths.size { shortened += 1 }
  }

  shortened
}

test "answers with a cutoff agree with the model" {
  set_time_limit(120s)
  weighting = each(Weighting.all)
  join_first = each(false, true)
  (family, count) =
    each((Family.small, 300), (:sparse, 100), (:rivals, 40), (:long, 20), (:row, 10))
  shortened = List.filled_by(count, seed => check_cutoffs(family.case(seed, weighting, join_first)))

  // This shows that the cases still reach what they're meant to.
  expect shortened.sum() >= 5
}

// `stet test --for 5m` tries new seeds here.
test "answers with a cutoff agree with the model for any seed" (
  seed: Int,
  weighting: Weighting,
  join_first: Bool,
) {
  set_time_limit(120s)
  for family in [Family.small, :sparse, :rivals, :long] {
    _ = check_cutoffs(family.case(seed, weighting, join_first))
  }
}
