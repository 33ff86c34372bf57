// Joining first: joining, starting over, and the budget that a whole answer needs.

import connect { Explanation, Gap, explain }
import ./helpers/cases { Case, Family, Weighting }
import ./helpers/model { all_paths, checked_answer, has_started_over }
import ./helpers/sketches {
  close_pair_and_outlier, graph_of, paths_of, stars_and_islands, strengths_of,
}

test "joining first leaves no query node out for the sake of a second path" {
  joined = explain(close_pair_and_outlier(), ["A", "B", "C"], 5, join_first: true)
  expect strengths_of(joined) == "A-x-B (2) B-z-C (0.5)"
  expect joined.gaps.is_empty() and joined.budget_needed is none

  usual = explain(close_pair_and_outlier(), ["A", "B", "C"], 5)
  expect strengths_of(usual) == "A-x-B (2) A-y-B (1.5)"
  expect usual.budget_needed is none
  expect usual.gaps == [
    Gap { from: "A", to: "C", reason: :crowded_out },
    Gap { from: "B", to: "C", reason: :crowded_out },
  ]
}

test "an edge between shown nodes joins them, though no listed path takes it" {
  graph = graph_of("a-x-b=9 c-y-d=8 x-y=0.1 b-z-c=2 a-w-b=5")
  answer = explain(graph, ["a", "b", "c", "d"], 7, join_first: true)
  expect paths_of(answer) == "a-x-b c-y-d a-w-b" and answer.gaps.is_empty()
}

test "a long joining path takes stronger detours that wouldn't pay on a short one" {
  // Each detour is 15% stronger, for one more node. The shortcuts only make the end look near.
  detours = "a-x-m a-p-q-m=2.3 n-y-b n-r-s-b=2.3"
  graph = graph_of("{detours} m-1-2-3-4-n m-b=0.000001 a-n=0.000001")
  expect paths_of(explain(graph, ["a", "b"], 12, join_first: true)) == "a-p-q-m-1-2-3-4-n-r-s-b"
}

test "what's left after joining is spent on any paths" {
  answer = explain(close_pair_and_outlier(), ["A", "B", "C"], 6, join_first: true)
  expect strengths_of(answer) == "A-x-B (2) B-z-C (0.5) A-y-B (1.5)"

  pair = explain(close_pair_and_outlier(), ["A", "B"], 4, join_first: each(false, true))
  expect strengths_of(pair) == "A-x-B (2) A-y-B (1.5)"
}

test "an answer is whole without the query nodes that nothing connects" {
  answer = explain(stars_and_islands(), ["A", "B", "C"], 4, ["S", "H"], join_first: true)
  expect strengths_of(answer) == "A-x-B (2)" and answer.budget_needed is none
  expect answer.gaps == [
    Gap { from: "A", to: "C", reason: :unconnected },
    Gap { from: "B", to: "C", reason: :unconnected },
  ]

  expect explain(stars_and_islands(), ["A", "D", "U"], 0, join_first: true).budget_needed is none
}

test "joining starts over through the strongest of the smallest sets, if it has to" {
  roomy = explain(stars_and_islands(), ["A", "B", "C"], 5, join_first: true)
  expect strengths_of(roomy) == "A-x-B (2) B-S-C (1.25)"

  tight = explain(stars_and_islands(), ["A", "B", "C"], 4, join_first: true)
  expect strengths_of(tight) == "B-S-C (1.25) A-S-C (0.625)"
  expect tight.nodes == ["B", "S", "C", "A"] and tight.gaps.is_empty()
  expect tight.budget_needed is none

  by_hub = explain(stars_and_islands(), ["A", "B", "C"], 4, ["S"], join_first: true)
  expect strengths_of(by_hub) == "B-H-C (0.15) A-H-C (0.1)"
}

test "separate groups share the budget when joining starts over" {
  answer = explain(stars_and_islands(), ["A", "B", "C", "D", "E", "U"], 6, join_first: true)
  expect strengths_of(answer) == "D-E (1) B-S-C (1.25) A-S-C (0.625)"
  expect not answer.nodes.has("U") and answer.budget_needed is none
  expect answer.gaps.size == 11 and answer.gaps.all(gap => gap.reason is :unconnected)
}

test "a tree isn't weakened by the total weight of a query node inside it" {
  // Both trees have five nodes. The one through s and t passes through b, which is a hub.
  graph = graph_of("a-s-b-t-c=2 b-leaf=1000 a-u-b u-v-c a-p-q-b=9000")
  expect explain(graph, ["a", "b", "c"], 5, join_first: true).nodes.sorted()
    == ["a", "b", "c", "s", "t"]
}

test "an answer that can't be whole gives the budget that it would take" {
  answer = explain(close_pair_and_outlier(), ["A", "B", "C"], 4, join_first: true)
  expect strengths_of(answer) == "A-x-B (2) A-y-B (1.5)"
  expect answer.budget_needed == 5
  expect answer.gaps == [
    Gap { from: "A", to: "C", reason: :too_long(5) },
    Gap { from: "B", to: "C", reason: :crowded_out },
  ]

  empty = explain(close_pair_and_outlier(), ["A", "B", "C"], 0, join_first: true)
  expect empty.paths.is_empty() and empty.budget_needed == 5
  expect empty.gaps.map(gap => gap.reason) == [:too_long(3), :too_long(5), :too_long(3)]
}

test "the budget that it would take covers every group" {
  answer = explain(stars_and_islands(), ["A", "B", "C", "D", "E", "U"], 5, join_first: true)
  expect strengths_of(answer) == "A-x-B (2) B-S-C (1.25)" and answer.budget_needed == 6
  expect answer.gaps.count(gap => gap.reason is :unconnected) == 11
  expect answer.gaps.filter(gap => gap.reason is not :unconnected)
    == [Gap { from: "D", to: "E", reason: :crowded_out }]
}

test "answers that join first agree with the model" {
  set_time_limit(120s)
  weighting = each(Weighting.all)
  (family, count) =
    each((Family.small, 500), (:sparse, 300), (:long, 50), (:ladder, 10), (:row, 20))
  for seed in 0..count {
    _ = checked_answer(family.case(seed, weighting, join_first: true))
  }
}

// Asks with the smallest budget for a whole answer, where joining is likeliest to start over, and
// with one less and one more. Returns whether the first of those started over.
fn check_tight_budgets(case: Case) -> Bool {
  needed = checked_answer(Case { ..case, budget: 0 }).budget_needed else return false
  expect checked_answer(Case { ..case, budget: needed - 1 }).budget_needed == needed
  expect is_whole(checked_answer(Case { ..case, budget: needed + 1 }))

  tight = Case { ..case, budget: needed }
  answer = checked_answer(tight)
  expect is_whole(answer)
  has_started_over(tight, all_paths(tight), answer)
}

fn is_whole(answer: Explanation) -> Bool { answer.gaps.all(gap => gap.reason is :unconnected) }

test "answers that start over agree with the model" {
  set_time_limit(120s)
  weighting = each(Weighting.all)
  (family, count) = each((Family.sparse, 100), (:rivals, 40))
  started_over = List.filled_by(
    count,
    seed => check_tight_budgets(family.case(seed, weighting, join_first: true)),
  )

  // This shows that the cases still reach what they're meant to.
  expect started_over.count(it_did => it_did) >= 5
}

// `stet test --for 5m` tries new seeds here.
test "answers that join first agree with the model for any seed" (seed: Int, weighting: Weighting) {
  set_time_limit(120s)
  for family in [Family.small, :sparse, :rivals, :long] {
    _ = check_tight_budgets(family.case(seed, weighting, join_first: true))
  }
}
