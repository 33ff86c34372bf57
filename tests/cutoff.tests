// Where a cutoff stops the spending, with or without joining first.

import connect { Graph, explain }
import ./helpers/cases { Case, Family, Weighting, tolerance }
import ./helpers/model {
  all_paths, check_edges, check_gaps, checked_answer, count_kept, log_strength, weights_of,
}

// Asks again with cutoffs that are exactly at some of the answer's paths, and just above them.
// Returns how many of those shortened the answer.
fn check_cutoffs(case: Case) -> Int {
  full = checked_answer(case)
  routes = all_paths(case)
  weights = weights_of(case.edges)
  strengths = full.paths.map(path => log_strength(weights, path.nodes))
  var cutoffs: List<F64> = [0.0, 0.1, 1.0]
  for at in 1..strengths.size by 1 + strengths.size / 5 {
    fraction = (strengths[at] - (strengths[..at].max() else panic("there's one before"))).exp()
    cutoffs.extend([fraction, fraction * (1.0 + 3.0 * tolerance)].filter(near => near <= 1.0))
  }

  graph = Graph.new(case.edges)
  var shortened = 0
  for cutoff in cutoffs {
    answer = explain(graph, case.query, case.budget, case.excluded, case.join_first, cutoff)

    // A path that's short by about one part in 10^9 may go either way.
    expect answer.paths.size >= count_kept(case, routes, full, cutoff, tolerance / 100.0)
    expect answer.paths.size <= count_kept(case, routes, full, cutoff, tolerance * 2.0)
    expect answer.paths == full.paths[..answer.paths.size]
    expect answer.nodes == Set.of(answer.paths.flat_map(path => path.nodes)).keys()
    expect answer.budget_needed == full.budget_needed
    check_edges(case, answer)
    check_gaps(case, routes, answer)
    if answer.paths.size < full.paths.size { shortened += 1 }
  }

  shortened
}

test "answers with a cutoff agree with the model" {
  set_time_limit(120s)
  weighting = each(Weighting.all)
  join_first = each(false, true)
  (family, count) =
    each((Family.small, 300), (:sparse, 100), (:rivals, 40), (:long, 20), (:row, 10))
  shortened = List.filled_by(count, seed => check_cutoffs(family.case(seed, weighting, join_first)))

  // This shows that the cases still reach what they're meant to.
  expect shortened.sum() >= 5
}

// `stet test --for 5m` tries new seeds here.
test "answers with a cutoff agree with the model for any seed" (
  seed: Int,
  weighting: Weighting,
  join_first: Bool,
) {
  set_time_limit(120s)
  for family in [Family.small, :sparse, :rivals, :long] {
    _ = check_cutoffs(family.case(seed, weighting, join_first))
  }
}
