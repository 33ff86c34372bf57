// What an answer says about query nodes that it leaves apart. The model also checks the gaps of
// every answer that it judges.

import connect { Gap, Graph, explain }
import ./helpers/cases { Case, Family }
import ./helpers/model { all_paths, shortest }

// Takes a gap at its word. If it blames the budget or the cutoff, lifting just what it blames has
// to close it.
fn check_words(case: Case, cutoff: F64, gap: Gap) {
  words = "{gap}"
  size = shortest(all_paths(case), gap.from, gap.to) else {
    expect words == "{gap.from} and {gap.to} aren't connected"
    return
  }

  expect words.starts_with("{gap.from} and {gap.to} are connected, but ")
  if size > case.budget {
    expect words.contains("it takes {size} nodes")
    return
  }

  next_budget = if words.contains("budget") { Int.max_value() } else { case.budget }
  next_cutoff = if words.contains("cutoff") { 0.0 } else { cutoff }
  graph = Graph.new(case.edges)
  next = explain(graph, case.query, next_budget, case.excluded, case.join_first, next_cutoff)
  expect not next.gaps.any(other => other.from == gap.from and other.to == gap.to)
}

test "what a gap says in words is true, with or without a cutoff" {
  set_time_limit(120s)
  join_first = each(false, true)
  cutoff = each(0.0, 0.3, 1.0)
  var crowded_out = 0
  for seed in 0..300 {
    case = Family.small.case(seed, :fractions, join_first)
    graph = Graph.new(case.edges)
    gaps = explain(graph, case.query, case.budget, case.excluded, join_first, cutoff).gaps
    for gap in gaps { check_words(case, cutoff, gap) }
    crowded_out += gaps.count(gap => gap.reason is :crowded_out)
  }

  // This shows that the cases still reach what they're meant to.
  expect crowded_out >= 20
}
