// What must never happen to a caller, proved from the claims of `Graph.new` and `explain`.

import ./connect { Edge, Graph, explain }
import ./src/cutoff { Cutoff }
import ./src/explanation
import ./src/question { Question }
import ./src/walks { Walk, are_joined, can_be_whole, fit_in, is_query_path, is_whole }

// No listed path takes a step that the caller didn't supply.
pub proof fn no_step_is_invented(
  edges: [Edge],
  query: [Text],
  budget: Int,
  excluded: [Text],
  join_first: Bool,
  cutoff: F64,
) {
  claim if Graph.new(edges) returns graph
      and explain(graph, query, budget, excluded, join_first, cutoff) returns answer {
    every path in answer.paths {
      every at in 1..path.nodes.size {
        edges.any(edge => edge.joins(path.nodes[at - 1], path.nodes[at]))
      }
    }
  }
}

// If any two query nodes are connected within the budget, the answer isn't empty.
pub proof fn something_is_shown(
  graph: Graph,
  query: [Text],
  budget: Int,
  excluded: [Text],
  join_first: Bool,
  cutoff: F64,
  a: Text,
  b: Text,
) {
  require query.has(a), query.has(b), a != b, fit_in(budget, graph, a, b, excluded)
  claim if explain(graph, query, budget, excluded, join_first, cutoff) returns answer {
    not answer.paths.is_empty()
  }

  walks.a_path_fits(budget, graph, query, a, b, excluded)
}

// A question about two nodes that are connected within the budget always gets them joined.
pub proof fn a_pair_is_never_crowded_out(
  graph: Graph,
  a: Text,
  b: Text,
  budget: Int,
  excluded: [Text],
  join_first: Bool,
  cutoff: F64,
) {
  require fit_in(budget, graph, a, b, excluded), a != b
  claim if explain(graph, [a, b], budget, excluded, join_first, cutoff) returns answer {
    answer.gaps.is_empty()
  }

  if explain(graph, [a, b], budget, excluded, join_first, cutoff) returns answer {
    something_is_shown(graph, [a, b], budget, excluded, join_first, cutoff, a, b)
    walk = Walk { nodes: answer.paths[0].nodes }
    prove walk.stays_in(answer.nodes) and (walk.connects(graph, a, b) or walk.connects(graph, b, a))
    walks.joining_goes_both_ways(graph, answer.nodes, answer.nodes)
    if answer.gaps.first() is some(gap) { prove gap.is_between(a, b) }
  }
}

// If any subgraph within the budget joins all the connected query nodes, joining first does. Its
// only gaps are then between nodes that aren't connected.
pub proof fn nobody_is_left_out(
  graph: Graph,
  query: [Text],
  budget: Int,
  excluded: [Text],
  cutoff: F64,
) {
  require can_be_whole(budget, graph, query, excluded)
  claim if explain(graph, query, budget, excluded, true, cutoff) returns answer {
    is_whole(graph, answer.nodes, query, excluded)
      and answer.budget_needed is none
      and every gap in answer.gaps { gap.reason is :unconnected }
  }
}

// Asking again with the budget that an answer gives is enough, and asking with any less isn't.
pub proof fn the_budget_needed_is_exact(
  graph: Graph,
  query: [Text],
  budget: Int,
  excluded: [Text],
  cutoff: F64,
  next_budget: Int,
  next_cutoff: F64,
) {
  claim if explain(graph, query, budget, excluded, true, cutoff) returns first
      and first.budget_needed is some(needed)
      and explain(graph, query, next_budget, excluded, true, next_cutoff) returns second {
    is_whole(graph, second.nodes, query, excluded) == (next_budget >= needed)
  }
}

// An answer's paths are the first of those that it would have without its cutoff.
pub proof fn a_cutoff_only_shortens(
  graph: Graph,
  query: [Text],
  budget: Int,
  excluded: [Text],
  join_first: Bool,
  cutoff: F64,
) {
  claim if explain(graph, query, budget, excluded, join_first, cutoff) returns cut
      and explain(graph, query, budget, excluded, join_first, 0.0) returns full {
    cut.paths.size <= full.paths.size
      and every at, path in cut.paths { identical(path, full.paths[at]) }
  }

  if explain(graph, query, budget, excluded, join_first, cutoff) returns cut
      and explain(graph, query, budget, excluded, join_first, 0.0) returns full
      and Question.new(graph, query, budget, excluded, join_first) returns question
      and Cutoff.of(cutoff) returns some(limit)
      and Cutoff.of(0.0) returns some(no_limit) {
    prove identical(cut, explanation.answer(graph, question, limit))
    prove identical(full, explanation.answer(graph, question, no_limit))
    explanation.a_cutoff_only_shortens(graph, question, limit, no_limit)
  }
}
