// Picks a small subgraph that explains how chosen nodes are related, favoring several specific
// connections over paths through hubs. Build a `Graph` once, and call `explain` for each question.

pub module

import ./src/cutoff { Cutoff }
import ./src/explanation
import ./src/gaps
import ./src/question { Question }
import ./src/walks { are_joined, can_be_whole, could_be_added, is_query_path, is_whole }
import ./src/weighted { Node }

pub type Edge = weighted.Edge
pub type Graph = weighted.Graph
pub type GraphError = weighted.GraphError
pub type QuestionError = question.QuestionError
pub type Explanation = explanation.Explanation
pub type Connection = explanation.Connection
pub type Gap = gaps.Gap
pub type Reason = gaps.Reason

// Repeatedly adds the path between query nodes that brings the most strength per new node, until
// no more fit. `budget` is the most nodes to show, counting query nodes. No path goes through an
// `excluded` node.
//
// With `join_first`, paths between query nodes that aren't joined yet come before any others, and
// the answer joins every connected pair if any within the budget could. That takes at most eight
// different query nodes.
//
// A `cutoff` from 0 to 1 stops the spending early, at the first path whose strength is less than
// that fraction of the strongest before it. It never drops a path that `join_first` needs to join
// every connected pair.
pub fn explain(
  graph: Graph,
  query: [Text],
  budget: Int,
  excluded: [Text] = [],
  join_first: Bool = false,
  cutoff: F64 = 0.0,
) -> Explanation fails QuestionError {
  // Every valid question is answered, and no other is.
  claim succeeds
    == (question.is_valid(graph, query, budget, excluded, join_first) and 0.0 <= cutoff <= 1.0)

  claim if succeeds {
    result.nodes.size <= budget and result.nodes.all_distinct(node => node)
  }

  // The nodes that are shown are exactly those on the listed paths.
  claim if succeeds {
    every node in result.nodes {
      any path in result.paths { path.nodes.has(node) }
    }
  }

  claim if succeeds {
    every path in result.paths {
      every node in path.nodes { result.nodes.has(node) }
    }
  }

  // Each path runs between two different query nodes.
  claim if succeeds {
    every path in result.paths {
      path.nodes.first() is some(first)
        and path.nodes.last() is some(last)
        and first != last
        and query.has(first)
        and query.has(last)
    }
  }

  // Each path follows the graph's edges, and visits no node twice.
  claim if succeeds {
    every path in result.paths {
      graph.links_all(path.nodes) and path.nodes.all_distinct(node => node)
    }
  }

  // Without a cutoff, choosing stops only when no more paths fit. With one or without, an answer is
  // only empty if none fits at all.
  claim if succeeds and (cutoff == 0.0 or result.paths.is_empty()) {
    every path: List<Text> {
      if is_query_path(graph, path, query, excluded) {
        not could_be_added(path, result.nodes, budget)
      }
    }
  }

  // A path is only below the cutoff if it's free, or it joins two query nodes for a whole answer.
  claim if succeeds {
    Cutoff.of(cutoff) is some(limit) and any paths: List<List<Node>> {
      paths == explanation.numbered(graph, result.paths)
        and limit.is_met(graph, paths, join_first and result.budget_needed is none)
    }
  }

  // The edges are exactly the graph's edges between the nodes that are shown.
  claim if succeeds {
    every edge in result.edges {
      result.nodes.has(edge.from) and result.nodes.has(edge.to) and graph.links(edge.from, edge.to)
    }
  }

  claim if succeeds {
    every a in result.nodes {
      every b in result.nodes {
        not graph.links(a, b) or result.edges.any(edge => edge.joins(a, b))
      }
    }
  }

  // An excluded node isn't shown, so it isn't on a path or an edge either.
  claim if succeeds {
    every node in result.nodes { not excluded.has(node) }
  }

  // Two different query nodes have a gap exactly when the subgraph doesn't join them.
  claim if succeeds {
    every gap in result.gaps {
      query.has(gap.from)
        and query.has(gap.to)
        and gap.from != gap.to
        and not are_joined(graph, gap.from, gap.to, result.nodes)
    }
  }

  claim if succeeds {
    every a in query {
      every b in query {
        a == b
          or are_joined(graph, a, b, result.nodes)
          or result.gaps.any(gap => gap.is_between(a, b))
      }
    }
  }

  // "Unconnected" means that no path exists, and "too long" that some do and none fits.
  claim if succeeds {
    every gap in result.gaps { gap.has_true_reason(graph, budget, excluded) }
  }

  // An answer that joins first is whole, unless it gives a budget.
  claim if succeeds and join_first and result.budget_needed is none {
    is_whole(graph, result.nodes, query, excluded)
  }

  // That's the least at which any answer could be whole, and it's more than the budget.
  claim if succeeds and result.budget_needed is some(needed) {
    join_first
      and needed > budget
      and can_be_whole(needed, graph, query, excluded)
      and not can_be_whole(needed - 1, graph, query, excluded)
  }

  asked = Question.new(graph, query, budget, excluded, join_first)
  limit = Cutoff.of(cutoff) else fail :bad_cutoff
  explanation.answer(graph, asked, limit)
}
