// Puts what's proved of the search in terms of the caller's names.

part of explanation

proof fn nothing_more_fits(graph: Graph, question: Question, shown: Set<Node>, names: [Text]) {
  require question.is_about(graph), search.is_exhausted(graph, question, shown)
  require names.size == shown.size,
    every name: Text { names.has(name) == graph.is_among(name, shown) }
  claim is_full(graph, question, names)

  prove every path: List<Text> {
    if is_query_path(graph, path, question.asked, question.excluded) {
      not could_be_added(path, names, question.budget)
    }
  } by {
    numbers = path.map(name => graph.number(name))
    prove every at, name in path { graph.names.position(name) == numbers[at] }
    prove count_new(shown, numbers) == path.count(name => not names.has(name))
    search.no_path_fits(graph, question, shown, numbers)
  }
}

proof fn no_gap_is_missed(
  graph: Graph,
  question: Question,
  shown: Set<Node>,
  names: [Text],
  found: [Gap],
) {
  require question.is_about(graph),
    every name in question.asked { question.query.has(graph.number(name)) }
  require every name: Text { names.has(name) == graph.is_among(name, shown) }
  require every a in question.query {
    every b in question.query {
      a == b
        or gaps.is_covered(graph, shown, found, a, b)
        or gaps.is_covered(graph, shown, found, b, a)
    }
  }

  claim has_every_gap(graph, question, names, found)

  walks.joining_goes_both_ways(graph, graph.names_in(shown), names)
  prove every a in question.asked {
    every b in question.asked {
      if a != b and not walks.are_joined(graph, a, b, names) {
        found.any(gap => gap.is_between(a, b))
      }
    }
  } by {
    (from, to) = (graph.number(a), graph.number(b))
    prove question.query.has(from) and question.query.has(to)
    prove not groups.joins(graph, shown, from, to) and not groups.joins(graph, shown, to, from)
  }
}

pub proof fn a_cutoff_only_shortens(
  graph: Graph,
  question: Question,
  cutoff: Cutoff,
  no_cutoff: Cutoff,
) {
  require question.is_about(graph), no_cutoff.margin is none
  require every name in question.asked { question.query.has(graph.number(name)) }
  claim if answer(graph, question, cutoff) returns cut
      and answer(graph, question, no_cutoff) returns full {
    cut.paths.size <= full.paths.size
      and every at, path in cut.paths { identical(path, full.paths[at]) }
  }

  if select(graph, question, cutoff) returns cut
      and select(graph, question, no_cutoff) returns full {
    selection.the_way_leads_to_the_end(graph, question, cut.paths, full.paths)
  }
}
