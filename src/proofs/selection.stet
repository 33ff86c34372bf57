// The proof that a cutoff only shortens a selection. The rounds are the same whatever the cutoff
// is, and without one they go on to the last.

part of selection

// Only the proof calls these functions, which take the steps of `select` one round at a time.

spec data Rounds { count: Int }

fn opening(graph: Graph, question: Question) -> Selection? {
  proved require question.is_about(graph)

  if question.join_first { join_first(graph, question) } else { Selection {} }
}

fn Selection.after_choosing(self, graph: Graph, question: Question, path: [Node]) -> Selection {
  proved require @obeys(graph, question)
  proved require can_add(question, @shown, path), graph.has_path(path)

  var next = self
  next.choose(graph, question, path)
  next
}

fn Selection.next_round(self, graph: Graph, question: Question) -> Selection? {
  proved require @obeys(graph, question)
  claim if result is some(next) {
    next.obeys(graph, question) and @paths.is_prefix_of(next.paths)
  }

  path = try search.best_path(graph, question, Guide.new(graph, question), @shown)
  @after_choosing(graph, question, path)
}

// The selection after this many rounds with no cutoff, or none if there aren't that many.
spec fn after(graph: Graph, question: Question, rounds: Int) -> Selection? {
  require question.is_about(graph)
  decreases max(rounds, 0)
  claim if result is some(selection) { selection.obeys(graph, question) }

  if rounds <= 0 { return opening(graph, question) }
  (try after(graph, question, rounds - 1)).next_round(graph, question)
}

// Whether some round's paths begin with these.
spec fn is_on_the_way(graph: Graph, question: Question, paths: [List<Node>]) -> Bool {
  question.is_about(graph) and any rounds: Rounds {
    rounds.count >= 0
      and after(graph, question, rounds.count) is some(selection)
      and paths.is_prefix_of(selection.paths)
  }
}

// Whether these are the last round's paths.
spec fn is_the_end(graph: Graph, question: Question, paths: [List<Node>]) -> Bool {
  question.is_about(graph) and any rounds: Rounds {
    rounds.count >= 0
      and after(graph, question, rounds.count) is some(selection)
      and selection.paths == paths
      and after(graph, question, rounds.count + 1) is none
  }
}

proof fn rounds_only_add(graph: Graph, question: Question, fewer: Int, more: Int) {
  require question.is_about(graph), 0 <= fewer <= more
  decreases more
  claim if after(graph, question, more) is some(later) {
    after(graph, question, fewer) is some(earlier) and earlier.paths.is_prefix_of(later.paths)
  }

  if fewer < more { rounds_only_add(graph, question, fewer, more - 1) }
}

pub proof fn the_way_leads_to_the_end(
  graph: Graph,
  question: Question,
  some_paths: [List<Node>],
  all_paths: [List<Node>],
) {
  require is_on_the_way(graph, question, some_paths), is_the_end(graph, question, all_paths)
  claim some_paths.is_prefix_of(all_paths)

  prove every way: Rounds {
    every end: Rounds {
      if way.count >= 0
          and end.count >= 0
          and after(graph, question, way.count) is some(earlier)
          and after(graph, question, end.count) is some(last)
          and after(graph, question, end.count + 1) is none {
        earlier.paths.is_prefix_of(last.paths)
      }
    }
  } by {
    if way.count <= end.count {
      // The last round has all of an earlier one's paths.
      rounds_only_add(graph, question, way.count, end.count)
    } else {
      // No round comes after one that found no path.
      rounds_only_add(graph, question, end.count + 1, way.count)
    }
  }
}
