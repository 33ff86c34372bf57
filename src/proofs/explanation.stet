// Puts what's proved of the search in terms of the caller's names.

part of explanation

proof fn nothing_more_fits(graph: Graph, question: Question, shown: Set<Node>, names: [Text]) {
  require question.is_about(graph), search.is_exhausted(graph, question, shown)
  require names.size == shown.size,
    every name: Text { names.has(name) == graph.is_among(name, shown) }
  claim is_full(graph, question, names)

  prove every path: List<Text> {
    if is_query_path(graph, path, question.asked, question.excluded) {
      not could_be_added(path, names, question.budget)
    }
  } by {
    numbers = path.map(name => graph.number(name))
    prove every at, name in path { graph.names.position(name) == numbers[at] }
    prove search.count_new(shown, numbers) == path.count(name => not names.has(name))
    search.no_path_fits(graph, question, shown, numbers)
  }
}
