// The proof that the search only comes back with nothing when no path fits. For each path that
// does, some trail is always able to follow the rest of it, until one gets to a query node.

part of search

spec fn is_plausible(shown: Set<Node>, trail: Trail) -> Bool {
  trail.new_nodes >= Int(not shown.has(trail.node))
    and if trail.departure is some(node) { shown.has(node) } else { true }
}

// Whether nothing that a trail remembers would stop it from going on by way of `rest`.
spec fn can_finish(
  graph: Graph,
  question: Question,
  shown: Set<Node>,
  trail: Trail,
  rest: [Node],
) -> Bool {
  question.is_finish(graph, rest)
    and graph.has_edge(trail.node, rest[0])
    and rest.all_distinct(node => node)
    and (every node in rest {
      node != trail.node and node != trail.origin and not trail.passed.has(node)
    })
    and trail.departure != first_stop(shown, rest)
    and 0 < trail.new_nodes + count_new(shown, rest) <= question.budget - shown.size
}

// The same, for a trail that has just stepped onto the first node of `walk`.
spec fn is_on_course(
  graph: Graph,
  question: Question,
  shown: Set<Node>,
  trail: Trail,
  walk: [Node],
) -> Bool {
  question.is_finish(graph, walk)
    and walk[0] == trail.node
    and not walk.has(trail.origin)
    and trail.departure != first_stop(shown, walk)
    and 0 < trail.new_nodes + count_new(shown, walk[1..]) <= question.budget - shown.size
    and (walk.size == 1 or can_finish(graph, question, shown, trail, walk[1..]))
}

spec fn Search.has_settled_for(self, rest: [Node]) -> Bool {
  any trail in @settled { can_finish(@graph, @question, @shown, trail, rest) }
}

// Once there's a winner, the search won't come back with nothing, so it may drop any trail. So may
// one that keeps to the approaches, since nothing is concluded if it finds no walk.
spec fn Search.may_drop_trails(self) -> Bool { @best is not none or @approaches is not none }

spec fn Search.pursues(self, rest: [Node]) -> Bool {
  @may_drop_trails() or @has_settled_for(rest) or any candidate in @queue.items() {
    can_finish(@graph, @question, @shown, candidate.trail, rest)
  }
}

spec fn Search.pursues_all_of(self, earlier: Search) -> Bool {
  every rest: List<Node> {
    if earlier.pursues(rest) { @pursues(rest) }
  }
}

spec fn Search.has_tried_step(self, trail: Trail, node: Node) -> Bool {
  every rest: List<Node> {
    if can_finish(@graph, @question, @shown, trail, rest) and rest[0] == node {
      @pursues(rest[1..])
    }
  }
}

spec fn Search.has_tried(self, trail: Trail) -> Bool {
  every rest: List<Node> {
    if can_finish(@graph, @question, @shown, trail, rest) { @pursues(rest[1..]) }
  }
}

spec fn Search.has_set_out(self, origins: [Node]) -> Bool {
  every path: List<Node> {
    if is_wanted(@graph, @question, @shown, path) and origins.has(path[0]) { @pursues(path[1..]) }
  }
}

spec fn Search.misses_nothing(self) -> Bool {
  @has_set_out(@question.query[..@question.query.size - 1])
    and every trail in @settled { @has_tried(trail) }
}

proof fn nothing_is_left(search: Search) {
  require search.may_drop_trails() or (search.queue.items().is_empty() and search.misses_nothing())
  claim search.may_drop_trails() or is_exhausted(search.graph, search.question, search.shown)

  if not search.may_drop_trails() {
    prove every rest: List<Node> { not search.pursues(rest) } by {
      nothing_is_pursued(search, rest)
    }
  }
}

proof fn nothing_is_pursued(search: Search, rest: [Node]) {
  require not search.may_drop_trails(),
    search.queue.items().is_empty(),
    search.misses_nothing(),
    rest.size <= 1 << 48
  claim not search.pursues(rest)

  if rest.size > 0 { nothing_is_pursued(search, rest[1..]) }
}

// The paths that the search doesn't look at can't fit either. One that passes through a query node
// has a part that would, and one that runs backward would in reverse.
pub proof fn no_path_fits(graph: Graph, question: Question, shown: Set<Node>, path: [Node]) {
  require is_exhausted(graph, question, shown),
    graph.has_path(path),
    question.admits(path),
    path.size <= 1 << 48
  decreases path.size
  claim not (0 < count_new(shown, path) <= question.budget - shown.size)

  if path[1..path.size - 1].find_where(node => question.asks_about(node)) is some(at) {
    no_path_fits(graph, question, shown, path[..at + 2])
    no_path_fits(graph, question, shown, path[at + 1..])
  } else {
    prove every at in 1..path.size - 1 { question.roles.get(path[at]) == :ordinary }

    // Either this path or its reverse starts at the earlier query node.
    back = path.reversed()
    prove graph.has_path(back) and count_new(shown, back) == count_new(shown, path)
  }
}
