// What a caller asks, checked and put in terms of a graph's node numbers.

part proofs/question

import ./weighted { Graph, Node }

// The most query nodes that can be joined first. Each one can triple the work of finding the fewest
// nodes that join them, and doubles its memory.
//
// The code that depends on this follows it, by way of `max_tips` and `max_subsets` in
// tree_sizes.stet. What checks the code doesn't: `is_valid` below, the tests and the documents give
// the number themselves, and the promise of 3,000 bytes a node rests on it.
pub const join_limit = 8

pub type QuestionError =
  | too_few_query_nodes
  | unknown_query_node(Text)
  | excluded_query_node(Text)
  | negative_budget
  | too_many_query_nodes
  | bad_cutoff

QuestionError is Shown {
  fn text(self) -> Text {
    match self {
      :too_few_query_nodes => "a query needs at least two different nodes"
      :unknown_query_node(name) => "the query node {name} isn't in the graph"
      :excluded_query_node(name) => "the query node {name} is also excluded"
      :negative_budget => "the budget can't be negative"
      :too_many_query_nodes => "at most {join_limit} different query nodes can be joined first"
      :bad_cutoff => "the cutoff has to be a number from 0 to 1"
    }
  }
}

pub type Role = query | excluded | ordinary

pub type Question {
  // In the caller's order, without repeats.
  pub readonly query: List<Node>,
  // One for each node of the graph.
  pub readonly roles: List<Role>,
  pub readonly budget: Int,
  pub readonly join_first: Bool,
  // The names that the caller gave, for claims to refer to.
  pub readonly asked: ProofOnly<List<Text>>,
  pub readonly excluded: ProofOnly<List<Text>>,
}
  claim @budget >= 0
  claim not @join_first or @query.size <= join_limit
  claim @query.size >= 2 and @query.all_distinct(node => node)
  claim every node in @query { @roles.get(node) == :query }
  claim every node, role in @roles { role is not :query or @query.has(node) }

pub fn Question.new(
  graph: Graph,
  query: [Text],
  budget: Int,
  excluded: [Text],
  join_first: Bool = false,
) -> Question fails QuestionError {
  claim succeeds == is_valid(graph, query, budget, excluded, join_first)
  claim if succeeds {
    result.budget == budget
      and result.join_first == join_first
      and result.asked == query
      and result.excluded == excluded
      and roles_match(result.roles, graph, query, excluded)
  }

  claim if succeeds {
    every name in query { result.query.has(graph.number(name)) }
  }

  if budget < 0 { fail :negative_budget }

  var roles = List.filled(graph.names.size, Role.ordinary)
  for name in excluded {
    if graph.names.position(name) is some(node) { roles[node] = :excluded }
  }

  var nodes = List<Node>()
  for at, name in query {
    invariant roles_match(roles, graph, query[..at], excluded)
    invariant every seen in query[..at] { graph.knows(seen) and not excluded.has(seen) }
    invariant every node in nodes { roles.get(node) == :query }
    invariant every node, role in roles { role is not :query or nodes.has(node) }

    // Calling an unknown node "unconnected" would pass off a misspelling as a finding.
    node = graph.names.position(name) else fail :unknown_query_node(name)
    match roles[node] {
      :excluded => fail :excluded_query_node(name)
      :query => {}
      :ordinary => {
        roles[node] = :query
        nodes.push(node)
      }
    }
  }

  proof counts_each_name_once(graph, query, nodes)
  if nodes.size < 2 { fail :too_few_query_nodes }
  if join_first and nodes.size > join_limit { fail :too_many_query_nodes }
  Question {
    query: nodes,
    roles,
    budget,
    join_first,
    asked: proof_only(query),
    excluded: proof_only(excluded),
  }
}

// The same question, with every other ordinary node excluded.
pub fn Question.only_through(self, nodes: Set<Node>) -> Question {
  claim result.budget == @budget
  claim every path: List<Node> {
    if result.admits(path) { @admits(path) }
  }

  roles = List.filled_by(@roles.size, node => {
    if @roles[node] is :ordinary and not nodes.has(node) { Role.excluded } else { @roles[node] }
  })

  Question { ..self, roles }
}

// It gives the limit on joining itself, so that a slip in `join_limit` fails the proof.
pub spec fn is_valid(
  graph: Graph,
  query: [Text],
  budget: Int,
  excluded: [Text],
  join_first: Bool,
) -> Bool {
  budget >= 0
    and (every name in query { graph.knows(name) and not excluded.has(name) })
    and query.any(name => name != query[0])
    and (not join_first or Set.of(query).size <= 8)
}

// Whether the roles say exactly what the caller asked about and excluded.
pub spec fn roles_match(roles: [Role], graph: Graph, query: [Text], excluded: [Text]) -> Bool {
  roles.size == graph.names.size and every node, role in roles {
    (role is :excluded) == excluded.has(graph.name(node))
      and (role is :query) == query.has(graph.name(node))
  }
}

pub spec fn Question.is_about(self, graph: Graph) -> Bool {
  @roles.size == graph.names.size and every node, role in @roles {
    (role is :excluded) == @excluded.has(graph.names.key_at(node))
      and (role is :query) == @asked.has(graph.names.key_at(node))
  }
}

pub spec fn Question.asks_about(self, node: Node) -> Bool { @roles.get(node) == :query }

pub spec fn Question.allows(self, node: Node) -> Bool {
  @roles.get(node) is some(role) and role is not :excluded
}

// Whether a path joins two different query nodes, and has no excluded node.
pub spec fn Question.admits(self, path: [Node]) -> Bool {
  path.size >= 2
    and @asks_about(path[0])
    and @asks_about(path[path.size - 1])
    and path[0] != path[path.size - 1]
    and every node in path { @allows(node) }
}

// Whether a walk leads through ordinary nodes to a query node other than the first.
pub spec fn Question.is_finish(self, graph: Graph, walk: [Node]) -> Bool {
  walk.size >= 1
    and graph.has_walk(walk)
    and @query[1..].has(walk[walk.size - 1])
    and every at in 0..walk.size - 1 { @roles.get(walk[at]) == :ordinary }
}
