// What a caller asks, checked and put in terms of a graph's node numbers.

import ./weighted { Graph, Node }

pub type QuestionError =
  | too_few_query_nodes
  | unknown_query_node(Text)
  | excluded_query_node(Text)
  | negative_budget

QuestionError is Shown {
  fn text(self) -> Text {
    match self {
      :too_few_query_nodes => "a query needs at least two different nodes"
      :unknown_query_node(name) => "the query node {name} isn't in the graph"
      :excluded_query_node(name) => "the query node {name} is also excluded"
      :negative_budget => "the budget can't be negative"
    }
  }
}

pub type Role = query | excluded | ordinary

pub data Question {
  // In the caller's order, without repeats.
  query: List<Node>,
  // One for each node of the graph.
  roles: List<Role>,
  budget: Int,
}

pub fn Question.new(graph: Graph, query: [Text], budget: Int, excluded: [Text]) -> Question
    fails QuestionError {
  if budget < 0 { fail :negative_budget }

  var roles = List.filled(graph.names.size, Role.ordinary)
  for name in excluded {
    if graph.names.position(name) is some(node) { roles[node] = :excluded }
  }

  var nodes = List<Node>()
  for name in query {
    // Calling an unknown node "unconnected" would pass off a misspelling as a finding.
    node = graph.names.position(name) else fail :unknown_query_node(name)
    match roles[node] {
      :excluded => fail :excluded_query_node(name)
      :query => {}
      :ordinary => {
        roles[node] = :query
        nodes.push(node)
      }
    }
  }

  if nodes.size < 2 { fail :too_few_query_nodes }
  Question { query: nodes, roles, budget }
}
