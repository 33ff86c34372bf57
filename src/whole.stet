// Says what it takes for a subgraph to be whole, which is to join every two query nodes that are
// connected.

import ./groups { Groups, groups_within }
import ./question { Question }
import ./tree_sizes { fewest_edges }
import ./weighted { Graph, Node }

// Gives the same label to query nodes that some path connects, without an excluded node.
pub fn connected_groups(graph: Graph, question: Question) -> Groups {
  var allowed = Set<Node>()
  for node, role in question.roles {
    if role is not :excluded { allowed.add(node) }
  }

  groups_within(graph, allowed, question.query)
}

pub fn joins_each_group(
  graph: Graph,
  question: Question,
  connected: Groups,
  nodes: Set<Node>,
) -> Bool {
  joined = groups_within(graph, nodes, question.query)
  question.query.all(
    a => question.query.all(b => connected[a] != connected[b] or joined[a] == joined[b])
  )
}

// The fewest nodes that a whole subgraph can have. No node can serve two groups.
pub fn smallest_size(graph: Graph, question: Question, connected: Groups) -> Int {
  var size = 0
  for at, root in question.query {
    // A group is counted at its first node, and a node that's connected to no other needs nothing.
    if question.query[..at].any(node => connected[node] == connected[root]) { continue }
    tips = question.query[at + 1..].filter(node => connected[node] == connected[root])
    if tips.is_empty() { continue }

    size += fewest_edges(graph, question, tips)[(1 << tips.size) - 1][root] + 1
  }

  size
}
