// Says what it takes for a subgraph to be whole, which is to join every two query nodes that are
// connected.

import ./groups { Groups, groups_within }
import ./question { Question }
import ./trees { best_tree }
import ./weighted { Graph, Node }

// Gives the same label to query nodes that some path connects, without an excluded node.
pub fn connected_groups(graph: Graph, question: Question) -> Groups {
  var allowed = Set<Node>()
  for node, role in question.roles {
    if role is not :excluded { allowed.add(node) }
  }

  groups_within(graph, allowed, question.query)
}

pub fn joins_each_group(
  graph: Graph,
  question: Question,
  connected: Groups,
  nodes: Set<Node>,
) -> Bool {
  joined = groups_within(graph, nodes, question.query)
  question.query.all(
    a => question.query.all(b => connected[a] != connected[b] or joined[a] == joined[b])
  )
}

// The nodes of a smallest whole subgraph, which holds the strongest trees of any that's as small.
// No node can serve two groups, so each gets its own best tree.
pub fn smallest_set(graph: Graph, question: Question, connected: Groups) -> Set<Node> {
  proved require question.join_first

  var nodes = Set<Node>()
  for at, root in question.query {
    // A group is joined from its first node, and a node that's connected to no other needs nothing.
    if question.query[..at].any(node => connected[node] == connected[root]) { continue }
    tips = question.query[at + 1..].filter(node => connected[node] == connected[root])
    if not tips.is_empty() { nodes.add_all(best_tree(graph, question, root, tips)) }
  }

  nodes
}
