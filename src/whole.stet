// Says what it takes for a subgraph to be whole, which is to join every two query nodes that are
// connected.

part proofs/whole

import ./groups { Groups, groups_within, joins }
import ./question { Question }
import ./tree_sizes { Tree, is_tree }
import ./trees { best_tree }
import ./walks { Walk, are_connected, are_joined, can_be_whole, is_whole }
import ./weighted { Graph, Node }

// Gives the same label to query nodes that some path connects, without an excluded node.
pub fn connected_groups(graph: Graph, question: Question) -> Groups {
  proved require question.is_about(graph)
  claim are_connected_groups(graph, question, result)

  var allowed = Set<Node>()
  for node, role in question.roles {
    invariant every other: Node {
      allowed.has(other) == (other < node and question.allows(other))
    }

    if role is not :excluded { allowed.add(node) }
  }

  proof allowed_nodes_connect(graph, question, allowed)
  groups_within(graph, allowed, question.query)
}

pub fn joins_each_group(
  graph: Graph,
  question: Question,
  connected: Groups,
  nodes: Set<Node>,
) -> Bool {
  proved require question.is_about(graph), are_connected_groups(graph, question, connected)
  claim if result {
    is_whole(graph, graph.names_in(nodes), question.asked, question.excluded)
  }

  joined = groups_within(graph, nodes, question.query)
  proof same_groups_are_whole(graph, question, connected, joined, nodes)
  question.query.all(
    a => question.query.all(
      b => connected.get(a) != connected.get(b) or joined.get(a) == joined.get(b)
    )
  )
}

// The nodes of a smallest whole subgraph, which holds the strongest trees of any that's as small.
// No node can serve two groups, so each gets its own best tree.
pub fn smallest_set(graph: Graph, question: Question, connected: Groups) -> Set<Node> {
  proved require question.is_about(graph), are_connected_groups(graph, question, connected)
  proved require question.join_first
  claim is_smallest_budget(result.size, graph, question)

  var nodes = Set<Node>()
  for at, root in question.query {
    invariant every shown: List<Text> {
      if is_answer(graph, question, shown) {
        has_reached(graph, shown, question.query[..at], nodes.size)
      }
    }

    // A group is joined from its first node, and a node that's connected to no other needs nothing.
    if question.query[..at].any(node => connected[node] == connected[root]) { continue }
    tips = question.query[at + 1..].filter(node => connected[node] == connected[root])
    if tips.is_empty() { continue }

    tree = best_tree(graph, question, root, tips)
    proof one_more_group(graph, question, connected, at, tips, nodes.size, tree.size)
    nodes.add_all(tree)
  }

  if nodes.any(node => question.roles[node] is :excluded)
      or not joins_each_group(graph, question, connected, nodes) {
    panic("the trees join each group, and have no excluded node")
  }

  proof nothing_smaller_is_whole(graph, question, nodes.size)
  proof these_are_whole(graph, question, nodes)
  nodes
}

// The claims above are written in these terms.

pub spec fn is_smallest_budget(size: Int, graph: Graph, question: Question) -> Bool {
  can_be_whole(size, graph, question.asked, question.excluded)
    and not can_be_whole(size - 1, graph, question.asked, question.excluded)
}

pub spec fn are_connected_groups(graph: Graph, question: Question, groups: Groups) -> Bool {
  (every node in question.query { groups.has(node) and 0 <= node < graph.names.size })
    and every a in question.query {
      every b in question.query {
        (groups.get(a) == groups.get(b))
          == (a == b
            or are_connected(
              graph,
              graph.names.key_at(a),
              graph.names.key_at(b),
              question.excluded,
            ))
      }
    }
}
