// Works out which nodes a subgraph joins.

part proofs/groups

import graph { UnionFind }
import ./walks { Walk, are_joined }
import ./weighted { Graph, Node }

// The label of each of some nodes. Those with the same label are a group.
pub type Groups = Map<Node, Node>

// Labels each of `nodes` with a node, which is the same for those that the subgraph on `members`
// joins.
pub fn groups_within(graph: Graph, members: Set<Node>, nodes: [Node]) -> Groups {
  claim every node in nodes { result.has(node) }
  claim every a in nodes {
    every b in nodes {
      (result[a] == result[b]) == (a == b or joins(graph, members, a, b))
    }
  }

  labels = label_members(graph, members)
  Map.of(nodes, node => {
    position = members.position(node) else return (node, node)
    (node, members.key_at(labels[position]))
  })
}

// For each member, the position of the first member that it's joined to.
fn label_members(graph: Graph, members: Set<Node>) -> List<Size> {
  claim result.size == members.size and every at, label in result { label <= at }
  claim every i, a in members.keys() {
    every j, b in members.keys() { (result[i] == result[j]) == joins(graph, members, a, b) }
  }

  var sets = UnionFind.new()
  for position, member in members.keys() {
    invariant is_sound(graph, members, sets)
    invariant every at in 0..position { has_merged(graph, members, sets, at) }

    neighbors = graph.neighbors(member)
    for at, neighbor in neighbors {
      invariant is_sound(graph, members, sets)
      invariant every done in 0..position { has_merged(graph, members, sets, done) }
      invariant every seen in neighbors[..at] { is_merged(members, sets, position, seen) }

      other = members.position(Int(neighbor)) else continue
      proof an_edge_joins_sets(graph, members, sets, position, other)
      _ = sets.union(position, other)
    }
  }

  proof joined_members_share_a_set(graph, members, sets)
  sets.labels(members.size)
}

pub spec fn joins(graph: Graph, members: Set<Node>, a: Node, b: Node) -> Bool {
  0 <= a < graph.names.size
    and 0 <= b < graph.names.size
    and are_joined(graph, graph.names.key_at(a), graph.names.key_at(b), graph.names_in(members))
}
