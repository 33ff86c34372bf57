// The proof that two members end up in one set exactly when the subgraph joins them.

part of groups

// Whether the subgraph joins any two members that are in one set.
spec fn is_sound(graph: Graph, members: Set<Node>, sets: UnionFind) -> Bool {
  every i in 0..members.size {
    0 <= sets.smallest_in_set(i) <= i and every j in 0..members.size {
      if i != j and sets.smallest_in_set(i) == sets.smallest_in_set(j) {
        joins(graph, members, members.key_at(i), members.key_at(j))
      }
    }
  }
}

// Whether a member is in one set with each of its neighbors that's a member.
spec fn has_merged(graph: Graph, members: Set<Node>, sets: UnionFind, position: Int) -> Bool {
  0 <= position < members.size
    and 0 <= members.key_at(position) < graph.names.size
    and every next: Node {
      if graph.has_edge(members.key_at(position), next) { is_merged(members, sets, position, next) }
    }
}

spec fn is_merged(members: Set<Node>, sets: UnionFind, position: Int, node: Node) -> Bool {
  if members.position(node) is some(other) {
    sets.smallest_in_set(other) == sets.smallest_in_set(position)
  }
}

proof fn an_edge_joins_sets(graph: Graph, members: Set<Node>, sets: UnionFind, a: Int, b: Int) {
  require is_sound(graph, members, sets), 0 <= a < members.size, 0 <= b < members.size
  require graph.has_edge(members.key_at(a), members.key_at(b))
  claim every i in 0..members.size {
    every j in 0..members.size {
      if sets.smallest_in_set(i) == sets.smallest_in_set(a)
          and sets.smallest_in_set(j) == sets.smallest_in_set(b) {
        joins(graph, members, members.key_at(i), members.key_at(j))
          and joins(graph, members, members.key_at(j), members.key_at(i))
      }
    }
  } by {
    (near, far) = (members.key_at(a), members.key_at(b))
    joins_itself(graph, members, near)
    joins_itself(graph, members, far)
    joins_across(graph, members, members.key_at(i), near, far, members.key_at(j))
    joins_across(graph, members, members.key_at(j), far, near, members.key_at(i))
  }
}

proof fn joins_itself(graph: Graph, members: Set<Node>, node: Node) {
  require members.has(node), 0 <= node < graph.names.size
  claim joins(graph, members, node, node)

  name = graph.names.key_at(node)
  walk = Walk { nodes: [name] }
  prove walk.connects(graph, name, name) and walk.stays_in(graph.names_in(members))
}

proof fn joins_across(graph: Graph, members: Set<Node>, from: Node, a: Node, b: Node, to: Node) {
  require joins(graph, members, from, a), graph.has_edge(a, b), joins(graph, members, b, to)
  claim joins(graph, members, from, to)

  names = graph.names
  walks.end_to_end(
    graph,
    names.key_at(from),
    names.key_at(a),
    names.key_at(b),
    names.key_at(to),
    graph.names_in(members),
  )
}

proof fn joined_members_share_a_set(graph: Graph, members: Set<Node>, sets: UnionFind) {
  require every at in 0..members.size { has_merged(graph, members, sets, at) }
  claim every a in members.keys() { joins(graph, members, a, a) } by {
    joins_itself(graph, members, a)
  }

  claim every i, a in members.keys() {
    every b in 0..graph.names.size {
      if joins(graph, members, a, b) { is_merged(members, sets, i, b) }
    }
  } by {
    (from, to) = (graph.names.key_at(a), graph.names.key_at(b))
    prove every walk: Walk {
      if walk.connects(graph, from, to) and walk.stays_in(graph.names_in(members)) {
        is_merged(members, sets, i, b)
      }
    } by {
      a_walk_stays_in_its_set(graph, members, sets, walk, i, walk.nodes.size - 1)
    }
  }
}

proof fn a_walk_stays_in_its_set(
  graph: Graph,
  members: Set<Node>,
  sets: UnionFind,
  walk: Walk,
  start: Int,
  at: Int,
) {
  require every position in 0..members.size { has_merged(graph, members, sets, position) }
  require graph.links_all(walk.nodes), walk.stays_in(graph.names_in(members))
  require 0 <= at < walk.nodes.size, members.position(graph.number(walk.nodes[0])) == start
  claim is_merged(members, sets, start, graph.number(walk.nodes[at]))

  if at > 0 {
    a_walk_stays_in_its_set(graph, members, sets, walk, start, at - 1)
  }
}
