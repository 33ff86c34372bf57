// The proof that no whole subgraph is smaller than the groups' trees together. Any whole subgraph
// holds a tree for each group, and no two of those share a node.

part of whole

proof fn allowed_nodes_connect(graph: Graph, question: Question, allowed: Set<Node>) {
  require question.is_about(graph), every node: Node { allowed.has(node) == question.allows(node) }
  claim every a in 0..graph.names.size {
    every b in 0..graph.names.size {
      joins(graph, allowed, a, b)
        == are_connected(graph, graph.names.key_at(a), graph.names.key_at(b), question.excluded)
    }
  } by {
    prove every walk: Walk {
      if walk.connects(graph, graph.names.key_at(a), graph.names.key_at(b)) {
        walk.stays_in(graph.names_in(allowed)) == walk.avoids(question.excluded)
      }
    } by {
      prove every name in walk.nodes { graph.knows(name) }
    }
  }
}

proof fn same_groups_are_whole(
  graph: Graph,
  question: Question,
  connected: Groups,
  joined: Groups,
  nodes: Set<Node>,
) {
  spec are_same = every a in question.query {
    every b in question.query {
      connected.get(a) != connected.get(b) or joined.get(a) == joined.get(b)
    }
  }

  require question.is_about(graph), are_connected_groups(graph, question, connected)
  require every a in question.query {
    every b in question.query {
      joined.get(a) != joined.get(b) or a == b or joins(graph, nodes, a, b)
    }
  }

  claim if are_same {
    is_whole(graph, graph.names_in(nodes), question.asked, question.excluded)
  }

  prove every a in question.asked {
    every b in question.asked {
      if are_same and a != b and are_connected(graph, a, b, question.excluded) {
        are_joined(graph, a, b, graph.names_in(nodes))
      }
    }
  } by {
    (from, to) = (graph.number(a), graph.number(b))
    prove question.query.has(from) and question.query.has(to)
    prove joins(graph, nodes, from, to)
  }
}

spec fn is_answer(graph: Graph, question: Question, shown: [Text]) -> Bool {
  (every name in shown { not question.excluded.has(name) })
    and is_whole(graph, shown, question.asked, question.excluded)
}

spec fn reaches(graph: Graph, shown: [Text], root: Node, node: Node) -> Bool {
  0 <= root < graph.names.size
    and 0 <= node < graph.names.size
    and are_joined(graph, graph.names.key_at(root), graph.names.key_at(node), shown)
}

// Whether a tree of different nodes has grown from `root`, within the subgraph.
spec fn has_grown(
  graph: Graph,
  question: Question,
  shown: [Text],
  root: Node,
  tree: [Node],
) -> Bool {
  is_tree(graph, question, tree)
    and tree[0] == root
    and tree.all_distinct(node => node)
    and every node in tree { reaches(graph, shown, root, node) }
}

// A tree can grow along a walk from its root, as far as the node at `end`.
proof fn grow_along(
  graph: Graph,
  question: Question,
  shown: [Text],
  root: Node,
  tree: [Node],
  walk: Walk,
  end: Int,
) {
  require question.is_about(graph), every name in shown { not question.excluded.has(name) }
  require has_grown(graph, question, shown, root, tree), 0 <= end < walk.nodes.size
  require graph.number(walk.nodes[0]) == root, graph.links_all(walk.nodes), walk.stays_in(shown)
  decreases end
  claim any grown: Tree {
    has_grown(graph, question, shown, root, grown.nodes)
      and grown.spans(graph, question, tree + [graph.number(walk.nodes[end])])
  }

  node = graph.number(walk.nodes[end])
  if end == 0 {
    same = Tree { nodes: tree }
    prove has_grown(graph, question, shown, root, same.nodes)
      and same.spans(graph, question, tree + [node])
  } else {
    before = graph.number(walk.nodes[end - 1])
    grow_along(graph, question, shown, root, tree, walk, end - 1)
    prefix = Walk { nodes: walk.nodes[..end + 1] }
    prove prefix.connects(graph, walk.nodes[0], walk.nodes[end]) and prefix.stays_in(shown)
    prove reaches(graph, shown, root, node)
      and question.allows(node)
      and graph.has_edge(node, before)
    prove every smaller: Tree {
      if has_grown(graph, question, shown, root, smaller.nodes)
          and smaller.spans(graph, question, tree + [before]) {
        any grown: Tree {
          has_grown(graph, question, shown, root, grown.nodes)
            and grown.spans(graph, question, tree + [node])
        }
      }
    } by {
      prove smaller.nodes.has(before) and every other in tree { smaller.nodes.has(other) }
      larger = Tree {
        nodes: if smaller.nodes.has(node) { smaller.nodes } else { smaller.nodes + [node] },
      }

      prove has_grown(graph, question, shown, root, larger.nodes)
        and larger.spans(graph, question, tree + [node])
    }
  }
}

proof fn grow_to_tips(graph: Graph, question: Question, shown: [Text], root: Node, tips: [Node]) {
  require question.is_about(graph), every name in shown { not question.excluded.has(name) }
  require reaches(graph, shown, root, root), every tip in tips { reaches(graph, shown, root, tip) }
  decreases tips.size
  claim any grown: Tree {
    has_grown(graph, question, shown, root, grown.nodes) and grown.spans(graph, question, tips)
  }

  if tips.last() is some(tip) {
    earlier = tips[..tips.size - 1]
    grow_to_tips(graph, question, shown, root, earlier)
    prove reaches(graph, shown, root, tip)
    prove every smaller: Tree {
      every walk: Walk {
        if has_grown(graph, question, shown, root, smaller.nodes)
            and smaller.spans(graph, question, earlier)
            and walk.connects(graph, graph.names.key_at(root), graph.names.key_at(tip))
            and walk.stays_in(shown) {
          any grown: Tree {
            has_grown(graph, question, shown, root, grown.nodes)
              and grown.spans(graph, question, tips)
          }
        }
      }
    } by {
      grow_along(graph, question, shown, root, smaller.nodes, walk, walk.nodes.size - 1)
      prove every other in tips { (smaller.nodes + [tip]).has(other) }
    }
  } else {
    seed = Tree { nodes: [root] }
    prove has_grown(graph, question, shown, root, seed.nodes) and seed.spans(graph, question, tips)
  }
}

spec data Reached { nodes: List<Node> }

spec fn Reached.is_from(self, graph: Graph, shown: [Text], roots: [Node]) -> Bool {
  @nodes.all_distinct(node => node) and every node in @nodes {
    any root in roots { reaches(graph, shown, root, node) }
  }
}

// Whether the subgraph joins at least `count` different nodes to these roots.
spec fn has_reached(graph: Graph, shown: [Text], roots: [Node], count: Int) -> Bool {
  count <= 0 or any reached: Reached {
    reached.is_from(graph, shown, roots) and reached.nodes.size >= count
  }
}

proof fn trees_are_apart(
  graph: Graph,
  question: Question,
  shown: [Text],
  roots: [Node],
  root: Node,
  tree: [Node],
  count: Int,
) {
  require has_reached(graph, shown, roots, count), has_grown(graph, question, shown, root, tree)
  require every other in roots { not reaches(graph, shown, other, root) }
  claim has_reached(graph, shown, roots + [root], count + tree.size)

  prove every other in roots {
    every node in tree {
      if reaches(graph, shown, other, node) { false }
    }
  } by {
    names = graph.names
    walks.joined_by_way_of(
      graph,
      names.key_at(other),
      names.key_at(root),
      names.key_at(node),
      shown,
    )
  }

  prove (roots + [root]).has(root)

  alone = Reached { nodes: tree }
  prove alone.is_from(graph, shown, roots + [root])
  prove every reached: Reached {
    if reached.is_from(graph, shown, roots) and reached.nodes.size >= count {
      has_reached(graph, shown, roots + [root], count + tree.size)
    }
  } by {
    more = Reached { nodes: reached.nodes + tree }
    prove more.is_from(graph, shown, roots + [root])
  }
}

proof fn one_more_group(
  graph: Graph,
  question: Question,
  connected: Groups,
  at: Int,
  tips: [Node],
  count: Int,
  size: Int,
) {
  require question.is_about(graph), are_connected_groups(graph, question, connected)
  require 0 <= at < question.query.size, tips.size > 0
  require every node in question.query[..at] {
    connected.get(node) != connected.get(question.query[at])
  }

  require every tip in tips {
    question.query[at + 1..].has(tip) and connected.get(tip) == connected.get(question.query[at])
  }

  require every tree: Tree {
    if tree.spans(graph, question, tips) and tree.nodes[0] == question.query[at] {
      size <= tree.nodes.size
    }
  }

  claim every shown: List<Text> {
    if is_answer(graph, question, shown)
        and has_reached(graph, shown, question.query[..at], count) {
      has_reached(graph, shown, question.query[..at + 1], count + size)
    }
  } by {
    (roots, root) = (question.query[..at], question.query[at])
    name = graph.names.key_at(root)

    prove every other in roots { not reaches(graph, shown, other, root) }
    walks.joined_by_way_of(graph, name, name, graph.names.key_at(tips[0]), shown)
    grow_to_tips(graph, question, shown, root, tips)
    prove every tree: Tree {
      if has_grown(graph, question, shown, root, tree.nodes) and tree.spans(graph, question, tips) {
        has_reached(graph, shown, roots + [root], count + size)
      }
    } by {
      trees_are_apart(graph, question, shown, roots, root, tree.nodes, count)
    }
  }
}

proof fn nothing_smaller_is_whole(graph: Graph, question: Question, size: Int) {
  require every shown: List<Text> {
    if is_answer(graph, question, shown) { has_reached(graph, shown, question.query, size) }
  }

  claim not can_be_whole(size - 1, graph, question.asked, question.excluded)

  prove every shown: List<Text> {
    every reached: Reached {
      if reached.is_from(graph, shown, question.query) { reached.nodes.size <= shown.size }
    }
  } by {
    numbers = shown.map(name => graph.number(name))
    pigeonhole(reached.nodes, node => node, numbers)
  }
}

proof fn these_are_whole(graph: Graph, question: Question, nodes: Set<Node>) {
  require question.is_about(graph), every node in nodes { question.allows(node) }
  require is_whole(graph, graph.names_in(nodes), question.asked, question.excluded)
  claim can_be_whole(nodes.size, graph, question.asked, question.excluded)

  shown = graph.names_in(nodes)
  prove shown.all_distinct(name => name)
  pigeonhole(shown, name => graph.number(name), nodes.keys())
  prove every name in shown { not question.excluded.has(name) }
}

pub proof fn more_nodes_stay_whole(
  graph: Graph,
  question: Question,
  fewer: Set<Node>,
  more: Set<Node>,
) {
  require every node in fewer { more.has(node) }
  claim if is_whole(graph, graph.names_in(fewer), question.asked, question.excluded) {
    is_whole(graph, graph.names_in(more), question.asked, question.excluded)
  }

  prove every walk: Walk {
    if walk.stays_in(graph.names_in(fewer)) { walk.stays_in(graph.names_in(more)) }
  }
}
