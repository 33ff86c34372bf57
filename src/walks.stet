// What it means for two nodes to be connected, in the caller's names. Only claims use this.

import ./weighted { Graph }

// A walk may repeat a node. Cutting out its loops leaves a path that's no longer, so what the
// claims say of walks is true of paths too.
pub spec data Walk { nodes: List<Text> }

pub spec fn Walk.connects(self, graph: Graph, from: Text, to: Text) -> Bool {
  @nodes.first() == from and @nodes.last() == to and graph.links_all(@nodes)
}

pub spec fn Walk.avoids(self, excluded: [Text]) -> Bool {
  every node in @nodes { not excluded.has(node) }
}

pub spec fn Walk.stays_in(self, shown: [Text]) -> Bool {
  every node in @nodes { shown.has(node) }
}

// Whether the subgraph on `shown` has a walk between them.
pub spec fn are_joined(graph: Graph, from: Text, to: Text, shown: [Text]) -> Bool {
  any walk: Walk { walk.connects(graph, from, to) and walk.stays_in(shown) }
}

// Whether these nodes are a path between two different query nodes, with none that's excluded.
pub spec fn is_query_path(graph: Graph, nodes: [Text], query: [Text], excluded: [Text]) -> Bool {
  nodes.size >= 2
    and query.has(nodes[0])
    and query.has(nodes[nodes.size - 1])
    and graph.links_all(nodes)
    and nodes.all_distinct(node => node)
    and every node in nodes { not excluded.has(node) }
}

// Whether a path would bring a new node, and keep within the budget.
pub spec fn could_be_added(path: [Text], shown: [Text], budget: Int) -> Bool {
  0 < path.count(node => not shown.has(node)) <= budget - shown.size
}

pub spec fn are_connected(graph: Graph, from: Text, to: Text, excluded: [Text]) -> Bool {
  any walk: Walk { walk.connects(graph, from, to) and walk.avoids(excluded) }
}

// Whether a walk of at most `size` nodes connects them.
pub spec fn fit_in(size: Int, graph: Graph, from: Text, to: Text, excluded: [Text]) -> Bool {
  any walk: Walk {
    walk.connects(graph, from, to) and walk.avoids(excluded) and walk.nodes.size <= size
  }
}

// Whether the subgraph on `shown` joins every two query nodes that are connected.
pub spec fn is_whole(graph: Graph, shown: [Text], query: [Text], excluded: [Text]) -> Bool {
  every a in query {
    every b in query {
      a == b or not are_connected(graph, a, b, excluded) or are_joined(graph, a, b, shown)
    }
  }
}

// Whether some subgraph of at most `size` nodes is whole, and has no excluded node.
pub spec fn can_be_whole(size: Int, graph: Graph, query: [Text], excluded: [Text]) -> Bool {
  any shown: List<Text> {
    shown.size <= size
      and (every node in shown { not excluded.has(node) })
      and is_whole(graph, shown, query, excluded)
  }
}

pub proof fn one_step_further(
  size: Int,
  graph: Graph,
  from: Text,
  to: Text,
  next: Text,
  excluded: [Text],
) {
  require fit_in(size, graph, from, to, excluded), graph.links(to, next), not excluded.has(next)
  claim fit_in(size + 1, graph, from, next, excluded)

  prove every walk: Walk {
    if walk.connects(graph, from, to) and walk.avoids(excluded) and walk.nodes.size <= size {
      fit_in(size + 1, graph, from, next, excluded)
    }
  } by {
    longer = Walk { nodes: walk.nodes + [next] }
    prove longer.connects(graph, from, next) and longer.avoids(excluded)
  }
}

pub proof fn end_to_end(graph: Graph, from: Text, a: Text, b: Text, to: Text, shown: [Text]) {
  require are_joined(graph, from, a, shown), graph.links(a, b), are_joined(graph, b, to, shown)
  claim are_joined(graph, from, to, shown)

  prove every head: Walk {
    every tail: Walk {
      if head.connects(graph, from, a)
          and head.stays_in(shown)
          and tail.connects(graph, b, to)
          and tail.stays_in(shown) {
        are_joined(graph, from, to, shown)
      }
    }
  } by {
    combined = Walk { nodes: head.nodes + tail.nodes }
    prove combined.connects(graph, from, to) and combined.stays_in(shown)
  }
}

pub proof fn joined_by_way_of(graph: Graph, a: Text, b: Text, middle: Text, shown: [Text]) {
  require are_joined(graph, a, middle, shown), are_joined(graph, b, middle, shown)
  claim are_joined(graph, a, b, shown)

  joining_goes_both_ways(graph, shown, shown)
  prove every head: Walk {
    every tail: Walk {
      if head.connects(graph, a, middle)
          and head.stays_in(shown)
          and tail.connects(graph, middle, b)
          and tail.stays_in(shown) {
        are_joined(graph, a, b, shown)
      }
    }
  } by {
    combined = Walk { nodes: head.nodes + tail.nodes[1..] }
    prove combined.connects(graph, a, b) and combined.stays_in(shown)
  }
}

// Neither the order of the ends nor that of the shown nodes matters.
pub proof fn joining_goes_both_ways(graph: Graph, shown: [Text], same: [Text]) {
  require every name: Text { shown.has(name) == same.has(name) }
  claim every a: Text {
    every b: Text {
      are_joined(graph, a, b, shown) == are_joined(graph, a, b, same)
    }
  }

  claim every a: Text {
    every b: Text {
      if are_joined(graph, a, b, same) { are_joined(graph, b, a, same) }
    }
  } by {
    prove every walk: Walk {
      if walk.connects(graph, a, b) and walk.stays_in(same) { are_joined(graph, b, a, same) }
    } by {
      back = Walk { nodes: walk.nodes.reversed() }
      prove back.connects(graph, b, a) and back.stays_in(same)
    }
  }
}

// Cutting out a walk's loops leaves a path.
pub proof fn a_path_fits(
  size: Int,
  graph: Graph,
  query: [Text],
  a: Text,
  b: Text,
  excluded: [Text],
) {
  require query.has(a), query.has(b), a != b, fit_in(size, graph, a, b, excluded)
  decreases max(size, 0)
  claim any path: List<Text> {
    is_query_path(graph, path, query, excluded) and path.size <= size
  }

  if fit_in(size - 1, graph, a, b, excluded) {
    a_path_fits(size - 1, graph, query, a, b, excluded)
  } else {
    prove every walk: Walk {
      if walk.connects(graph, a, b) and walk.avoids(excluded) and walk.nodes.size <= size {
        is_query_path(graph, walk.nodes, query, excluded) and walk.nodes.size <= graph.names.size
      }
    } by {
      prove every j in 0..walk.nodes.size {
        every i in 0..j {
          if walk.nodes[i] == walk.nodes[j] { false }
        }
      } by {
        shorter = Walk { nodes: walk.nodes[..i] + walk.nodes[j..] }
        prove shorter.connects(graph, a, b) and shorter.avoids(excluded)
      }

      prove every name in walk.nodes { graph.knows(name) }
      pigeonhole(walk.nodes, name => name, graph.names.keys())
    }
  }
}
