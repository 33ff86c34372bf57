// What it means for two nodes to be connected, in the caller's names. Only claims use this.

import ./weighted { Graph }

// A walk may repeat a node. Cutting out its loops leaves a path that's no longer, so what the
// claims say of walks is true of paths too.
pub spec data Walk { nodes: List<Text> }

pub spec fn Walk.connects(self, graph: Graph, from: Text, to: Text) -> Bool {
  @nodes.first() == from and @nodes.last() == to and graph.links_all(@nodes)
}

pub spec fn Walk.avoids(self, excluded: [Text]) -> Bool {
  every node in @nodes { not excluded.has(node) }
}

pub spec fn are_connected(graph: Graph, from: Text, to: Text, excluded: [Text]) -> Bool {
  any walk: Walk { walk.connects(graph, from, to) and walk.avoids(excluded) }
}

// Whether a walk of at most `size` nodes connects them.
pub spec fn fit_in(size: Int, graph: Graph, from: Text, to: Text, excluded: [Text]) -> Bool {
  any walk: Walk {
    walk.connects(graph, from, to) and walk.avoids(excluded) and walk.nodes.size <= size
  }
}

pub proof fn one_step_further(
  size: Int,
  graph: Graph,
  from: Text,
  to: Text,
  next: Text,
  excluded: [Text],
) {
  require fit_in(size, graph, from, to, excluded), graph.links(to, next), not excluded.has(next)
  claim fit_in(size + 1, graph, from, next, excluded)

  prove every walk: Walk {
    if walk.connects(graph, from, to) and walk.avoids(excluded) and walk.nodes.size <= size {
      fit_in(size + 1, graph, from, next, excluded)
    }
  } by {
    longer = Walk { nodes: walk.nodes + [next] }
    prove longer.connects(graph, from, next) and longer.avoids(excluded)
  }
}
