// Says when a path is too weak to spend any of the budget on.

import ./costs { scaled_log }
import ./groups { joins }
import ./weighted { Graph, Node }

// The cost of one part in 10^9, which is more than rounding can come to between two paths of a
// million nodes. Allowing for it keeps a path that's exactly at the cutoff.
const tolerance = scaled_log(1.0 + 1e-9)

// It compares costs, since strengths can underflow. It's no part of a `Question`, so that the
// searches can't see it, and find the same paths whatever it is.
pub type Cutoff {
  // How much more than the strongest path another may cost. A cutoff of 0 sets no limit.
  pub readonly margin: i128?,
}

// Returns none unless `fraction` is a number from 0 to 1.
pub fn Cutoff.of(fraction: F64) -> Cutoff? {
  claim (result is not none) == (0.0 <= fraction <= 1.0)
  claim if result is some(cutoff) { (cutoff.margin is none) == (fraction == 0.0) }

  if not (0.0 <= fraction <= 1.0) { return none }
  if fraction == 0.0 { return Cutoff { margin: none } }
  Cutoff { margin: i128(tolerance) - scaled_log(fraction) }
}

// Whether a path that costs `cost` falls below the cutoff, next to one that costs `earlier`.
pub fn Cutoff.rejects(self, cost: i128, earlier: i128) -> Bool {
  @margin is some(margin) and cost - earlier > margin
}

// The claims about a cutoff are written in these terms.

// Whether every path is free or reaches the cutoff, or else joins two nodes for a whole answer.
pub spec fn Cutoff.is_met(self, graph: Graph, paths: [List<Node>], is_whole: Bool) -> Bool {
  every at, path in paths {
    is_free(paths[..at], path)
      or @is_reached(graph, paths[..at], path)
      or (is_whole and is_joining(graph, paths[..at], path))
  }
}

pub spec fn Cutoff.is_reached(self, graph: Graph, earlier: [List<Node>], path: [Node]) -> Bool {
  every other in earlier {
    if @margin is some(margin)
        and graph.cost(path) returns cost
        and graph.cost(other) returns rival {
      cost - rival <= margin
    }
  }
}

pub spec fn is_free(earlier: [List<Node>], path: [Node]) -> Bool {
  every node in path {
    any other in earlier { other.has(node) }
  }
}

// Whether the subgraph of the earlier paths leaves a path's ends apart.
pub spec fn is_joining(graph: Graph, earlier: [List<Node>], path: [Node]) -> Bool {
  path.size >= 2 and any shown: Set<Node> {
    (every other in earlier {
      every node in other { shown.has(node) }
    }) and not joins(graph, shown, path[0], path[path.size - 1])
  }
}
