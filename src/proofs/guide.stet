// The proof that a guide knows of every way to finish, and never expects too many new nodes. So it
// can't make the search give up on a path that fits.

part of guide

spec fn Exits.covers(self, target: Node, cost: Int) -> Bool {
  @first is some(first)
    and first.cost <= cost
    and (first.target == target or (@second is some(second) and second.cost <= cost))
}

spec fn covers(exits: [Exits], node: Node, target: Node, cost: Int) -> Bool {
  exits.get(node) is some(held) and held.covers(target, cost)
}

spec fn has_started(exits: [Exits], start: Visit) -> Bool {
  covers(exits, start.node, start.exit.target, start.exit.cost)
}

// `most` is the most that a step can be charged.
spec fn is_offered(exits: [Exits], is_open: [Bool], most: Int, exit: Exit, node: Node) -> Bool {
  is_open.get(node) != true or covers(exits, node, exit.target, exit.cost + most)
}

// Whether each node's exits have been offered to its open neighbors, apart from those that wait.
spec fn has_spread(
  graph: Graph,
  exits: [Exits],
  is_open: [Bool],
  most: Int,
  waiting: [Visit],
) -> Bool {
  exits.size == graph.names.size and every node, held in exits {
    every exit: Exit {
      every next: Node {
        if held.has(exit) and graph.has_edge(node, next) {
          is_offered(exits, is_open, most, exit, next)
            or any visit in waiting { visit.node == node and visit.exit == exit }
        }
      }
    }
  }
}

proof fn one_step_back(
  graph: Graph,
  guide: Guide,
  is_open: [Bool],
  most: Int,
  from: Node,
  to: Node,
  target: Node,
  cost: Int,
) {
  require has_spread(graph, guide.exits, is_open, most, []), most >= 0
  require graph.has_edge(from, to), is_open.get(from) == true, guide.reaches(to, target, cost)
  claim guide.reaches(from, target, cost + most)
}

proof fn cost_spreads(graph: Graph, guide: Guide, is_open: [Bool], walk: [Node]) {
  require has_spread(graph, guide.exits, is_open, u32.max_value(), [])
  require walk.size >= 1,
    graph.has_walk(walk),
    every at in 0..walk.size - 1 { is_open.get(walk[at]) == true }
  require guide.reaches(walk[walk.size - 1], walk[walk.size - 1], any_cost)
  claim guide.reaches(walk[0], walk[walk.size - 1], any_cost)

  if walk.size > 1 {
    cost_spreads(graph, guide, is_open, walk[1..])
    one_step_back(
      graph,
      guide,
      is_open,
      u32.max_value(),
      walk[0],
      walk[1],
      walk[walk.size - 1],
      any_cost,
    )
  }
}

spec fn Lookahead.stops_at(self, shown: Set<Node>, node: Node) -> Bool {
  @costs.reaches(node, node, any_cost)
    and @new_nodes.reaches(node, node, if shown.has(node) { 0 } else { 1 })
}

proof fn lookahead_spreads(
  graph: Graph,
  question: Question,
  shown: Set<Node>,
  guide: Guide,
  ahead: Lookahead,
  is_open: [Bool],
  walk: [Node],
) {
  require guide.knows_every_finish(graph, question),
    question.is_finish(graph, walk),
    walk.size <= 1 << 48
  require has_spread(graph, ahead.costs.exits, is_open, u32.max_value(), [])
  require has_spread(graph, ahead.new_nodes.exits, is_open, 1, [])
  require every node, role in question.roles {
    is_open.get(node) == (role is :ordinary and not shown.has(node))
  }

  require every node, held in guide.exits {
    if held.first is not none and (shown.has(node) or question.query.has(node)) {
      ahead.stops_at(shown, node)
    }
  }

  claim ahead.knows(shown, walk)

  if walk.size > 1 and not shown.has(walk[0]) {
    lookahead_spreads(graph, question, shown, guide, ahead, is_open, walk[1..])
    (stop, count) = (first_stop(shown, walk), count_new(shown, walk[1..]))
    one_step_back(graph, ahead.costs, is_open, u32.max_value(), walk[0], walk[1], stop, any_cost)
    one_step_back(graph, ahead.new_nodes, is_open, 1, walk[0], walk[1], stop, count)
  }
}
