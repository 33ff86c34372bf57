// Lower bounds on what it takes to finish a path from each node, which steer the search, as in A*.

part proofs/guide

import ./costs { StepCost }
import ./groups { Groups }
import ./question { Question }
import ./ranking { count_new }
import ./weighted { Graph, Node }

// A guide's costs are rounded down to multiples of this, and counted in them. They're still lower
// bounds, and they fit in half the memory, which is what a guide spends its time waiting for.
pub const rough_unit = 1 << 32

// A rough cost, or a count of nodes. Dijkstra's algorithm relies on it never being negative.
type Cost = Int where it >= 0

// The cost of getting to a target.
type Exit { target: Node, cost: Cost }

// A node's cheapest exits to two different targets. Two are enough to answer "which is the
// cheapest, apart from this one?"
type Exits { first: Exit? = none, second: Exit? = none }
  claim if @second is some(second) {
    @first is some(first) and first.target != second.target and first.cost <= second.cost
  }

type Visit { node: Node, exit: Exit }

pub type Guide { exits: List<Exits> }

// A guide to the query nodes. It ignores what's shown, so it serves for a whole question. The first
// query node isn't a target, since the search finds that one's paths by starting there.
pub fn Guide.new(graph: Graph, question: Question) -> Guide {
  claim result.knows_every_finish(graph, question)

  targets = question.query[1..].map(target => Exit { target, cost: 0 })
  is_open = question.roles.map(role => role is :ordinary)
  guide = guide_to(graph, starts_at(targets), is_open, roughly)
  prove every walk: List<Node> {
    if question.is_finish(graph, walk) { guide.reaches(walk[0], walk[walk.size - 1], any_cost) }
  } by {
    cost_spreads(graph, guide, is_open, walk)
  }

  guide
}

// The least cost from `node` by way of a target other than `barred`, or none if there's no way.
pub fn Guide.least(self, node: Node, barred: Node) -> Int? {
  exits = @exits[node]
  if exits.first?.target == barred { exits.second?.cost } else { exits.first?.cost }
}

// Sharper bounds for the nodes that aren't shown, which only hold until the next path is added. The
// targets are the nodes where a run of new nodes can end.
pub data Lookahead {
  costs: Guide,
  // How many new nodes it takes, counting the one that's asked about.
  new_nodes: Guide,
}

pub fn Guide.look_ahead(self, graph: Graph, question: Question, shown: Set<Node>) -> Lookahead {
  claim if @knows_every_finish(graph, question) {
    result.knows_every_finish(graph, question, shown)
  }

  by_cost = @exits_at(Set.of(question.query).union(shown))
  by_count = by_cost.map(exit => Exit { ..exit, cost: if shown.has(exit.target) { 0 } else { 1 } })
  is_open = List.filled_by(
    question.roles.size,
    node => question.roles[node] is :ordinary and not shown.has(node),
  )
  costs = guide_to(graph, starts_at(by_cost), is_open, roughly)
  new_nodes = guide_to(graph, starts_at(by_count), is_open, _ => 1)
  ahead = Lookahead { costs, new_nodes }
  prove every walk: List<Node> {
    if @knows_every_finish(graph, question) and question.is_finish(graph, walk) {
      ahead.knows(shown, walk)
    }
  } by {
    lookahead_spreads(graph, question, shown, self, ahead, is_open, walk)
  }

  ahead
}

// Makes a target of each of these nodes that has a way to finish, at the cost of its cheapest.
fn Guide.exits_at(self, nodes: Set<Node>) -> List<Exit> {
  claim result.all_distinct(exit => exit.target)
  claim every node, held in @exits {
    held.first is none or not nodes.has(node) or result.any(exit => exit.target == node)
  }

  nodes.filter_map(target => @exits[target].first.map(exit => Exit { target, cost: exit.cost }))
}

// Bounds on what it takes to get from each node to a group of query nodes. The targets are the
// groups' labels.
pub data GroupGuide {
  costs: Guide,
  // How many new nodes it takes, not counting the one that's asked about.
  new_nodes: Guide,
}

pub fn GroupGuide.new(
  graph: Graph,
  question: Question,
  shown: Set<Node>,
  groups: Groups,
) -> GroupGuide {
  starts = question.query.map(node => Visit { node, exit: Exit { target: groups[node], cost: 0 } })
  is_open = question.roles.map(role => role is :ordinary)
  GroupGuide {
    costs: guide_to(graph, starts, is_open, roughly),
    new_nodes: guide_to(graph, starts, is_open, _ => 1, free: shown),
  }
}

fn starts_at(targets: [Exit]) -> List<Visit> {
  targets.map(exit => Visit { node: exit.target, exit })
}

fn roughly(cost: StepCost) -> u32 { u32(cost / rough_unit) }

// Runs Dijkstra's algorithm backward from all of the starts at once. `charge` says what to count
// for a step of a given cost, unless it's onto a node that's `free`.
fn guide_to(
  graph: Graph,
  starts: [Visit],
  is_open: [Bool],
  charge: fn(StepCost) -> u32,
  free: Set<Node> = Set(),
) -> Guide {
  spec most = charge(StepCost.max_value())

  proved require starts.all_distinct(start => start.node)
  claim every start in starts { has_started(result.exits, start) }
  claim has_spread(graph, result.exits, is_open, most, [])

  var exits = List.filled(graph.names.size, Exits {}), queue = Heap<Visit>()
  for start in starts {
    invariant every node, held in exits {
      held.second is none
        and (held.first is none
          or queue.items().any(visit => visit.node == node and held.first == visit.exit))
    }

    exits[start.node] = Exits { first: start.exit }
    queue.push(start, is_cheaper)
  }

  while queue.pop(is_cheaper) is some(visit) {
    invariant every start in starts { has_started(exits, start) }
    invariant has_spread(graph, exits, is_open, most, queue.items())

    if not exits[visit.node].has(visit.exit) { continue }

    is_free = free.has(visit.node)
    costs = graph.arrival_costs(visit.node)
    neighbors = graph.neighbors(visit.node)
    for at, node in neighbors {
      invariant has_spread(graph, exits, is_open, most, queue.items() + [visit])
      invariant every seen in neighbors[..at] { is_offered(exits, is_open, most, visit.exit, seen) }

      step = if is_free { 0 } else { charge(costs[at]) }
      exit = Exit { ..visit.exit, cost: visit.exit.cost + step }
      if is_open[node] and exits[node].offer(exit) { queue.push(Visit { node, exit }, is_cheaper) }
    }
  }

  Guide { exits }
}

fn is_cheaper(a: Visit, b: Visit) -> Bool { a.exit.cost < b.exit.cost }

fn Exits.has(self, exit: Exit) -> Bool { @first == exit or @second == exit }

// Keeps an exit if it's one of the best two, and returns whether it did.
fn Exits.offer(edit self, exit: Exit) -> Bool {
  claim @covers(exit.target, exit.cost)
  claim every target: Node {
    every cost: Int {
      if (old self).covers(target, cost) { @covers(target, cost) }
    }
  }

  claim every other: Exit {
    if @has(other) { (old self).has(other) or (result and other == exit) }
  }

  has_same_target = @first?.target == exit.target
  if exit.beats(@first) {
    if not has_same_target { @second = @first }
    @first = exit
    return true
  }

  if has_same_target or not exit.beats(@second) { return false }
  @second = exit
  true
}

fn Exit.beats(self, other: Exit?) -> Bool {
  rival = other else return true
  @cost < rival.cost
}

// The claims above are written in these terms.

// No cost is more than this.
const any_cost = Int.max_value()

// Whether `least` is at most `cost` at this node, so long as `target` isn't the one that's barred.
pub spec fn Guide.reaches(self, node: Node, target: Node, cost: Int) -> Bool {
  covers(@exits, node, target, cost)
}

pub spec fn Guide.knows_every_finish(self, graph: Graph, question: Question) -> Bool {
  every walk: List<Node> {
    if question.is_finish(graph, walk) { @reaches(walk[0], walk[walk.size - 1], any_cost) }
  }
}

pub spec fn Lookahead.knows_every_finish(
  self,
  graph: Graph,
  question: Question,
  shown: Set<Node>,
) -> Bool {
  every walk: List<Node> {
    if question.is_finish(graph, walk) { @knows(shown, walk) }
  }
}

// Whether it sees a way on from a walk's start, and expects no more new nodes than the walk has.
pub spec fn Lookahead.knows(self, shown: Set<Node>, walk: [Node]) -> Bool {
  1 <= walk.size <= 1 << 48
    and @costs.reaches(walk[0], first_stop(shown, walk), any_cost)
    and @new_nodes.reaches(walk[0], first_stop(shown, walk), count_new(shown, walk))
}

// Where the run of new nodes at the start of a walk ends.
pub spec fn first_stop(shown: Set<Node>, walk: [Node]) -> Node {
  claim walk.is_empty() or walk.has(result)
  claim walk.is_empty() or shown.has(result) or result == walk[walk.size - 1]

  first = walk.first() else return -1
  if walk.size == 1 or shown.has(first) { first } else { first_stop(shown, walk[1..]) }
}
