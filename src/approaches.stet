// Lists the few ways in which the best path can begin.
//
// A path's approach is the run of shown nodes from an end of it to the nearest new node. There can
// be exponentially many. But if the best path has approaches to u and v, then any cheapest pair of
// approaches to u and v that share no node will do as well. Such a pair can't cross the middle of
// that path, or their pieces would make up a path that's no weaker and has fewer new nodes.
//
// Suurballe's algorithm finds the cheapest pairs, for one u and every v, in two passes over the
// shown nodes.

import ./costs { StepCost }
import ./question { Question }
import ./weighted { Graph, Node }

// If any path brings a new node, then one of the best begins with a new node or with one of these.
// They form a tree, in which each branch is keyed by the one before it and the node that it adds.
// No path that a branch was listed for costs less than its value.
pub type Approaches { branches: Map<(Branch?, Node), i128> }

// A position in `Approaches.branches`, which stands for the beginning of some approaches.
pub type Branch = Int

// The last move on a way to `node`. It's a step that enters `node` itself, unless `divert` made it.
type Arrival { node: Node, cost: i128, from: Node? = none, entered: Node? = none }

// A shown node where an approach can end, since it has a step to a new one.
type End {
  node: Node,
  // The least cost from a query node to a new node, by way of this one.
  outward: i128,
  // The least cost of the steps from a new node to a query node, by way of this one.
  homeward: i128,
}

type Arrivals = Map<Node, Arrival>

// The node before each one on an approach.
type Predecessors = Map<Node, Node>

pub fn Approaches.new(graph: Graph, question: Question, shown: Set<Node>) -> Approaches {
  origins = question.query.filter(node => shown.has(node))
  alone = cheapest_arrivals(
    origins.map(node => Arrival { node, cost: graph.start_cost(node) }),
    arrival => steps_after(graph, question, shown, arrival),
  )

  var approaches = Approaches { branches: Map() }
  ends = alone.filter_map((_, arrival) => end_at(graph, question, shown, arrival))
  for at, end in ends {
    taken = reroute(Map(), alone, end.node)
    cheapest = nodes_to(end.node, taken)

    // A path whose far end is a new node has only one approach, so nothing is in that one's way.
    if origins.size < question.query.size { approaches.add(cheapest, end.outward) }

    beside = cheapest_arrivals(
      origins.filter(node => node != cheapest[0]).map(node => Arrival { node, cost: 0 }),
      arrival => divert(arrival, steps_after(graph, question, shown, arrival), alone, taken),
    )

    for other in ends[at + 1..] {
      detour = beside.get(other.node) else continue
      pair = reroute(copy taken, beside, other.node)
      earlier = earlier_of(question, nodes_to(end.node, pair), nodes_to(other.node, pair))
      approaches.add(earlier, end.outward + detour.cost + other.homeward)
    }
  }

  approaches
}

// The branch that goes on to `node`, if an approach does. The first node follows no branch.
pub fn Approaches.follow(self, branch: Branch?, node: Node) -> Branch? {
  @branches.position((branch, node))
}

pub fn Approaches.least_cost(self, branch: Branch) -> i128 { @branches.value_at(branch) }

fn Approaches.add(edit self, approach: [Node], cost: i128) {
  var branch: Branch? = none
  for node in approach {
    edit least = @branches.get_or_insert((branch, node), cost)
    least = min(least, cost)
    branch = @follow(branch, node)
  }
}

// Runs Dijkstra's algorithm, and returns the cheapest arrival at each node that it reaches.
fn cheapest_arrivals(starts: [Arrival], moves_after: fn(Arrival) -> List<Arrival>) -> Arrivals {
  var arrivals = Map<Node, Arrival>(), queue = Heap.of(copy starts, is_cheaper)
  while queue.pop(is_cheaper) is some(arrival) {
    if arrivals.has(arrival.node) { continue }

    arrivals[arrival.node] = arrival
    for next in moves_after(arrival) {
      if not arrivals.has(next.node) { queue.push(next, is_cheaper) }
    }
  }

  arrivals
}

fn is_cheaper(a: Arrival, b: Arrival) -> Bool { a.cost < b.cost }

// Each step that an approach could take next.
fn steps_after(
  graph: Graph,
  question: Question,
  shown: Set<Node>,
  arrival: Arrival,
) -> List<Arrival> {
  var steps = List<Arrival>()
  costs = graph.step_costs(arrival.node)
  for at, node in graph.neighbors(arrival.node) {
    if shown.has(Int(node)) and question.roles[node] is :ordinary {
      steps.push(Arrival {
        node,
        cost: arrival.cost + costs[at],
        from: arrival.node,
        entered: node,
      })
    }
  }

  steps
}

// Turns steps into moves that make room for a second approach. One that enters the `taken` approach
// takes over the rest of it. That frees the part before, which goes on in its place, either from
// its last node or after backing up further. A move is charged only what it costs beyond the
// cheapest way `alone`, which keeps its cost from being negative.
fn divert(
  arrival: Arrival,
  steps: [Arrival],
  alone: Arrivals,
  taken: Predecessors,
) -> List<Arrival> {
  var moves = steps.map(step => Arrival {
    ..step,
    node: taken.get(step.node) else step.node,
    cost: step.cost + alone[arrival.node].cost - alone[step.node].cost,
  })

  if taken.get(arrival.node) is some(node) {
    moves.push(Arrival { node, cost: arrival.cost, from: arrival.node })
  }

  moves
}

// Adds the steps on the way to `end`, in place of any others into the same nodes.
fn reroute(take predecessors: Predecessors, arrivals: Arrivals, end: Node) -> Predecessors {
  var arrival = arrivals[end]
  while arrival.from is some(from) {
    if arrival.entered is some(node) { predecessors[node] = from }
    arrival = arrivals[from]
  }

  predecessors
}

fn nodes_to(end: Node, predecessors: Predecessors) -> List<Node> {
  var nodes: List<Node> = [end]
  while predecessors.get(nodes[nodes.size - 1]) is some(node) { nodes.push(node) }
  nodes.reversed()
}

// The end that a cheapest arrival makes, if its node has a step to a new one.
fn end_at(graph: Graph, question: Question, shown: Set<Node>, arrival: Arrival) -> End? {
  node = arrival.node
  var steps_off = List<StepCost>(), steps_back = List<StepCost>()
  for at, next in graph.neighbors(node) {
    if shown.has(Int(next)) or question.roles[next] is :excluded { continue }
    steps_off.push(graph.step_costs(node)[at])
    steps_back.push(graph.arrival_costs(node)[at])
  }

  End {
    node,
    outward: arrival.cost + (try steps_off.min()),
    homeward: arrival.cost - graph.start_cost(node) + (try steps_back.min()),
  }
}

// The search can always follow a path from the earlier of its query nodes.
fn earlier_of(question: Question, take a: List<Node>, take b: List<Node>) -> List<Node> {
  if question.query.first_where(node => node == a[0] or node == b[0]) == a[0] { a } else { b }
}
