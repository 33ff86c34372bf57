// Lower bounds on what it takes to finish a path from each node, which steer the search, as in A*.

import ./question { Question }
import ./weighted { Graph, Node }

// The cost of getting to a target.
type Exit { target: Node, cost: F64 }

// A node's cheapest exits to two different targets. Two are enough to answer "which is the
// cheapest, apart from this one?"
type Exits { first: Exit? = none, second: Exit? = none }

type Visit { node: Node, exit: Exit }

pub type Guide { exits: List<Exits> }

// A guide to the query nodes. It ignores what's shown, so it serves for a whole question. The first
// query node isn't a target, since the search finds that one's paths by starting there.
pub fn Guide.new(graph: Graph, question: Question) -> Guide {
  targets = question.query[1..].map(target => Exit { target, cost: 0.0 })
  guide_to(graph, targets, node => question.roles[node] is :ordinary, cost => cost)
}

// The least cost from `node` by way of a target other than `barred`, or none if there's no way.
pub fn Guide.least(self, node: Node, barred: Node) -> F64? {
  exits = @exits[node]
  if exits.first?.target == barred { exits.second?.cost } else { exits.first?.cost }
}

// Sharper bounds for the nodes that aren't shown, which only hold until the next path is added. The
// targets are the nodes where a run of new nodes can end.
pub data Lookahead {
  costs: Guide,
  // How many new nodes it takes, counting the one that's asked about.
  new_nodes: Guide,
}

pub fn Guide.look_ahead(self, graph: Graph, question: Question, shown: Set<Node>) -> Lookahead {
  by_cost = Set.of(question.query).union(shown).filter_map(target => {
    @exits[target].first.map(exit => Exit { target, cost: exit.cost })
  })

  by_count =
    by_cost.map(exit => Exit { ..exit, cost: if shown.has(exit.target) { 0.0 } else { 1.0 } })
  is_open = List.filled_by(
    question.roles.size,
    node => question.roles[node] is :ordinary and not shown.has(node),
  )
  Lookahead {
    costs: guide_to(graph, by_cost, node => is_open[node], cost => cost),
    new_nodes: guide_to(graph, by_count, node => is_open[node], _ => 1.0),
  }
}

// Runs Dijkstra's algorithm backward from all of the targets at once. `charge` says what to count
// for a step of a given cost.
fn guide_to(
  graph: Graph,
  targets: [Exit],
  is_open: fn(Node) -> Bool,
  charge: fn(F64) -> F64,
) -> Guide {
  var exits = List.filled(graph.names.size, Exits {}), queue = Heap<Visit>()
  for exit in targets {
    exits[exit.target].first = exit
    queue.push(Visit { node: exit.target, exit }, is_cheaper)
  }

  while queue.pop(is_cheaper) is some(visit) {
    if not exits[visit.node].has(visit.exit) { continue }

    costs = graph.arrival_costs(visit.node)
    for at, node in graph.neighbors(visit.node) {
      exit = Exit { ..visit.exit, cost: visit.exit.cost + charge(costs[at]) }
      if is_open(node) and exits[node].offer(exit) { queue.push(Visit { node, exit }, is_cheaper) }
    }
  }

  Guide { exits }
}

fn is_cheaper(a: Visit, b: Visit) -> Bool { a.exit.cost < b.exit.cost }

fn Exits.has(self, exit: Exit) -> Bool { @first == exit or @second == exit }

// Keeps an exit if it's one of the best two, and returns whether it did.
fn Exits.offer(edit self, exit: Exit) -> Bool {
  has_same_target = @first?.target == exit.target
  if exit.beats(@first) {
    if not has_same_target { @second = @first }
    @first = exit
    return true
  }

  if has_same_target or not exit.beats(@second) { return false }
  @second = exit
  true
}

fn Exit.beats(self, other: Exit?) -> Bool { @cost < (other?.cost else F64.infinity()) }
