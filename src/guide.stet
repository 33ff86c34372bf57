// The least that it can cost to finish a path from each node. It's worked out once for a question,
// and then steers every search toward the query nodes, as in A*. It ignores the budget and what's
// shown, which can only raise the cost.

import ./question { Question }
import ./weighted { Graph, Node }

// The cost of getting to a query node.
type Exit { target: Node, cost: F64 }

// A node's cheapest exits to two different query nodes. Two are enough, since the only query node
// that a path can't end at is the one that it started from.
type Exits { first: Exit? = none, second: Exit? = none }

type Visit { node: Node, exit: Exit }

pub type Guide { exits: List<Exits> }

// Runs Dijkstra's algorithm backward from the query nodes, all at once. It leaves out the first,
// since the search finds that one's paths by starting there.
pub fn Guide.new(graph: Graph, question: Question) -> Guide {
  var exits = List.filled(question.roles.size, Exits {}), queue = Heap<Visit>()
  for node in question.query[1..] {
    exit = Exit { target: node, cost: 0.0 }
    exits[node].first = exit
    queue.push(Visit { node, exit }, is_cheaper)
  }

  while queue.pop(is_cheaper) is some(visit) {
    if not exits[visit.node].has(visit.exit) { continue }

    costs = graph.arrival_costs(visit.node)
    for at, node in graph.neighbors(visit.node) {
      exit = Exit { target: visit.exit.target, cost: visit.exit.cost + costs[at] }
      if question.roles[node] is :ordinary and exits[node].offer(exit) {
        queue.push(Visit { node, exit }, is_cheaper)
      }
    }
  }

  Guide { exits }
}

// The least cost from `node` to a query node other than `origin`, or none if there's no way.
pub fn Guide.cost_to_finish(self, node: Node, origin: Node) -> F64? {
  exits = @exits[node]
  if exits.first?.target == origin { exits.second?.cost } else { exits.first?.cost }
}

fn is_cheaper(a: Visit, b: Visit) -> Bool { a.exit.cost < b.exit.cost }

fn Exits.has(self, exit: Exit) -> Bool { @first == exit or @second == exit }

// Keeps an exit if it's one of the best two, and returns whether it did.
fn Exits.offer(edit self, exit: Exit) -> Bool {
  has_same_target = @first?.target == exit.target
  if exit.beats(@first) {
    if not has_same_target { @second = @first }
    @first = exit
    return true
  }

  if has_same_target or not exit.beats(@second) { return false }
  @second = exit
  true
}

fn Exit.beats(self, other: Exit?) -> Bool { @cost < (other?.cost else F64.infinity()) }
