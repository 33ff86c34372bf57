// The weighted graph that questions are asked of, and the strength of a path through it.

part proofs/weighted

import graph { Network }
import ./costs { StepCost, scaled_log }
import ./sums { Sum }

// A node's number. Nodes are numbered from 0, in the order that the edges first name them.
pub type Node = Int

// An edge has no direction. A greater weight means a closer relationship.
pub data Edge { from: Text, to: Text, weight: F64 = 1.0 }

// An edge between numbered nodes.
pub data Link { from: Node, to: Node, weight: F64 }

// The weight between each two linked nodes, keyed by `ends`.
type Weights = Map<(Node, Node), F64>

pub type GraphError = bad_weight(Edge) | total_weight_overflows(Text) | too_large

GraphError is Shown {
  fn text(self) -> Text {
    match self {
      :bad_weight(edge) =>
        "the edge from {edge.from} to {edge.to} needs a finite weight above 0, not {edge.weight}"
      :total_weight_overflows(name) => "the weights at {name} add up to more than an F64 holds"
      :too_large => "a graph can have at most 2^30 nodes and 2^30 edges"
    }
  }
}

pub type Graph {
  // A node's number is its position here.
  internal readonly names: Set<Text>,
  // An edge's number in the network is its position here.
  weights: Weights,
  // The sum of the weights of each node's edges, with its rounding errors put back.
  totals: List<F64>,
  // The `scaled_log` of each of those sums.
  log_totals: List<Int>,
  network: Network,
  // The cost of the step to each of `network.graph.targets`, and of the step back.
  outward_costs: List<StepCost>,
  inward_costs: List<StepCost>,
}
  claim @network.graph.node_count == @names.size
  claim is_undirected(@network)

// Builds a graph that can answer any number of questions. Edges between the same two nodes add up.
// An edge from a node to itself only makes that node known.
pub fn Graph.new(edges: [Edge]) -> Graph fails GraphError {
  claim (fails :bad_weight(_)) == edges.any(edge => not (0.0 < edge.weight < F64.infinity()))

  // It has exactly the nodes and edges that were supplied.
  claim if succeeds {
    every name: Text { result.knows(name) == edges.any(edge => edge.touches(name)) }
  }

  claim if succeeds {
    every a: Text {
      every b: Text {
        result.links(a, b) == (a != b and edges.any(edge => edge.joins(a, b)))
      }
    }
  }

  (names, weights) = merge_edges(edges)
  totals = total_weights(names.size, weights)
  if totals.find_where(total => not total.is_finite()) is some(node) {
    fail :total_weight_overflows(names.key_at(node))
  }

  network = Network.undirected(names.size, weights.keys()) else fail :too_large

  // The network has no edge that wasn't supplied. Saying so here makes the proof much quicker.
  prove every a: Node {
    every b: Node {
      if leads_to(network, a, b) {
        weights.has(ends(a, b)) and is_supplied(ends(a, b), names, edges)
      }
    }
  }

  // A node with no edges has no logarithm, and no path starts at it or passes through it.
  log_totals = totals.map(total => if total > 0.0 { scaled_log(total) } else { 0 })
  (outward_costs, inward_costs) = cost_tables(network, weights, log_totals)
  Graph { names, weights, totals, log_totals, network, outward_costs, inward_costs }
}

// Numbers the nodes, and adds up the edges between each two. It stops at the first bad weight.
fn merge_edges(edges: [Edge]) -> (Set<Text>, Weights) fails GraphError {
  claim if edges.all(edge => 0.0 < edge.weight < F64.infinity()) {
    succeeds
  } else {
    fails :bad_weight(_)
  }

  claim if succeeds {
    (every name in result.0 { edges.any(edge => edge.touches(name)) })
      and (every edge in edges { is_recorded(edge, result.0, result.1) })
      and every pair, _ in result.1 { is_supplied(pair, result.0, edges) }
  }

  var names = Set<Text>(), weights: Weights = Map()
  for at, edge in edges {
    invariant every seen in edges[..at] { is_recorded(seen, names, weights) }
    invariant every pair, _ in weights { is_supplied(pair, names, edges) }

    check_weight(edge)
    from = number(edit names, edge.from)
    to = number(edit names, edge.to)
    if from != to { weights.get_or_insert(ends(from, to), 0.0) += edge.weight }
  }

  (names, weights)
}

inline fn check_weight(edge: Edge) fails GraphError {
  if not (edge.weight.is_finite() and edge.weight > 0.0) { fail :bad_weight(edge) }
}

fn number(edit names: Set<Text>, name: Str) -> Node {
  if names.position(name) is some(node) { return node }
  names.add(name)
  names.size - 1
}

fn ends(a: Node, b: Node) -> (Node, Node) { (min(a, b), max(a, b)) }

fn total_weights(node_count: Int, weights: Weights) -> List<F64> {
  var sums = List.filled(node_count, Sum.new())
  for (from, to), weight in weights {
    sums[from].add(weight)
    sums[to].add(weight)
  }

  sums.map(sum => sum.corrected())
}

// The cost of the step to each of `network.graph.targets`, and of the step back.
fn cost_tables(
  network: Network,
  weights: Weights,
  log_totals: [Int],
) -> (List<StepCost>, List<StepCost>) {
  log_weights = weights.map((_, weight) => scaled_log(weight))
  var outward = List.filled(network.graph.targets.size, StepCost(0))
  var inward = List.filled(network.graph.targets.size, StepCost(0))
  for node, log_total in log_totals {
    first = network.graph.first_edge(node)
    edge_numbers = network.out_edges(node)
    for at, neighbor in network.successors(node) {
      log_weight = log_weights[edge_numbers[at]]
      outward[first + at] = StepCost(i128(log_total) - log_weight)
      inward[first + at] = StepCost(i128(log_totals[neighbor]) - log_weight)
    }
  }

  (outward, inward)
}

internal fn Graph.name(self, node: Node) -> Text {
  claim @names.position(result) == node

  @names.key_at(node)
}

internal fn Graph.neighbors(self, node: Node) -> [u32] {
  claim every to in result { @has_edge(node, to) }
  claim every to: Node {
    if @has_edge(node, to) { result.has(u32(to)) }
  }

  @network.successors(node)
}

internal fn Graph.weight(self, a: Node, b: Node) -> F64? { @weights.get(ends(a, b)) }

// Every edge that has both ends among these nodes, from the earlier of them to the later.
internal fn Graph.links_among(self, nodes: Set<Node>) -> List<Link> {
  claim every link in result {
    nodes.has(link.from) and nodes.has(link.to) and @has_edge(link.from, link.to)
  }

  claim every a in nodes {
    every b in nodes { not @has_edge(a, b) or has_link(result, a, b) }
  }

  var links = List<Link>()
  for position, from in nodes.keys() {
    invariant every a in nodes.keys()[..position] {
      every b in nodes { not @has_edge(a, b) or has_link(links, a, b) }
    }

    neighbors = @neighbors(from)
    for at, to in neighbors {
      invariant every b in neighbors[..at] { not nodes.has(b) or has_link(links, from, b) }

      if nodes.position(Int(to)) is some(other) and other > position {
        links.push(Link { from, to, weight: @weights.value_at(@network.out_edges(from)[at]) })
      }
    }
  }

  links
}

// A path starts with the weight of its first edge. Each node on the way shares what arrives among
// all of its edges by weight, so a hub passes on very little along any one of them.
internal fn Graph.strength(self, path: [Node]) -> F64 {
  require path.size >= 2

  // Starting from the same end gives the same rounding, whichever end was named first.
  nodes: List<Node> = if path[0] < path[path.size - 1] { copy path } else { path.reversed() }

  // The exponent is kept apart until the end, since a very small F64 has few digits.
  var fraction = 1.0, exponent = 0
  for at in 0..nodes.size - 1 {
    weight = @weight(nodes[at], nodes[at + 1]) else panic("a path follows the graph's edges")
    (weight_fraction, weight_exponent) = weight.frexp()
    (total_fraction, total_exponent) = if at == 0 { (1.0, 0) } else { @totals[nodes[at]].frexp() }
    (product, carry) = (fraction * weight_fraction / total_fraction).frexp()
    fraction = product
    exponent += weight_exponent - total_exponent + carry
  }

  fraction.ldexp(exponent)
}

// A path costs its first node's `start_cost`, plus the cost of each step.
internal fn Graph.start_cost(self, node: Node) -> i128 { -i128(@log_totals[node]) }

// The cost of a whole path, which is the same in both directions.
internal fn Graph.cost(self, path: [Node]) -> i128 {
  var cost = @start_cost(path[0])
  for at in 0..path.size - 1 {
    weight = @weight(path[at], path[at + 1]) else panic("a path follows the graph's edges")
    cost += i128(@log_totals[path[at]]) - scaled_log(weight)
  }

  cost
}

// The cost of the step to each of a node's neighbors.
internal fn Graph.step_costs(self, node: Node) -> [StepCost] {
  @outward_costs[@network.graph.first_edge(node)..@network.graph.first_edge(node + 1)]
}

// The cost of the step from each of a node's neighbors.
internal fn Graph.arrival_costs(self, node: Node) -> [StepCost] {
  @inward_costs[@network.graph.first_edge(node)..@network.graph.first_edge(node + 1)]
}

// Claims are written in these terms.

pub spec fn Graph.knows(self, name: Text) -> Bool { @names.has(name) }

pub spec fn Graph.links(self, a: Text, b: Text) -> Bool {
  @names.position(a) is some(from) and @names.position(b) is some(to) and @has_edge(from, to)
}

// Whether each name is linked to the next.
pub spec fn Graph.links_all(self, names: [Text]) -> Bool {
  every at in 1..names.size { @links(names[at - 1], names[at]) }
}

pub spec fn Edge.touches(self, name: Text) -> Bool { @from == name or @to == name }

pub spec fn Edge.joins(self, a: Text, b: Text) -> Bool {
  (@from == a and @to == b) or (@from == b and @to == a)
}

// A name's number, or -1 if it isn't in the graph.
internal spec fn Graph.number(self, name: Text) -> Node { @names.position(name) else -1 }

internal spec fn Graph.is_among(self, name: Text, nodes: Set<Node>) -> Bool {
  @names.position(name) is some(node) and nodes.has(node)
}

internal spec fn Graph.names_in(self, nodes: Set<Node>) -> [Text] {
  claim every name: Text { result.has(name) == @is_among(name, nodes) }

  @names.keys().filter(name => @is_among(name, nodes))
}

internal spec fn Graph.has_edge(self, from: Node, to: Node) -> Bool { leads_to(@network, from, to) }

internal spec fn Graph.has_walk(self, walk: [Node]) -> Bool {
  every at in 1..walk.size { @has_edge(walk[at - 1], walk[at]) }
}

internal spec fn Graph.has_path(self, path: [Node]) -> Bool {
  @has_walk(path) and path.all_distinct(node => node)
}

internal spec fn has_link(links: [Link], a: Node, b: Node) -> Bool {
  any link in links {
    (link.from == a and link.to == b) or (link.from == b and link.to == a)
  }
}

spec fn leads_to(network: Network, from: Node, to: Node) -> Bool {
  0 <= to < network.graph.node_count and network.graph.has_edge(from, u32(to))
}

spec fn is_undirected(network: Network) -> Bool {
  every a: Node {
    every b: Node {
      if leads_to(network, a, b) { a != b and leads_to(network, b, a) }
    }
  }
}
