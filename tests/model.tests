// Judges answers against a model that lists every path. The model works on the caller's edges, and
// shares no code with the package.

import connect { Edge, Explanation, Gap, Graph, Reason, explain }
import random { Rng }

data Case { edges: List<Edge>, query: List<Text>, budget: Int, excluded: List<Text> }

// The weight from each node to each of its neighbors.
type Weights = Map<Text, Map<Text, F64>>

// It holds a logarithm, so that paths can be ranked when their strengths underflow.
data Route { nodes: List<Text>, log_strength: F64 }

// Strengths that are within one part in 10^9 count as tied.
const tolerance = 1e-9

fn weights_of(edges: [Edge]) -> Weights {
  var weights: Weights = Map()
  for edge in edges {
    if edge.from == edge.to { continue }
    weights.get_or_insert(edge.from, Map()).get_or_insert(edge.to, 0.0) += edge.weight
    weights.get_or_insert(edge.to, Map()).get_or_insert(edge.from, 0.0) += edge.weight
  }

  weights
}

// The product of the path's weights, over the product of its inner nodes' total weights.
fn log_strength(weights: Weights, path: [Text]) -> F64 {
  var sum = 0.0
  for at in 1..path.size {
    sum += weights[path[at - 1]][path[at]].ln()
    if at > 1 { sum -= weights[path[at - 1]].values().sum().ln() }
  }

  sum
}

// Every path from a query node to a later one that avoids the excluded nodes.
fn all_paths(case: Case) -> List<Route> {
  weights = weights_of(case.edges)
  var routes = List<Route>()
  for at, from in case.query {
    var unfinished: List<List<Text>> = [[from]]
    while unfinished.pop() is some(path) {
      last = path[path.size - 1]
      if case.query[at + 1..].has(last) {
        routes.push(Route { nodes: path, log_strength: log_strength(weights, path) })
      }

      neighbors = weights.get(last) else continue
      for next, _ in neighbors {
        if not path.has(next) and not case.excluded.has(next) { unfinished.push(path + [next]) }
      }
    }
  }

  routes
}

// Replays the choices, since any of several tied paths may be chosen.
fn check_paths(case: Case, routes: [Route], answer: Explanation) {
  var shown = Set<Text>(), listed = List<List<Text>>()
  loop {
    free = routes.filter(route => {
      route.nodes.size == 2 and new_nodes(route, shown) == 0 and not listed.has(route.nodes)
    })

    fitting = routes.filter(route => 0 < new_nodes(route, shown) <= case.budget - shown.size)
    choices = if free.is_empty() { fitting } else { free }
    most = choices.map(route => log_gain(route, shown)).max() else break

    expect listed.size < answer.paths.size
    chosen = answer.paths[listed.size]
    route = choices.first_where(choice => choice.nodes == chosen.nodes)
      else panic("{chosen.nodes} isn't a path that could be added")
    expect most - log_gain(route, shown) <= tolerance

    // An F64 below about 10^-308 has fewer digits.
    strength = route.log_strength.exp()
    expect (chosen.strength - strength).abs() <= max(strength * tolerance, 1e-320)
    shown.extend(chosen.nodes)
    listed.push(chosen.nodes)
  }

  expect answer.paths.size == listed.size
  expect answer.nodes == shown.keys()
}

fn new_nodes(route: Route, shown: Set<Text>) -> Int {
  route.nodes.count(node => not shown.has(node))
}

fn log_gain(route: Route, shown: Set<Text>) -> F64 {
  route.log_strength - F64(max(new_nodes(route, shown), 1)).ln()
}

fn check_edges(case: Case, answer: Explanation) {
  weights = weights_of(case.edges)
  var expected = List<Edge>()
  for at, from in answer.nodes {
    for to in answer.nodes[at + 1..] {
      if weights[from].get(to) is some(weight) { expected.push(Edge { from, to, weight }) }
    }
  }

  expect answer.edges.size == expected.size and expected.all(edge => answer.edges.has(edge))
}

fn check_gaps(case: Case, routes: [Route], answer: Explanation) {
  in_answer = all_paths(Case { ..case, edges: answer.edges })
  var expected = List<Gap>()
  for at, from in case.query {
    for to in case.query[at + 1..] {
      if shortest(in_answer, from, to) is not none { continue }
      reason: Reason = match shortest(routes, from, to) {
        none => :unconnected
        some(size) if size <= case.budget => :crowded_out
        some(size) => :too_long(size)
      }

      expected.push(Gap { from, to, reason })
    }
  }

  expect answer.gaps == expected
  expect case.query.size > 2 or answer.gaps.all(gap => gap.reason is not :crowded_out)
}

fn shortest(routes: [Route], from: Str, to: Str) -> Int? {
  between = routes.filter(route => route.nodes.first() == from and route.nodes.last() == to)
  between.map(route => route.nodes.size).min()
}

fn checked_answer(case: Case) -> Explanation {
  answer = explain(Graph.new(case.edges), case.query, case.budget, case.excluded)
  routes = all_paths(case)
  check_paths(case, routes, answer)
  check_edges(case, answer)
  check_gaps(case, routes, answer)
  answer
}

type Weighting = powers_of_two | fractions | nearly_equal | far_apart

// A greater `spread` makes a graph's weights differ by more.
fn Weighting.draw(self, edit rng: Rng, spread: Int) -> F64 {
  match self {
    :powers_of_two => F64(1 << rng.below(spread))
    :fractions => 0.1 + rng.float() * F64(spread)
    :nearly_equal => 1.0 + F64(rng.below(1 << spread)) * 3.0 * tolerance
    :far_apart => ((rng.float() - 0.5) * 130.0 * F64(spread)).exp()
  }
}

// Up to 9 nodes, with any edges between them.
fn small_case(seed: Int, weighting: Weighting) -> Case {
  var rng = random.new(seed)
  var nodes = List.filled_by(5 + rng.below(5), n => "n{n}")
  spread = 1 + rng.below(10)
  edges = nodes.map(node => Edge { from: node, to: node })
    + List.filled_by(3 + rng.below(15), _ => {
      Edge {
        from: nodes[rng.below(nodes.size)],
        to: nodes[rng.below(nodes.size)],
        weight: weighting.draw(edit rng, spread),
      }
    })

  rng.shuffle(edit nodes)
  others = nodes.split_off(2 + rng.below(3))
  Case { edges, query: nodes, budget: rng.below(11), excluded: others.first_items(rng.below(3)) }
}

test "answers on small graphs agree with the model" {
  set_time_limit(120s)
  weighting = each(Weighting.all)
  for seed in 0..2000 { _ = checked_answer(small_case(seed, weighting)) }
}
