// Judges answers against a model that lists every path. The model works on the caller's edges, and
// shares no code with the package.

import connect { Edge, Explanation, Gap, Graph, Reason, explain }
import ./cases { Case, tolerance }

// The weight from each node to each of its neighbors.
pub type Weights = Map<Text, Map<Text, F64>>

// It holds a logarithm, so that paths can be ranked when their strengths underflow.
pub data Route { nodes: List<Text>, log_strength: F64 }

// Asks a case's question, and expects all of the answer to agree with the model.
pub fn checked_answer(case: Case) -> Explanation {
  answer = explain(Graph.new(case.edges), case.query, case.budget, case.excluded, case.join_first)
  routes = all_paths(case)
  check_paths(case, routes, answer)
  check_edges(case, answer)
  check_gaps(case, routes, answer)
  check_budget_needed(case, routes, answer)
  answer
}

pub fn weights_of(edges: [Edge]) -> Weights {
  var weights: Weights = Map()
  for edge in edges {
    if edge.from == edge.to { continue }
    weights.get_or_insert(edge.from, Map()).get_or_insert(edge.to, 0.0) += edge.weight
    weights.get_or_insert(edge.to, Map()).get_or_insert(edge.from, 0.0) += edge.weight
  }

  weights
}

// The product of the path's weights, over the product of its inner nodes' total weights.
pub fn log_strength(weights: Weights, path: [Text]) -> F64 {
  var sum = 0.0
  for at in 1..path.size {
    sum += weights[path[at - 1]][path[at]].ln()
    if at > 1 { sum -= weights[path[at - 1]].values().sum().ln() }
  }

  sum
}

// Every path from a query node to a later one that avoids the excluded nodes.
pub fn all_paths(case: Case) -> List<Route> {
  weights = weights_of(case.edges)
  var routes = List<Route>()
  for at, from in case.query {
    var unfinished: List<List<Text>> = [[from]]
    while unfinished.pop() is some(path) {
      last = path[path.size - 1]
      if case.query[at + 1..].has(last) {
        routes.push(Route { nodes: path, log_strength: log_strength(weights, path) })
      }

      neighbors = weights.get(last) else continue
      for next, _ in neighbors {
        if not path.has(next) and not case.excluded.has(next) { unfinished.push(path + [next]) }
      }
    }
  }

  routes
}

// Replays the choices, since any of several tied paths may be chosen.
fn check_paths(case: Case, routes: [Route], answer: Explanation) {
  for_joining = if case.join_first { routes_for_joining(case, routes, answer) } else { [] }
  var shown = Set<Text>(), listed = List<List<Text>>()
  loop {
    free = routes.filter(route => {
      route.nodes.size == 2 and new_nodes(route, shown) == 0 and not listed.has(route.nodes)
    })

    joins = joining(case, for_joining, shown)
    choices = [free, joins, fitting(case, routes, shown)].first_where(step => not step.is_empty())
      else break
    most = choices.map(route => log_gain(route, shown)).max() else panic("there are choices")

    expect listed.size < answer.paths.size
    chosen = answer.paths[listed.size]
    route = choices.first_where(choice => choice.nodes == chosen.nodes)
      else panic("{chosen.nodes} isn't a path that could be added")
    expect most - log_gain(route, shown) <= tolerance

    // An F64 below about 10^-308 has fewer digits.
    strength = route.log_strength.exp()
    expect (chosen.strength - strength).abs() <= max(strength * tolerance, 1e-320)
    shown.extend(chosen.nodes)
    listed.push(chosen.nodes)
  }

  expect answer.paths.size == listed.size
  expect answer.nodes == shown.keys()
}

fn fitting(case: Case, routes: [Route], shown: Set<Text>) -> List<Route> {
  routes.filter(route => 0 < new_nodes(route, shown) <= case.budget - shown.size)
}

// The paths that fit, and whose ends the subgraph doesn't yet join.
fn joining(case: Case, routes: [Route], shown: Set<Text>) -> List<Route> {
  fitting(case, unjoined(routes, shown), shown)
}

fn unjoined(routes: [Route], shown: Set<Text>) -> List<Route> {
  joined = Set.of(inside(routes, shown).map(route => route.ends()))
  routes.filter(route => not joined.has(route.ends()))
}

fn inside(routes: [Route], nodes: Set<Text>) -> List<Route> {
  routes.filter(route => new_nodes(route, nodes) == 0)
}

fn Route.ends(self) -> (Text, Text) { (@nodes[0], @nodes[@nodes.size - 1]) }

fn new_nodes(route: Route, shown: Set<Text>) -> Int {
  route.nodes.count(node => not shown.has(node))
}

fn log_gain(route: Route, shown: Set<Text>) -> F64 {
  route.log_strength - F64(max(new_nodes(route, shown), 1)).ln()
}

// Every smallest set of nodes that joins each connected pair. A set that doesn't join some pair has
// to grow by one of their paths, so this tries them all, on the smallest sets first.
fn smallest_whole_sets(routes: [Route]) -> List<Set<Text>> {
  var by_size = Map.of_pairs([(0, Set.of([List<Text>()]))]), size = 0
  loop {
    var whole = List<Set<Text>>()
    for names in by_size.swap_remove(size) else Set() {
      nodes = Set.of(names)
      apart = unjoined(routes, nodes)
      if apart.is_empty() { whole.push(nodes) }
      for route in apart.filter(route => route.ends() == apart[0].ends()) {
        grown = nodes.union(Set.of(route.nodes))
        by_size.get_or_insert(grown.size, Set()).add(grown.keys().sorted())
      }
    }

    if not whole.is_empty() { return whole }
    size += 1
  }
}

// The paths that an answer was allowed to join its query nodes by. If it had to start over, this
// also checks which nodes it did that through.
fn routes_for_joining(case: Case, routes: [Route], answer: Explanation) -> List<Route> {
  if not has_started_over(case, routes, answer) { return routes }
  expect can_fall_short(case, routes, Set())

  sets = smallest_whole_sets(routes)
  chosen = Set.of(answer.nodes.first_items(sets[0].size))
  expect sets.has(chosen)
  expect sets.all(
    rival => log_tree_strength(case, rival) - log_tree_strength(case, chosen) <= tolerance
  )
  inside(routes, chosen)
}

// Whether a whole answer fits, and this one doesn't get there by the best joining path each time.
pub fn has_started_over(case: Case, routes: [Route], answer: Explanation) -> Bool {
  var shown = Set<Text>()
  for path in answer.paths {
    if Set.of(path.nodes).difference(shown).is_empty() { continue }
    if not best_joins(case, routes, shown).any(route => route.nodes == path.nodes) { break }
    shown.extend(path.nodes)
  }

  not unjoined(routes, shown).is_empty() and smallest_whole_sets(routes)[0].size <= case.budget
}

// Whether joining could stop before it's whole, for some way that its ties could fall.
fn can_fall_short(case: Case, routes: [Route], shown: Set<Text>) -> Bool {
  best = best_joins(case, routes, shown)
  if best.is_empty() { return not unjoined(routes, shown).is_empty() }
  best.any(route => can_fall_short(case, routes, shown.union(Set.of(route.nodes))))
}

fn best_joins(case: Case, routes: [Route], shown: Set<Text>) -> List<Route> {
  joins = joining(case, routes, shown)
  most = joins.map(route => log_gain(route, shown)).max() else return []
  joins.filter(route => most - log_gain(route, shown) <= tolerance)
}

// The strongest trees on these nodes take each edge that makes no loop with heavier ones.
fn log_tree_strength(case: Case, nodes: Set<Text>) -> F64 {
  weights = weights_of(case.edges)
  var sum = 0.0, edges = List<Edge>()
  for from in nodes {
    if not case.query.has(from) { sum -= weights[from].values().sum().ln() }
    for to, weight in weights[from] {
      if nodes.has(to) { edges.push(Edge { from, to, weight }) }
    }
  }

  var tree_of = Map.of(nodes.keys(), node => (node, node))
  for edge in edges.sorted_by(edge => -edge.weight) {
    (kept, merged) = (tree_of[edge.from], tree_of[edge.to])
    if kept == merged { continue }
    sum += edge.weight.ln()
    for node in nodes {
      if tree_of[node] == merged { tree_of[node] = kept }
    }
  }

  sum
}

fn check_budget_needed(case: Case, routes: [Route], answer: Explanation) {
  if not case.join_first {
    expect answer.budget_needed is none
    return
  }

  needed = smallest_whole_sets(routes)[0].size
  expect answer.budget_needed == if needed > case.budget { needed } else { none }
}

pub fn check_edges(case: Case, answer: Explanation) {
  weights = weights_of(case.edges)
  var expected = List<Edge>()
  for at, from in answer.nodes {
    for to in answer.nodes[at + 1..] {
      if weights[from].get(to) is some(weight) { expected.push(Edge { from, to, weight }) }
    }
  }

  expect answer.edges.size == expected.size and expected.all(edge => answer.edges.has(edge))
}

pub fn check_gaps(case: Case, routes: [Route], answer: Explanation) {
  in_answer = all_paths(Case { ..case, edges: answer.edges })
  var expected = List<Gap>()
  for at, from in case.query {
    for to in case.query[at + 1..] {
      if shortest(in_answer, from, to) is not none { continue }
      reason: Reason = match shortest(routes, from, to) {
        none => :unconnected
        some(size) if size <= case.budget => :crowded_out
        some(size) => :too_long(size)
      }

      expected.push(Gap { from, to, reason })
    }
  }

  expect answer.gaps == expected
  expect case.query.size > 2 or answer.gaps.all(gap => gap.reason is not :crowded_out)
}

pub fn shortest(routes: [Route], from: Str, to: Str) -> Int? {
  between = routes.filter(route => route.nodes.first() == from and route.nodes.last() == to)
  between.map(route => route.nodes.size).min()
}

// How many of the paths that were chosen without a cutoff are kept with one. A path counts as below
// the cutoff only if it's short of it by more than `slack`.
pub fn count_kept(case: Case, routes: [Route], full: Explanation, cutoff: F64, slack: F64) -> Int {
  weights = weights_of(case.edges)
  must_be_whole = case.join_first and full.budget_needed is none
  var shown = Set<Text>(), earlier = List<F64>(), has_stopped = false
  for at, path in full.paths {
    strength = log_strength(weights, path.nodes)
    if not path.nodes.all(node => shown.has(node)) {
      if earlier.max() is some(most) and strength + slack < cutoff.ln() + most {
        has_stopped = true
      }

      if has_stopped and (not must_be_whole or unjoined(routes, shown).is_empty()) { return at }
    }

    shown.extend(path.nodes)
    earlier.push(strength)
  }

  full.paths.size
}
