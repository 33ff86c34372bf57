// Judges answers against a model that lists every path. The model works on the caller's edges, and
// shares no code with the package.

import connect { Edge, Explanation, Gap, Graph, Reason, explain }
import /test/chains { chain }
import ./helpers/cases { Case, Family, Weighting, tolerance }

// The weight from each node to each of its neighbors.
type Weights = Map<Text, Map<Text, F64>>

// It holds a logarithm, so that paths can be ranked when their strengths underflow.
data Route { nodes: List<Text>, log_strength: F64 }

fn weights_of(edges: [Edge]) -> Weights {
  var weights: Weights = Map()
  for edge in edges {
    if edge.from == edge.to { continue }
    weights.get_or_insert(edge.from, Map()).get_or_insert(edge.to, 0.0) += edge.weight
    weights.get_or_insert(edge.to, Map()).get_or_insert(edge.from, 0.0) += edge.weight
  }

  weights
}

// The product of the path's weights, over the product of its inner nodes' total weights.
fn log_strength(weights: Weights, path: [Text]) -> F64 {
  var sum = 0.0
  for at in 1..path.size {
    sum += weights[path[at - 1]][path[at]].ln()
    if at > 1 { sum -= weights[path[at - 1]].values().sum().ln() }
  }

  sum
}

// Every path from a query node to a later one that avoids the excluded nodes.
fn all_paths(case: Case) -> List<Route> {
  weights = weights_of(case.edges)
  var routes = List<Route>()
  for at, from in case.query {
    var unfinished: List<List<Text>> = [[from]]
    while unfinished.pop() is some(path) {
      last = path[path.size - 1]
      if case.query[at + 1..].has(last) {
        routes.push(Route { nodes: path, log_strength: log_strength(weights, path) })
      }

      neighbors = weights.get(last) else continue
      for next, _ in neighbors {
        if not path.has(next) and not case.excluded.has(next) { unfinished.push(path + [next]) }
      }
    }
  }

  routes
}

// Replays the choices, since any of several tied paths may be chosen.
fn check_paths(case: Case, routes: [Route], answer: Explanation) {
  for_joining = if case.join_first { routes_for_joining(case, routes, answer) } else { [] }
  var shown = Set<Text>(), listed = List<List<Text>>()
  loop {
    free = routes.filter(route => {
      route.nodes.size == 2 and new_nodes(route, shown) == 0 and not listed.has(route.nodes)
    })

    joins = joining(case, for_joining, shown)
    choices = [free, joins, fitting(case, routes, shown)].first_where(step => not step.is_empty())
      else break
    most = choices.map(route => log_gain(route, shown)).max() else panic("there are choices")

    expect listed.size < answer.paths.size
    chosen = answer.paths[listed.size]
    route = choices.first_where(choice => choice.nodes == chosen.nodes)
      else panic("{chosen.nodes} isn't a path that could be added")
    expect most - log_gain(route, shown) <= tolerance

    // An F64 below about 10^-308 has fewer digits.
    strength = route.log_strength.exp()
    expect (chosen.strength - strength).abs() <= max(strength * tolerance, 1e-320)
    shown.extend(chosen.nodes)
    listed.push(chosen.nodes)
  }

  expect answer.paths.size == listed.size
  expect answer.nodes == shown.keys()
}

fn fitting(case: Case, routes: [Route], shown: Set<Text>) -> List<Route> {
  routes.filter(route => 0 < new_nodes(route, shown) <= case.budget - shown.size)
}

// The paths that fit, and whose ends the subgraph doesn't yet join.
fn joining(case: Case, routes: [Route], shown: Set<Text>) -> List<Route> {
  fitting(case, unjoined(routes, shown), shown)
}

fn unjoined(routes: [Route], shown: Set<Text>) -> List<Route> {
  joined = Set.of(inside(routes, shown).map(route => route.ends()))
  routes.filter(route => not joined.has(route.ends()))
}

fn inside(routes: [Route], nodes: Set<Text>) -> List<Route> {
  routes.filter(route => new_nodes(route, nodes) == 0)
}

fn Route.ends(self) -> (Text, Text) { (@nodes[0], @nodes[@nodes.size - 1]) }

fn new_nodes(route: Route, shown: Set<Text>) -> Int {
  route.nodes.count(node => not shown.has(node))
}

fn log_gain(route: Route, shown: Set<Text>) -> F64 {
  route.log_strength - F64(max(new_nodes(route, shown), 1)).ln()
}

// Every smallest set of nodes that joins each connected pair. A set that doesn't join some pair has
// to grow by one of their paths, so this tries them all, on the smallest sets first.
fn smallest_whole_sets(routes: [Route]) -> List<Set<Text>> {
  var by_size = Map.of_pairs([(0, Set.of([List<Text>()]))]), size = 0
  loop {
    var whole = List<Set<Text>>()
    for names in by_size.swap_remove(size) else Set() {
      nodes = Set.of(names)
      apart = unjoined(routes, nodes)
      if apart.is_empty() { whole.push(nodes) }
      for route in apart.filter(route => route.ends() == apart[0].ends()) {
        grown = nodes.union(Set.of(route.nodes))
        by_size.get_or_insert(grown.size, Set()).add(grown.keys().sorted())
      }
    }

    if not whole.is_empty() { return whole }
    size += 1
  }
}

// The paths that an answer was allowed to join its query nodes by. If it had to start over, this
// also checks which nodes it did that through.
fn routes_for_joining(case: Case, routes: [Route], answer: Explanation) -> List<Route> {
  if not has_started_over(case, routes, answer) { return routes }
  expect can_fall_short(case, routes, Set())

  sets = smallest_whole_sets(routes)
  chosen = Set.of(answer.nodes.first_items(sets[0].size))
  expect sets.has(chosen)
  expect sets.all(
    rival => log_tree_strength(case, rival) - log_tree_strength(case, chosen) <= tolerance
  )
  inside(routes, chosen)
}

// Whether a whole answer fits, and this one doesn't get there by the best joining path each time.
fn has_started_over(case: Case, routes: [Route], answer: Explanation) -> Bool {
  var shown = Set<Text>()
  for path in answer.paths {
    if Set.of(path.nodes).difference(shown).is_empty() { continue }
    if not best_joins(case, routes, shown).any(route => route.nodes == path.nodes) { break }
    shown.extend(path.nodes)
  }

  not unjoined(routes, shown).is_empty() and smallest_whole_sets(routes)[0].size <= case.budget
}

// Whether joining could stop before it's whole, for some way that its ties could fall.
fn can_fall_short(case: Case, routes: [Route], shown: Set<Text>) -> Bool {
  best = best_joins(case, routes, shown)
  if best.is_empty() { return not unjoined(routes, shown).is_empty() }
  best.any(route => can_fall_short(case, routes, shown.union(Set.of(route.nodes))))
}

fn best_joins(case: Case, routes: [Route], shown: Set<Text>) -> List<Route> {
  joins = joining(case, routes, shown)
  most = joins.map(route => log_gain(route, shown)).max() else return []
  joins.filter(route => most - log_gain(route, shown) <= tolerance)
}

// The strongest trees on these nodes take each edge that makes no loop with heavier ones.
fn log_tree_strength(case: Case, nodes: Set<Text>) -> F64 {
  weights = weights_of(case.edges)
  var sum = 0.0, edges = List<Edge>()
  for from in nodes {
    if not case.query.has(from) { sum -= weights[from].values().sum().ln() }
    for to, weight in weights[from] {
      if nodes.has(to) { edges.push(Edge { from, to, weight }) }
    }
  }

  var tree_of = Map.of(nodes.keys(), node => (node, node))
  for edge in edges.sorted_by(edge => -edge.weight) {
    (kept, merged) = (tree_of[edge.from], tree_of[edge.to])
    if kept == merged { continue }
    sum += edge.weight.ln()
    for node in nodes {
      if tree_of[node] == merged { tree_of[node] = kept }
    }
  }

  sum
}

fn check_budget_needed(case: Case, routes: [Route], answer: Explanation) {
  if not case.join_first {
    expect answer.budget_needed is none
    return
  }

  needed = smallest_whole_sets(routes)[0].size
  expect answer.budget_needed == if needed > case.budget { needed } else { none }
}

fn check_edges(case: Case, answer: Explanation) {
  weights = weights_of(case.edges)
  var expected = List<Edge>()
  for at, from in answer.nodes {
    for to in answer.nodes[at + 1..] {
      if weights[from].get(to) is some(weight) { expected.push(Edge { from, to, weight }) }
    }
  }

  expect answer.edges.size == expected.size and expected.all(edge => answer.edges.has(edge))
}

fn check_gaps(case: Case, routes: [Route], answer: Explanation) {
  in_answer = all_paths(Case { ..case, edges: answer.edges })
  var expected = List<Gap>()
  for at, from in case.query {
    for to in case.query[at + 1..] {
      if shortest(in_answer, from, to) is not none { continue }
      reason: Reason = match shortest(routes, from, to) {
        none => :unconnected
        some(size) if size <= case.budget => :crowded_out
        some(size) => :too_long(size)
      }

      expected.push(Gap { from, to, reason })
    }
  }

  expect answer.gaps == expected
  expect case.query.size > 2 or answer.gaps.all(gap => gap.reason is not :crowded_out)
}

fn shortest(routes: [Route], from: Str, to: Str) -> Int? {
  between = routes.filter(route => route.nodes.first() == from and route.nodes.last() == to)
  between.map(route => route.nodes.size).min()
}

fn checked_answer(case: Case) -> Explanation {
  answer = explain(Graph.new(case.edges), case.query, case.budget, case.excluded, case.join_first)
  routes = all_paths(case)
  check_paths(case, routes, answer)
  check_edges(case, answer)
  check_gaps(case, routes, answer)
  check_budget_needed(case, routes, answer)
  answer
}

test "answers on small graphs agree with the model" {
  set_time_limit(120s)
  weighting = each(Weighting.all)
  for seed in 0..2000 { _ = checked_answer(Family.small.case(seed, weighting)) }
}

test "answers with long paths agree with the model" {
  set_time_limit(120s)
  weighting = each(Weighting.all)
  answers = List.filled_by(100, seed => checked_answer(Family.long.case(seed, weighting)))

  // These show that the cases still reach what they're meant to.
  expect answers.count(answer => answer.paths.any(path => path.nodes.size >= 40)) >= 10
  gaps = answers.flat_map(answer => answer.gaps)
  expect gaps.any(gap => gap.reason is :too_long(needed) and needed >= 40)
  expect gaps.any(gap => gap.reason is :crowded_out) and gaps.any(gap => gap.reason is :unconnected)
}

test "answers that take many rounds agree with the model" {
  set_time_limit(120s)
  weighting = each(Weighting.all)
  answers = List.filled_by(20, seed => checked_answer(Family.wide.case(seed, weighting)))
  expect answers.count(answer => answer.paths.size >= 25) >= 5
}

test "answers whose paths overlap agree with the model" {
  set_time_limit(120s)
  weighting = each(Weighting.all)
  answers = List.filled_by(30, seed => checked_answer(Family.ladder.case(seed, weighting)))
  expect answers.count(answer => answer.paths.size >= 5) >= 5
}

test "answers whose paths go out and back along a row agree with the model" {
  set_time_limit(120s)
  weighting = each(Weighting.all)
  for seed in 0..150 { _ = checked_answer(Family.row.case(seed, weighting)) }
}

// `stet test --for 5m` tries new seeds here.
test "answers agree with the model for any seed" (seed: Int, weighting: Weighting) {
  set_time_limit(120s)
  _ = checked_answer(Family.small.case(seed, weighting))
  _ = checked_answer(Family.long.case(seed, weighting))
  _ = checked_answer(Family.row.case(seed, weighting))
}

test "slight differences add up along a path" {
  // Each node on one chain leaks so little to a leaf that no single step shows it. Between them
  // they outweigh that chain's better first edge, by a few times the tolerance.
  inner = each(30, 300, 998)
  var leaky = chain("a", "b", "leaky", inner)
  leaky[0].weight = 1.0 + 2.0 * tolerance
  leak = 6.0 * tolerance / F64(inner)
  leaves = List.filled_by(inner, at => Edge { from: "leaky.{at}", to: "leaf.{at}", weight: leak })

  edges = leaky + leaves + chain("a", "b", "sound", inner)
  answer = checked_answer(Case { edges, query: ["a", "b"], budget: inner + 2, excluded: [] })
  expect answer.nodes[1] == "sound.0"
}

test "answers that join first agree with the model" {
  set_time_limit(120s)
  weighting = each(Weighting.all)
  (family, count) =
    each((Family.small, 500), (:sparse, 300), (:long, 50), (:ladder, 10), (:row, 20))
  for seed in 0..count {
    _ = checked_answer(family.case(seed, weighting, join_first: true))
  }
}

// Asks with the smallest budget for a whole answer, where joining is likeliest to start over, and
// with one less and one more. Returns whether the first of those started over.
fn check_tight_budgets(case: Case) -> Bool {
  needed = checked_answer(Case { ..case, budget: 0 }).budget_needed else return false
  expect checked_answer(Case { ..case, budget: needed - 1 }).budget_needed == needed
  expect is_whole(checked_answer(Case { ..case, budget: needed + 1 }))

  tight = Case { ..case, budget: needed }
  answer = checked_answer(tight)
  expect is_whole(answer)
  has_started_over(tight, all_paths(tight), answer)
}

fn is_whole(answer: Explanation) -> Bool { answer.gaps.all(gap => gap.reason is :unconnected) }

test "answers that start over agree with the model" {
  set_time_limit(120s)
  weighting = each(Weighting.all)
  (family, count) = each((Family.sparse, 100), (:rivals, 40))
  started_over = List.filled_by(
    count,
    seed => check_tight_budgets(family.case(seed, weighting, join_first: true)),
  )

  // This shows that the cases still reach what they're meant to.
  expect started_over.count(it_did => it_did) >= 5
}

// `stet test --for 5m` tries new seeds here.
test "answers that join first agree with the model for any seed" (seed: Int, weighting: Weighting) {
  set_time_limit(120s)
  for family in [Family.small, :sparse, :rivals, :long] {
    _ = check_tight_budgets(family.case(seed, weighting, join_first: true))
  }
}

// How many of the paths that were chosen without a cutoff are kept with one. A path counts as below
// the cutoff only if it's short of it by more than `slack`.
fn count_kept(case: Case, routes: [Route], full: Explanation, cutoff: F64, slack: F64) -> Int {
  weights = weights_of(case.edges)
  must_be_whole = case.join_first and full.budget_needed is none
  var shown = Set<Text>(), earlier = List<F64>(), has_stopped = false
  for at, path in full.paths {
    strength = log_strength(weights, path.nodes)
    if not path.nodes.all(node => shown.has(node)) {
      if earlier.max() is some(most) and strength + slack < cutoff.ln() + most {
        has_stopped = true
      }

      if has_stopped and (not must_be_whole or unjoined(routes, shown).is_empty()) { return at }
    }

    shown.extend(path.nodes)
    earlier.push(strength)
  }

  full.paths.size
}

// Asks again with cutoffs that are exactly at some of the answer's paths, and just above them.
// Returns how many of those shortened the answer.
fn check_cutoffs(case: Case) -> Int {
  full = checked_answer(case)
  routes = all_paths(case)
  weights = weights_of(case.edges)
  strengths = full.paths.map(path => log_strength(weights, path.nodes))
  var cutoffs: List<F64> = [0.0, 0.1, 1.0]
  for at in 1..strengths.size by 1 + strengths.size / 5 {
    fraction = (strengths[at] - (strengths[..at].max() else panic("there's one before"))).exp()
    cutoffs.extend([fraction, fraction * (1.0 + 3.0 * tolerance)].filter(near => near <= 1.0))
  }

  graph = Graph.new(case.edges)
  var shortened = 0
  for cutoff in cutoffs {
    answer = explain(graph, case.query, case.budget, case.excluded, case.join_first, cutoff)

    // A path that's short by about one part in 10^9 may go either way.
    expect answer.paths.size >= count_kept(case, routes, full, cutoff, tolerance / 100.0)
    expect answer.paths.size <= count_kept(case, routes, full, cutoff, tolerance * 2.0)
    expect answer.paths == full.paths[..answer.paths.size]
    expect answer.nodes == Set.of(answer.paths.flat_map(path => path.nodes)).keys()
    expect answer.budget_needed == full.budget_needed
    check_edges(case, answer)
    check_gaps(case, routes, answer)
    if answer.paths.size < full.paths.size { shortened += 1 }
  }

  shortened
}

test "answers with a cutoff agree with the model" {
  set_time_limit(120s)
  weighting = each(Weighting.all)
  join_first = each(false, true)
  (family, count) =
    each((Family.small, 300), (:sparse, 100), (:rivals, 40), (:long, 20), (:row, 10))
  shortened = List.filled_by(count, seed => check_cutoffs(family.case(seed, weighting, join_first)))

  // This shows that the cases still reach what they're meant to.
  expect shortened.sum() >= 5
}

// `stet test --for 5m` tries new seeds here.
test "answers with a cutoff agree with the model for any seed" (
  seed: Int,
  weighting: Weighting,
  join_first: Bool,
) {
  set_time_limit(120s)
  for family in [Family.small, :sparse, :rivals, :long] {
    _ = check_cutoffs(family.case(seed, weighting, join_first))
  }
}

// Takes a gap at its word. If it blames the budget or the cutoff, lifting just what it blames has
// to close it.
fn check_words(case: Case, cutoff: F64, gap: Gap) {
  words = "{gap}"
  size = shortest(all_paths(case), gap.from, gap.to) else {
    expect words == "{gap.from} and {gap.to} aren't connected"
    return
  }

  expect words.starts_with("{gap.from} and {gap.to} are connected, but ")
  if size > case.budget {
    expect words.contains("it takes {size} nodes")
    return
  }

  next_budget = if words.contains("budget") { Int.max_value() } else { case.budget }
  next_cutoff = if words.contains("cutoff") { 0.0 } else { cutoff }
  graph = Graph.new(case.edges)
  next = explain(graph, case.query, next_budget, case.excluded, case.join_first, next_cutoff)
  expect not next.gaps.any(other => other.from == gap.from and other.to == gap.to)
}

test "what a gap says in words is true, with or without a cutoff" {
  set_time_limit(120s)
  join_first = each(false, true)
  cutoff = each(0.0, 0.3, 1.0)
  var crowded_out = 0
  for seed in 0..300 {
    case = Family.small.case(seed, :fractions, join_first)
    graph = Graph.new(case.edges)
    gaps = explain(graph, case.query, case.budget, case.excluded, join_first, cutoff).gaps
    for gap in gaps { check_words(case, cutoff, gap) }
    crowded_out += gaps.count(gap => gap.reason is :crowded_out)
  }

  // This shows that the cases still reach what they're meant to.
  expect crowded_out >= 20
}
