// Judges answers on small graphs against a model that lists every path. The model works on the
// caller's edges, and shares no code with the package.

import connect { Edge, Explanation, Gap, Graph, Reason, explain }
import random

data Case { edges: List<Edge>, query: List<Text>, budget: Int, excluded: List<Text> }

fn weight(edges: [Edge], a: Str, b: Str) -> F64 {
  joining =
    edges.filter(edge => (edge.from == a and edge.to == b) or (edge.from == b and edge.to == a))
  if a == b { 0.0 } else { joining.sum(edge => edge.weight) }
}

// The product of the path's weights, over the product of its inner nodes' total weights.
fn strength(edges: [Edge], path: [Text]) -> F64 {
  var product = 1.0
  for at in 1..path.size { product *= weight(edges, path[at - 1], path[at]) }
  for node in path[1..path.size - 1] {
    product /= edges
      .filter(edge => (edge.from == node) != (edge.to == node))
      .sum(edge => edge.weight)
  }

  product
}

// Every path between two query nodes, in both directions, that avoids the excluded nodes.
fn all_paths(case: Case) -> List<List<Text>> {
  nodes = Set.of(case.edges.flat_map(edge => [edge.from, edge.to]))
  var paths = List<List<Text>>(), unfinished: List<List<Text>> = case.query.map(node => [node])
  while unfinished.pop() is some(path) {
    last = path[path.size - 1]
    if path.size > 1 and case.query.has(last) { paths.push(path) }
    for next in nodes {
      if not path.has(next)
          and not case.excluded.has(next)
          and weight(case.edges, last, next) > 0.0 {
        unfinished.push(path + [next])
      }
    }
  }

  paths
}

fn is_close(a: F64, b: F64) -> Bool { (a - b).abs() <= b * 1e-8 }

// Replays the choices, since any of several tied paths may be chosen.
fn check_paths(case: Case, answer: Explanation) {
  candidates = all_paths(case).filter(path => {
    case.query.first_where(node => node == path[0] or node == path[path.size - 1]) == path[0]
  })

  var shown = Set<Text>(), listed = List<List<Text>>()
  loop {
    free = candidates.filter(
      path => path.size == 2 and new_nodes(path, shown) == 0 and not listed.has(path)
    )
    fitting = candidates.filter(path => 0 < new_nodes(path, shown) <= case.budget - shown.size)
    choices = if free.is_empty() { fitting } else { free }
    most = choices.map(path => gain(case, path, shown)).max() else break

    expect listed.size < answer.paths.size
    chosen = answer.paths[listed.size]
    expect choices.has(chosen.nodes)
    expect is_close(gain(case, chosen.nodes, shown), most)
    expect is_close(chosen.strength, strength(case.edges, chosen.nodes))
    shown.extend(chosen.nodes)
    listed.push(chosen.nodes)
  }

  expect answer.paths.size == listed.size
  expect answer.nodes == shown.keys()
}

fn new_nodes(path: [Text], shown: Set<Text>) -> Int { path.count(node => not shown.has(node)) }

fn gain(case: Case, path: [Text], shown: Set<Text>) -> F64 {
  strength(case.edges, path) / F64(max(new_nodes(path, shown), 1))
}

fn check_edges(case: Case, answer: Explanation) {
  var expected = List<Edge>()
  for at, from in answer.nodes {
    for to in answer.nodes[at + 1..] {
      edge = Edge { from, to, weight: weight(case.edges, from, to) }
      if edge.weight > 0.0 { expected.push(edge) }
    }
  }

  expect answer.edges.size == expected.size and expected.all(edge => answer.edges.has(edge))
}

fn check_gaps(case: Case, answer: Explanation) {
  in_graph = all_paths(case)
  in_answer = all_paths(Case { ..case, edges: answer.edges })
  var expected = List<Gap>()
  for at, from in case.query {
    for to in case.query[at + 1..] {
      if shortest(in_answer, from, to) is not none { continue }
      reason: Reason = match shortest(in_graph, from, to) {
        none => :unconnected
        some(size) if size <= case.budget => :crowded_out
        some(size) => :too_long(size)
      }

      expected.push(Gap { from, to, reason })
    }
  }

  expect answer.gaps == expected
  expect case.query.size > 2 or answer.gaps.all(gap => gap.reason is not :crowded_out)
}

fn shortest(paths: [List<Text>], from: Str, to: Str) -> Int? {
  paths.filter(path => path[0] == from and path[path.size - 1] == to).map(path => path.size).min()
}

fn random_case(seed: Int) -> Case {
  var rng = random.new(seed)
  var nodes = List.filled_by(5 + rng.below(5), n => "n{n}")

  // Some graphs have equal weights and many ties, and others have weights that are far apart.
  spread = 1 + rng.below(10)
  edges = nodes.map(node => Edge { from: node, to: node })
    + List.filled_by(3 + rng.below(15), _ => {
      Edge {
        from: nodes[rng.below(nodes.size)],
        to: nodes[rng.below(nodes.size)],
        weight: F64(1 << rng.below(spread)),
      }
    })

  rng.shuffle(edit nodes)
  others = nodes.split_off(2 + rng.below(3))
  Case { edges, query: nodes, budget: rng.below(11), excluded: others.first_items(rng.below(3)) }
}

test "answers agree with a model that lists every path" {
  set_time_limit(120s)
  for seed in 0..2000 {
    case = random_case(seed)
    answer = explain(Graph.new(case.edges), case.query, case.budget, case.excluded)
    check_paths(case, answer)
    check_edges(case, answer)
    check_gaps(case, answer)
  }
}
