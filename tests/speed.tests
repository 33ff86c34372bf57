// The claims hold however long a question takes, so these tests notice a search that blows up. They
// keep a test's usual limit on steps, which is the same on every machine.

import connect { Edge, Graph, explain }
import random { Rng }
import /test/shapes { heaviest_first, row }
import ./helpers/sketches { paths_of }

// All but the last are long and narrow, so that a path's way out and its way back compete for the
// same nodes.
type Shape = row | ring | strip | clusters | row_with_hub | hubs

// The earlier nodes that a node is linked to. Each shape stays connected without any one node.
fn Shape.links(self, edit rng: Rng, node: Int, count: Int, width: Int) -> List<Int> {
  nearest = List.filled_by(width, back => node - 1 - back)
  candidates: List<Int> = match self {
    :row => nearest
    :ring => nearest + [node + 1 - count, node + 2 - count]
    :strip => if node % width == 0 { [node - width] } else { [node - 1, node - width] }
    :clusters => List.filled_by(node % (2 * width) + 2, back => node - 1 - back)
    :row_with_hub => if rng.below(4) == 0 { nearest + [0] } else { nearest }
    :hubs => [node - 1, 0, rng.below(rng.below(node + 1) + 1)]
  }

  candidates.filter(other => 0 <= other < node)
}

type Weighting = equal | falling_with_distance | fractions | far_apart

fn Weighting.draw(self, edit rng: Rng, distance: Int) -> F64 {
  match self {
    :equal => 1.0
    :falling_with_distance => 1.0 / F64(distance).powi(3)
    :fractions => 0.01 + rng.float()
    :far_apart => F64(1 << rng.below(20))
  }
}

// Every node of these graphs lies on a path between any two others, so a budget with room for them
// all has to show them all.
fn show_every_node(shape: Shape, weighting: Weighting, seed: Int) {
  var rng = random.new(seed), edges = List<Edge>()
  count = 60
  width = 2 + rng.below(3)
  for node in 0..count {
    for other in shape.links(edit rng, node, count, width) {
      weight = weighting.draw(edit rng, node - other)
      edges.push(Edge { from: "{node}", to: "{other}", weight })
    }
  }

  first = rng.below(count)
  others = List.filled_by(1 + rng.below(2), _ => (first + 1 + rng.below(10)) % count)
  query = ([first] + others).map(node => "{node}")
  answer = explain(Graph.new(edges), query, count)
  expect answer.nodes.size == count and answer.gaps.is_empty()
}

test "small graphs of every shape are answered within a test's limit" {
  shape = each(Shape.all)
  weighting = each(Weighting.all)
  for seed in 0..4 { show_every_node(shape, weighting, seed) }
}

// `stet test --for 5m` tries new seeds here.
test "a small graph is answered within a test's limit, for any seed" (
  shape: Shape,
  weighting: Weighting,
  seed: Int,
) {
  show_every_node(shape, weighting, seed)
}

// Asks with the smallest budget for a whole answer, which leaves joining no room to spare.
fn join_tightly(edges: [Edge], query: [Int]) {
  graph = Graph.new(edges)
  names = query.map(node => "{node}")
  needed = explain(graph, names, 0, join_first: true).budget_needed else panic("0 is too little")
  answer = explain(graph, names, needed, join_first: true)
  expect answer.nodes.size == needed and answer.gaps.is_empty()
}

test "eight query nodes are joined on graphs of every shape within a test's limit" {
  shape = each(Shape.all)
  weighting = each(Weighting.all)
  var rng = random.new(1), edges = List<Edge>()
  for node in 0..1000 {
    for other in shape.links(edit rng, node, 1000, 4) {
      edges.push(Edge {
        from: "{node}",
        to: "{other}",
        weight: weighting.draw(edit rng, node - other),
      })
    }
  }

  join_tightly(edges, List.filled_by(8, at => 125 * at + rng.below(125)))
}

test "a large graph with countless paths is answered within a test's time limit" {
  spread = each(1, 20)  // A spread of 1 makes a great many paths tie.
  var rng = random.new(1), edges = List<Edge>()
  for row in 0..120 {
    for column in 0..120 {
      for to in ["{row + 1},{column}", "{row},{column + 1}"] {
        edges.push(Edge { from: "{row},{column}", to, weight: F64(1 << rng.below(spread)) })
      }
    }
  }

  answer = explain(Graph.new(edges), ["30,30", "80,90"], 250)
  expect answer.nodes.size == 250 and answer.gaps.is_empty()
}

test "a row of entries that each link to the next two is answered within a test's time limit" {
  answer = explain(Graph.new(heaviest_first(row(30))), ["0", "1"], 30)

  // Each path goes out by the even entries and comes back by the odd ones, one further each time.
  expect answer.nodes == List.filled_by(30, n => "{n}")
  expect answer.paths.map(path => path.nodes.size) == List.filled_by(29, n => n + 2)
  expect paths_of(answer).starts_with("0-1 0-2-1 0-2-3-1 0-2-4-3-1 0-2-4-5-3-1 ")
}
