// The claims hold however long a question takes, so these tests notice a search that blows up. They
// keep a test's usual limit on steps, which is the same on every machine.

import connect { Edge, Graph, explain }
import random { Rng }

// All but the last are long and narrow, so that a path's way out and its way back compete for the
// same nodes.
type Shape = row | ring | strip | clusters | row_with_hub | hubs

// The earlier nodes that a node is linked to. Each shape stays connected without any one node.
fn Shape.links(self, edit rng: Rng, node: Int, count: Int, width: Int) -> List<Int> {
  nearest = List.filled_by(width, back => node - 1 - back)
  candidates: List<Int> = match self {
    :row => nearest
    :ring => nearest + [node + 1 - count, node + 2 - count]
    :strip => if node % width == 0 { [node - width] } else { [node - 1, node - width] }
    :clusters => List.filled_by(node % (2 * width) + 2, back => node - 1 - back)
    :row_with_hub => if rng.below(4) == 0 { nearest + [0] } else { nearest }
    :hubs => [node - 1, 0, rng.below(rng.below(node + 1) + 1)]
  }

  candidates.filter(other => 0 <= other < node)
}

type Weighting = equal | falling_with_distance | fractions | far_apart

fn Weighting.draw(self, edit rng: Rng, distance: Int) -> F64 {
  match self {
    :equal => 1.0
    :falling_with_distance => 1.0 / F64(distance).powi(3)
    :fractions => 0.01 + rng.float()
    :far_apart => F64(1 << rng.below(20))
  }
}

// Every node of these graphs lies on a path between any two others, so a budget with room for them
// all has to show them all.
fn show_whole_graph(shape: Shape, weighting: Weighting, seed: Int) {
  var rng = random.new(seed), edges = List<Edge>()
  count = 60
  width = 2 + rng.below(3)
  for node in 0..count {
    for other in shape.links(edit rng, node, count, width) {
      weight = weighting.draw(edit rng, node - other)
      edges.push(Edge { from: "{node}", to: "{other}", weight })
    }
  }

  first = rng.below(count)
  others = List.filled_by(1 + rng.below(2), _ => (first + 1 + rng.below(10)) % count)
  query = ([first] + others).map(node => "{node}")
  answer = explain(Graph.new(edges), query, count)
  expect answer.nodes.size == count and answer.gaps.is_empty()
}

test "small graphs of every shape are answered within a test's limit" {
  shape = each(Shape.all)
  weighting = each(Weighting.all)
  for seed in 0..4 { show_whole_graph(shape, weighting, seed) }
}

// `stet test --for 5m` tries new seeds here.
test "a small graph is answered within a test's limit, for any seed" (
  shape: Shape,
  weighting: Weighting,
  seed: Int,
) {
  show_whole_graph(shape, weighting, seed)
}
