// Times questions whose paths go out along a line of nodes, and have to come back by the others.

import connect { Edge, Explanation, Graph }
import random
import ./measures { check }
import ./shapes { band, line, names }

fn ask(edges: [Edge], query: [Int], budget: Int) -> Explanation {
  graph = Graph.new(edges)
  start = Clock.monotonic()
  answer = connect.explain(graph, names(query), budget)
  check(Clock.monotonic() - start < 10s, "{query} on {edges.size} edges takes under 10 s")
  answer
}

fn ask_about_band() {
  answer = ask(band(100), [0, 1], 90)
  check(answer.nodes == List.filled_by(90, node => "{node}"), "the first 90 nodes are shown")
  check(answer.paths.size == 89, "each path after the first brings one node")
  for at, path in answer.paths {
    nodes = List.filled_by(at + 2, node => node)
    expected = nodes.filter(node => node % 2 == 0) + nodes.filter(node => node % 2 == 1).reversed()
    check(path.nodes == names(expected), "path {at} goes up evens and down odds")
  }
}

// The faster that weights fall with distance, the more a path's way out and way back compete.
fn ask_about_drawn_line(seed: Int) {
  var rng = random.new(seed)
  (power, noise) = (1.2 + rng.float(), F64(rng.below(3)))
  edges = line(100, 8 + rng.below(13), distance => {
    F64(0.5).pow(F64(distance).pow(power)) * (1.0 + noise * rng.float())
  })

  first = rng.below(97)
  answer = ask(edges, List.filled_by(2 + rng.below(2), at => first + at), 90)
  check(answer.nodes.size == 90 and answer.gaps.is_empty(), "line {seed} fills the budget")
}

fn main() {
  for seed in 0..12 { ask_about_drawn_line(seed) }
  ask_about_band()
}
