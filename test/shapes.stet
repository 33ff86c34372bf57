// The graphs that the scripts, the benchmark and the tests share, whose nodes are named after their
// numbers. The order of the edges decides how ties fall and how long a question takes, so it's part
// of a shape.

import connect { Edge }
import random

pub fn names(nodes: [Int]) -> List<Text> { nodes.map(node => "{node}") }

pub fn edge(from: Int, to: Int, weight: F64 = 1.0) -> Edge {
  Edge { from: "{from}", to: "{to}", weight }
}

// Each node has an edge to each of the next `reach`, whose weight depends on how far that is.
pub fn line(node_count: Int, reach: Int, weight: fn(Int) -> F64) -> List<Edge> {
  var edges = List<Edge>()
  for from in 0..node_count {
    for to in from + 1..min(from + 1 + reach, node_count) {
      edges.push(edge(from, to, weight(to - from)))
    }
  }

  edges
}

pub fn band(node_count: Int) -> List<Edge> {
  line(node_count, 20, distance => F64(1).ldexp(-distance * distance))
}

// Each node links strongly to the next and weakly to the one after, so a path's way out and its way
// back compete for the same nodes.
pub fn row(node_count: Int) -> List<Edge> {
  line(node_count, 2, distance => if distance == 1 { 5.0 } else { 1.0 })
}

pub fn heaviest_first(edges: [Edge]) -> List<Edge> { edges.sorted_by(edge => -edge.weight) }

// The first four and last four nodes.
pub fn ends(node_count: Int) -> List<Int> {
  List.filled_by(8, at => if at < 4 { at } else { node_count - 8 + at })
}

// Its weights are powers of two below 2^spread. A spread of 1 makes a great many paths tie, and a
// large one makes the strongest paths wander.
pub fn grid(rows: Int, columns: Int, spread: Int) -> List<Edge> {
  var rng = random.new(1), edges = List<Edge>()
  for node in 0..rows * columns {
    if node % columns > 0 {
      edges.push(edge(node, node - 1, F64(1 << rng.below(spread))))
    }

    if node >= columns {
      edges.push(edge(node, node - columns, F64(1 << rng.below(spread))))
    }
  }

  edges
}

// Each node from 8 on links to all of 0 to 7, so all of them make equally small trees. `weight` is
// given that node. The strongest path is by way of -1, which leaves no room for any of them.
pub fn fan(node_count: Int, weight: fn(Int) -> F64) -> List<Edge> {
  var edges: List<Edge> = [edge(0, -1, 1000.0), edge(-1, 1, 1000.0)]
  for node in 8..node_count {
    for to in 0..8 { edges.push(edge(node, to, weight(node))) }
  }

  edges
}
