// Long, narrow graphs, whose nodes are named after their numbers.

import connect { Edge }

pub fn edge(from: Int, to: Int, weight: F64) -> Edge { Edge { from: "{from}", to: "{to}", weight } }

// Each node has an edge to each of the next `reach`, whose weight depends on how far that is.
pub fn line(node_count: Int, reach: Int, weight: fn(Int) -> F64) -> List<Edge> {
  var edges = List<Edge>()
  for from in 0..node_count {
    for to in from + 1..min(from + 1 + reach, node_count) {
      edges.push(edge(from, to, weight(to - from)))
    }
  }

  edges
}

pub fn band(node_count: Int) -> List<Edge> {
  line(node_count, 20, distance => F64(1).ldexp(-distance * distance))
}

pub fn row(node_count: Int) -> List<Edge> {
  line(node_count, 2, distance => if distance == 1 { 5.0 } else { 1.0 })
}

// The first four and last four nodes.
pub fn ends(node_count: Int) -> List<Int> {
  List.filled_by(8, at => if at < 4 { at } else { node_count - 8 + at })
}
