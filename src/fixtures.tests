// What the tests of the modules here share.

import ./weighted { Edge, Graph }

// A graph whose nodes are named after their numbers.
pub fn numbered(node_count: Int, edges: [(Int, Int, F64)]) -> Graph {
  nodes = List.filled_by(node_count, node => Edge { from: "{node}", to: "{node}" })
  Graph.new(nodes + edges.map(((from, to, weight)) => Edge { from: "{from}", to: "{to}", weight }))
}
