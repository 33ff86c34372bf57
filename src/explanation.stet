// The answer to a question, with its nodes named as the caller named them.

import ./gaps { Gap, find_gaps }
import ./question { Question }
import ./selection { select }
import ./weighted { Edge, Graph, Node }

pub data Explanation {
  // The nodes to show, in the order that the paths brought them.
  nodes: List<Text>,
  // Every edge of the graph between those nodes, whether or not a listed path takes it.
  edges: List<Edge>,
  // In the order that they were chosen.
  paths: List<Connection>,
  // Each pair of query nodes that the subgraph doesn't join, and why.
  gaps: List<Gap>,
}

// A path from one query node to a later one.
pub data Connection { nodes: List<Text>, strength: F64 }

pub fn answer(graph: Graph, question: Question) -> Explanation {
  chosen = select(graph, question)
  Explanation {
    nodes: chosen.shown.keys().map(node => graph.name(node)),
    edges: graph.links_among(chosen.shown).map(link => {
      Edge { from: graph.name(link.from), to: graph.name(link.to), weight: link.weight }
    }),
    paths: chosen.paths.map(path => connection(graph, path)),
    gaps: find_gaps(graph, question, chosen.shown),
  }
}

fn connection(graph: Graph, path: [Node]) -> Connection {
  claim result.nodes.size == path.size
  claim every at, node in path { result.nodes[at] == graph.name(node) }
  claim if path.first() != path.last() { result.nodes.first() != result.nodes.last() }

  Connection { nodes: path.map(node => graph.name(node)), strength: graph.strength(path) }
}
