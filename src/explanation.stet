// The answer to a question, with its nodes named as the caller named them.

part proofs/explanation

import ./cutoff { Cutoff }
import ./gaps { Gap, find_gaps }
import ./groups
import ./question { Question }
import ./ranking { count_new }
import ./search
import ./selection { select }
import ./walks { could_be_added, is_query_path, is_whole }
import ./weighted { Edge, Graph, Node }

pub data Explanation {
  // The nodes to show, in the order that the paths brought them.
  nodes: List<Text>,
  // Every edge of the graph between those nodes, whether or not a listed path takes it.
  edges: List<Edge>,
  // In the order that they were chosen.
  paths: List<Connection>,
  // Each pair of query nodes that the subgraph doesn't join, and why.
  gaps: List<Gap>,
  // The smallest budget that would join every connected pair of query nodes. It's only given if
  // they were to be joined first, and the budget was less.
  budget_needed: Int? = none,
}

// A path from one query node to a later one.
pub data Connection { nodes: List<Text>, strength: F64 }

pub fn answer(graph: Graph, question: Question, cutoff: Cutoff) -> Explanation {
  proved require question.is_about(graph)
  proved require every name in question.asked { question.query.has(graph.number(name)) }
  claim if cutoff.margin is none or result.paths.is_empty() {
    is_full(graph, question, result.nodes)
  }

  claim if question.join_first and result.budget_needed is none {
    is_whole(graph, result.nodes, question.asked, question.excluded)
  }

  claim has_every_gap(graph, question, result.nodes, result.gaps)
  claim numbered(graph, result.paths) == select(graph, question, cutoff).paths

  chosen = select(graph, question, cutoff)
  nodes = names_of(graph, chosen.shown)
  prove if search.is_exhausted(graph, question, chosen.shown) {
    is_full(graph, question, nodes)
  } by {
    nothing_more_fits(graph, question, chosen.shown, nodes)
  }

  proof walks.joining_goes_both_ways(graph, graph.names_in(chosen.shown), nodes)
  found = find_gaps(graph, question, chosen.shown)
  proof no_gap_is_missed(graph, question, chosen.shown, nodes, found)
  Explanation {
    nodes,
    edges: edges_among(graph, chosen.shown),
    paths: chosen.paths.map(path => connection(graph, path)),
    gaps: found,
    budget_needed: chosen.budget_needed,
  }
}

fn names_of(graph: Graph, nodes: Set<Node>) -> List<Text> {
  claim result.size == nodes.size and result.all_distinct(name => name)
  claim every name: Text { result.has(name) == graph.is_among(name, nodes) }

  nodes.keys().map(node => graph.name(node))
}

fn edges_among(graph: Graph, nodes: Set<Node>) -> List<Edge> {
  claim every edge in result {
    graph.is_among(edge.from, nodes)
      and graph.is_among(edge.to, nodes)
      and graph.links(edge.from, edge.to)
  }

  claim every a: Text {
    every b: Text {
      if graph.is_among(a, nodes) and graph.is_among(b, nodes) and graph.links(a, b) {
        result.any(edge => edge.joins(a, b))
      }
    }
  }

  graph.links_among(nodes).map(link => {
    Edge { from: graph.name(link.from), to: graph.name(link.to), weight: link.weight }
  })
}

fn connection(graph: Graph, path: [Node]) -> Connection {
  claim result.nodes.size == path.size
  claim every at, node in path { graph.names.position(result.nodes[at]) == node }
  claim if path.first() != path.last() { result.nodes.first() != result.nodes.last() }
  claim if graph.has_path(path) {
    graph.links_all(result.nodes) and result.nodes.all_distinct(name => name)
  }

  Connection { nodes: path.map(node => graph.name(node)), strength: graph.strength(path) }
}

pub spec fn is_full(graph: Graph, question: Question, shown: [Text]) -> Bool {
  every path: List<Text> {
    if is_query_path(graph, path, question.asked, question.excluded) {
      not could_be_added(path, shown, question.budget)
    }
  }
}

pub spec fn has_every_gap(graph: Graph, question: Question, shown: [Text], found: [Gap]) -> Bool {
  every a in question.asked {
    every b in question.asked {
      a == b or walks.are_joined(graph, a, b, shown) or found.any(gap => gap.is_between(a, b))
    }
  }
}

pub spec fn numbered(graph: Graph, paths: [Connection]) -> [[Node]] {
  paths.map(path => path.nodes.map(name => graph.number(name)))
}
