// Chooses paths one after another, until no more fit the budget.

import ./guide { Guide }
import ./question { Question }
import ./search
import ./weighted { Graph, Node }

pub type Selection {
  // In the order that the paths brought them.
  pub readonly shown: Set<Node> = Set(),
  pub readonly paths: List<List<Node>> = [],
}

pub fn select(graph: Graph, question: Question) -> Selection {
  guide = Guide.new(graph, question)
  var selection = Selection {}
  while search.best_path(graph, question, guide, selection.shown) is some(path) {
    selection.add(path)
    for link in direct_links(graph, question, selection.shown) {
      if not selection.paths.has(link) { selection.add(link) }
    }
  }

  selection
}

fn Selection.add(edit self, path: [Node]) {
  @shown.extend(path)
  @paths.push(path)
}

// The edges between shown query nodes, strongest first. They need no new node, so the search passes
// over them, but an explanation that left out a direct link would mislead.
fn direct_links(graph: Graph, question: Question, shown: Set<Node>) -> List<List<Node>> {
  query = Set.of(question.query.filter(node => shown.has(node)))
  graph.links_among(query).sorted_by(link => -link.weight).map(link => [link.from, link.to])
}
