// Chooses paths one after another, until no more fit the budget.

import ./guide { Guide }
import ./question { Question }
import ./search
import ./weighted { Graph, Node }

pub type Selection {
  // In the order that the paths brought them.
  pub readonly shown: Set<Node> = Set(),
  pub readonly paths: List<List<Node>> = [],
}
  claim every node in @shown {
    any path in @paths { path.has(node) }
  }
  claim every path in @paths {
    every node in path { @shown.has(node) }
  }

pub fn select(graph: Graph, question: Question) -> Selection {
  claim result.obeys(graph, question)
  claim search.is_exhausted(graph, question, result.shown)

  guide = Guide.new(graph, question)
  var selection = Selection {}
  while search.best_path(graph, question, guide, selection.shown) is some(path) {
    invariant selection.obeys(graph, question)

    new_nodes = path.filter(node => not selection.shown.has(node))
    selection.add(path)
    links = direct_links(graph, question, selection.shown)
    for link in links {
      invariant every other in links { search.count_new(selection.shown, other) == 0 }

      // A link with no new end was listed in an earlier round.
      if link != path and link.any(node => new_nodes.has(node)) { selection.add(link) }
    }
  }

  selection
}

fn Selection.add(edit self, path: [Node]) {
  claim @shown.size <= old @shown.size + search.count_new(old @shown, path)
  claim every node in old @shown { @shown.has(node) }
  claim @paths == old @paths + [path]

  for node in path { @shown.add(node) }
  @paths.push(path)
}

// The edges between shown query nodes, strongest first. They need no new node, so the search passes
// over them, but an explanation that left out a direct link would mislead.
fn direct_links(graph: Graph, question: Question, shown: Set<Node>) -> List<List<Node>> {
  claim every link in result { question.admits(link) and search.count_new(shown, link) == 0 }
  claim every link in result { graph.has_path(link) }

  query = Set.of(question.query.filter(node => shown.has(node)))
  graph.links_among(query).sorted_by(link => -link.weight).map(link => [link.from, link.to])
}

pub spec fn Selection.obeys(self, graph: Graph, question: Question) -> Bool {
  @shown.size <= question.budget
    and every path in @paths { question.admits(path) and graph.has_path(path) }
}
