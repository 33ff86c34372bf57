// Short ways to write a small graph and an answer, and the graphs that several tests ask about.

import connect { Edge, Explanation, Graph }

// "a-b-c c-d=2" has edges of weight 1 from a to b and from b to c, and one of weight 2.
pub fn graph_of(sketch: Str) -> Graph {
  var edges = List<Edge>()
  for chain in sketch.words() {
    (names, written_weight) = chain.cut('=')
    weight = (written_weight else "1").to_float() else panic("a weight is a number")
    nodes = names.split('-').list()
    for at in 1..nodes.size {
      edges.push(Edge { from: nodes[at - 1], to: nodes[at], weight })
    }
  }

  Graph.new(edges)
}

pub fn paths_of(answer: Explanation) -> Text {
  answer.paths.map(path => path.nodes.join("-")).join(" ")
}

pub fn strengths_of(answer: Explanation) -> Text {
  answer.paths.map(path => "{path.nodes.join("-")} ({path.strength.round_to(12)})").join(" ")
}

pub fn readme_graph() -> Graph {
  graph_of("Ada-Engine=3 Charles-Engine=3 Ada-London Charles-London Mary-London")
}

// A and B have two strong paths, which can use up the budget before the weak one to C.
pub fn close_pair_and_outlier() -> Graph { graph_of("A-x-B=4 A-y-B=3 B-z-C") }

// The paths from A to B have strengths of 2, 1.5 and 0.01, and the one from B to C has 0.5.
pub fn fading_paths() -> Graph { graph_of("A-x-B=4 A-y-B=3 A-H-B H-L=98 B-z-C") }

// S and the hub H each join A, B and C in four nodes, but the strongest path is by way of x. D and
// E are one island, and U and V are another.
pub fn stars_and_islands() -> Graph {
  graph_of("A-x-B=4 S-A S-B=2 S-C=5 H-A=2 H-B=3 H-C=5 H-L=90 D-E U-V")
}
