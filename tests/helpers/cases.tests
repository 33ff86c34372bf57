// Draws questions on graphs that are small enough for the model to list every path.

import connect { Edge }
import random { Rng }
import /test/chains { chain }

pub data Case {
  edges: List<Edge>,
  query: List<Text>,
  budget: Int,
  excluded: List<Text>,
  join_first: Bool = false,
}

// Strengths that are within one part in 10^9 count as tied.
pub const tolerance = 1e-9

// The kinds of graph that a case can have.
pub type Family = small | sparse | rivals | long | wide | ladder | row

pub fn Family.case(self, seed: Int, weighting: Weighting, join_first: Bool = false) -> Case {
  var rng = random.new(seed)
  case = match self {
    :small => small_case(edit rng, weighting)
    :sparse => sparse_case(edit rng, weighting)
    :rivals => rival_case(edit rng, weighting)
    :long => long_case(edit rng, weighting)
    :wide => wide_case(edit rng, weighting)
    :ladder => ladder_case(edit rng, weighting)
    :row => row_case(edit rng, weighting)
  }

  Case { ..case, join_first }
}

pub type Weighting = powers_of_two | fractions | nearly_equal | far_apart

// A greater `spread` makes a graph's weights differ by more.
fn Weighting.draw(self, edit rng: Rng, spread: Int) -> F64 {
  match self {
    :powers_of_two => F64(1 << rng.below(spread))
    :fractions => 0.1 + rng.float() * F64(spread)
    :nearly_equal => 1.0 + F64(rng.below(1 << spread)) * 3.0 * tolerance
    :far_apart => ((rng.float() - 0.5) * 130.0 * F64(spread)).exp()
  }
}

// Up to 9 nodes, with any edges between them.
fn small_case(edit rng: Rng, weighting: Weighting) -> Case {
  var nodes = List.filled_by(5 + rng.below(5), n => "n{n}")
  edges = any_edges(edit rng, nodes, weighting, 3, 17)
  rng.shuffle(edit nodes)
  others = nodes.split_off(2 + rng.below(3))
  Case { edges, query: nodes, budget: rng.below(11), excluded: others.first_items(rng.below(3)) }
}

// Up to 8 query nodes on a sparse graph, which is often in several pieces.
fn sparse_case(edit rng: Rng, weighting: Weighting) -> Case {
  var nodes = List.filled_by(9 + rng.below(6), n => "n{n}")
  edges = any_edges(edit rng, nodes, weighting, nodes.size, nodes.size + 7)
  others = nodes.split_off(3 + rng.below(6))
  budget = nodes.size + rng.below(6) - 1
  Case { edges, query: nodes, budget, excluded: others.first_items(rng.below(2)) }
}

// Makes each node known, and then draws from `fewest` to `most` edges between any of them.
fn any_edges(
  edit rng: Rng,
  nodes: [Text],
  weighting: Weighting,
  fewest: Int,
  most: Int,
) -> List<Edge> {
  spread = 1 + rng.below(10)
  nodes.map(node => Edge { from: node, to: node })
    + List.filled_by(fewest + rng.below(most - fewest + 1), _ => {
      Edge {
        from: nodes[rng.below(nodes.size)],
        to: nodes[rng.below(nodes.size)],
        weight: weighting.draw(edit rng, spread),
      }
    })
}

// Query nodes that are linked only to other nodes, so that many sets are equally small.
fn rival_case(edit rng: Rng, weighting: Weighting) -> Case {
  var edges = List<Edge>()
  query = List.filled_by(4 + rng.below(5), n => "q{n}")
  spread = 1 + rng.below(10)
  for from in query + query + ["n0", "n1"] {
    edges.push(Edge { from, to: "n{rng.below(6)}", weight: weighting.draw(edit rng, spread) })
  }

  Case { edges, query, budget: query.size + rng.below(5), excluded: [] }
}

// A few junctions with long chains between them.
fn long_case(edit rng: Rng, weighting: Weighting) -> Case {
  var outline = List<Edge>()
  for n in 0..8 + rng.below(6) {
    outline.extend(chain("j{rng.below(8)}", "j{rng.below(8)}", "c{n}", rng.below(25)))
  }

  case_on(edit rng, outline, weighting)
}

// Dozens of short routes from j0 to j1, a few of which cross. The other query nodes hang off them.
fn wide_case(edit rng: Rng, weighting: Weighting) -> Case {
  var outline = List<Edge>()
  count = 20 + rng.below(20)
  for n in 0..count { outline.extend(chain("j0", "j1", "c{n}", 1 + rng.below(3))) }
  for n in 0..8 {
    outline.extend(chain("c{rng.below(count)}.0", "c{rng.below(count)}.0", "x{n}", rng.below(3)))
  }

  for n in 2..4 {
    outline.extend(chain("j{n}", "c{rng.below(count)}.0", "y{n}", rng.below(4)))
  }

  case_on(edit rng, outline, weighting)
}

// Two rails with rungs between them, so that later paths weave through the nodes of earlier ones.
fn ladder_case(edit rng: Rng, weighting: Weighting) -> Case {
  var outline = chain("j0", "j1", "left", 9) + chain("j2", "j3", "right", 9)
  for n in 0..9 {
    outline.extend(chain("left.{n}", "right.{n}", "rung{n}", rng.below(4)))
  }

  case_on(edit rng, outline, weighting)
}

// Weighs the edges and mixes them up, and asks about the first few of the nodes j0 to j3.
fn case_on(edit rng: Rng, outline: [Edge], weighting: Weighting) -> Case {
  spread = 1 + rng.below(10)
  var query = List.filled_by(2 + rng.below(3), n => "j{n}")
  var edges = outline.map(edge => Edge { ..edge, weight: weighting.draw(edit rng, spread) })
    + query.map(node => Edge { from: node, to: node })
  rng.shuffle(edit edges)
  rng.shuffle(edit query)

  excluded = edges.first_items(rng.below(3)).map(edge => edge.to).filter(n => not query.has(n))
  Case { edges, query, budget: rng.below(edges.size), excluded }
}

// A row of nodes that each link to the next few, most strongly to the nearest. The strongest way
// out to a new node is also the strongest way back, and a path can't take it twice.
fn row_case(edit rng: Rng, weighting: Weighting) -> Case {
  var edges = List<Edge>()
  nodes = List.filled_by(8 + rng.below(5), n => "n{n}")
  spread = 1 + rng.below(10)
  for at, from in nodes {
    for skipped, to in nodes[at + 1..].first_items(2 + Int(rng.below(4) == 0)) {
      weight = weighting.draw(edit rng, spread) / F64(skipped + 1).powi(3)
      edges.push(Edge { from, to, weight })
    }
  }

  budget = nodes.size - rng.below(3)
  first = rng.below(nodes.size - 4)
  var query = copy nodes[first..first + 4]
  rng.shuffle(edit query)
  Case { edges, query: query.first_items(2 + rng.below(2)), budget, excluded: [] }
}
