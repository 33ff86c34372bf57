// Picks the strongest of the smallest trees that join a few query nodes.
//
// A smallest tree is made of smaller ones that are smallest too. Only those that could be a piece
// of it are weighed. Two pieces never overlap, or there would be a smaller tree still.

import ./costs { StepCost }
import ./pieces { Piece, PieceCosts, PieceSet }
import ./question { Question }
import ./tree_sizes { EdgeCount, Subset, Tree, fewest_edges, forks_of, max_tips }
import ./weighted { Graph, Node }

// One way to make a piece out of others. Its cost leaves out the total weight of the piece's own
// node, which is counted once, by the step that leaves it. So the tips' total weights are counted
// too, but they're the same for every tree.
type Recipe { cost: i128, parts: List<Piece> }

type Trees { graph: read Graph, edges: List<List<EdgeCount>>, forks: List<List<Subset>> }

// The nodes of the strongest of the smallest trees that join `root` to all of `tips`.
pub fn best_tree(graph: Graph, question: Question, root: Node, tips: [Node]) -> Set<Node> {
  proved require tips.size <= max_tips
  claim every tree: Tree {
    if tree.spans(graph, question, tips) and tree.nodes[0] == root {
      result.size <= tree.nodes.size
    }
  }

  edges = fewest_edges(graph, question, tips)
  trees = Trees { graph, edges, forks: List.filled_by(edges.size, forks_of) }
  entire = Piece { subset: edges.size - 1, node: root }
  costs = trees.weigh(trees.pieces_of(entire))

  var nodes = Set<Node>(), unvisited: List<Piece> = [entire]
  while unvisited.pop() is some(piece) {
    nodes.add(piece.node)
    unvisited.extend(trees.cheapest_recipe(piece, costs).parts)
  }

  if nodes.size != trees.edges[entire.subset][root] + 1 { panic("the pieces make a smallest tree") }
  nodes
}

// Every piece that could be part of `entire`. It keeps its own stack, since a tree can be a million
// nodes deep.
fn Trees.pieces_of(self, entire: Piece) -> PieceSet {
  var pieces = PieceSet.new(@graph.names.size), unvisited: List<Piece> = [entire]
  _ = pieces.add(entire)
  while unvisited.pop() is some(piece) {
    @each_recipe(piece, (_, parts) => {
      for part in parts {
        if pieces.add(part) { unvisited.push(part) }
      }
    })
  }

  pieces
}

// The least cost of each piece. Its parts are weighed first, since they have fewer tips or edges.
fn Trees.weigh(self, take pieces: PieceSet) -> PieceCosts {
  var costs = PieceCosts.new(pieces)
  for subset, edges in @edges {
    var nodes = costs.nodes_with(subset)
    nodes.sort_by_int(node => Int(edges[node]))
    for node in nodes {
      piece = Piece { subset, node }
      costs.cost(piece) = @cheapest_recipe(piece, costs).cost
    }
  }

  costs
}

// The cheapest way to make a piece, with the cost of its parts included. Recipes are worked out
// again when they're needed, since keeping one for each piece would take several times the memory.
fn Trees.cheapest_recipe(self, piece: Piece, costs: PieceCosts) -> Recipe {
  var cheapest: Recipe? = none
  @each_recipe(piece, (own_cost, parts) => {
    var cost = i128(own_cost)
    for part in parts { cost += costs.cost(part) }
    if cheapest is some(rival) and rival.cost <= cost { return }
    cheapest = Recipe { cost, parts }
  })

  cheapest else panic("a piece was made somehow")
}

// Visits the cost and the parts of every way to make a piece with no edge to spare.
fn Trees.each_recipe(self, piece: Piece, visit: fn(StepCost, [Piece])) {
  Piece { subset, node } = piece
  edges = @edges[subset][node]
  if edges == 0 { return visit(0, []) }

  for part in @forks[subset] {
    if @edges[part][node] + @edges[subset - part][node] == edges {
      visit(0, [Piece { subset: part, node }, Piece { subset: subset - part, node }])
    }
  }

  costs = @graph.arrival_costs(node)
  for at, from in @graph.neighbors(node) {
    if @edges[subset][from] + 1 == edges { visit(costs[at], [Piece { subset, node: from }]) }
  }
}
