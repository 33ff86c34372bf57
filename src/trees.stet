// Picks the strongest of the smallest trees that join a few query nodes.
//
// A smallest tree is made of smaller ones that are smallest too. Few of those are a piece of it, so
// only they are weighed. Two pieces never overlap, or there would be a smaller tree still.

import ./question { Question }
import ./tree_sizes { EdgeCount, Subset, Tree, fewest_edges, forks_of }
import ./weighted { Graph, Node }

// Stands for the smallest trees that join a node to some of the tips.
type Piece { subset: Subset, node: Node }

// One way to make a piece out of others. Its cost leaves out the total weight of the piece's own
// node, which is counted once, by the step that leaves it. So the tips' total weights are counted
// too, but they're the same for every tree.
type Recipe { cost: i128, parts: List<Piece> }

type Trees { graph: read Graph, edges: List<List<EdgeCount>>, forks: List<List<Subset>> }

// The nodes of the strongest of the smallest trees that join `root` to all of `tips`.
pub fn best_tree(graph: Graph, question: Question, root: Node, tips: [Node]) -> Set<Node> {
  proved require tips.size < 8
  claim every tree: Tree {
    if tree.spans(graph, question, tips) and tree.nodes[0] == root {
      result.size <= tree.nodes.size
    }
  }

  edges = fewest_edges(graph, question, tips)
  trees = Trees { graph, edges, forks: List.filled_by(edges.size, forks_of) }
  whole = Piece { subset: edges.size - 1, node: root }
  recipes = trees.cheapest_recipes(whole)

  var nodes = Set<Node>(), unvisited: List<Piece> = [whole]
  while unvisited.pop() is some(piece) {
    nodes.add(piece.node)
    unvisited.extend(recipes[piece].parts)
  }

  if nodes.size != trees.edges[whole.subset][root] + 1 { panic("the pieces make a smallest tree") }
  nodes
}

// The cheapest recipe for each piece that could be part of `whole`, with the cost of its parts
// included. It keeps its own stack, since a tree can be a million nodes deep.
fn Trees.cheapest_recipes(self, whole: Piece) -> Map<Piece, Recipe> {
  var cheapest = Map<Piece, Recipe>(), unfinished: List<Piece> = [whole]
  while unfinished.pop() is some(piece) {
    if cheapest.has(piece) { continue }

    var recipes = @recipes(piece)
    missing = recipes.flat_map(recipe => recipe.parts.filter(part => not cheapest.has(part)))
    if not missing.is_empty() {
      unfinished.push(piece)
      unfinished.extend(missing)
      continue
    }

    for edit recipe in recipes {
      for part in recipe.parts { recipe.cost += cheapest[part].cost }
    }

    cheapest[piece] = recipes.min_by(recipe => recipe.cost) else panic("a piece was made somehow")
  }

  cheapest
}

// Every way to make a piece with no edge to spare.
fn Trees.recipes(self, piece: Piece) -> List<Recipe> {
  Piece { subset, node } = piece
  edges = @edges[subset][node]
  if edges == 0 { return [Recipe { cost: 0, parts: [] }] }

  var recipes = List<Recipe>()
  for part in @forks[subset] {
    if @edges[part][node] + @edges[subset - part][node] == edges {
      parts = [Piece { subset: part, node }, Piece { subset: subset - part, node }]
      recipes.push(Recipe { cost: 0, parts })
    }
  }

  costs = @graph.arrival_costs(node)
  for at, from in @graph.neighbors(node) {
    if @edges[subset][from] + 1 == edges {
      recipes.push(Recipe { cost: costs[at], parts: [Piece { subset, node: from }] })
    }
  }

  recipes
}
