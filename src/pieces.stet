// Holds a cost for each of some pieces of a tree, in little more memory than the costs themselves.
// Usually few nodes have a piece, but where many trees are equally small, every node can have one
// for each subset of the tips.

import ./tree_sizes { Subset, max_subsets }
import ./weighted { Node }

// Stands for the smallest trees that join a node to some of the tips.
pub data Piece { subset: Subset, node: Node }

const word_bits = 64

// A node has a bit for each subset of the tips.
const words_per_node = max_subsets.ceil_div(word_bits)

fn Piece.word(self) -> Int { words_per_node * @node + @subset / word_bits }

fn Piece.bit(self) -> u64 { u64(1) << (@subset % word_bits) }

pub type PieceSet {
  words: List<u64>,
  // The nodes that have a piece.
  nodes: Set<Node> = Set(),
}

pub fn PieceSet.new(node_count: Int) -> PieceSet {
  PieceSet { words: List.filled(words_per_node * node_count, u64(0)) }
}

fn PieceSet.has(self, piece: Piece) -> Bool { (@words[piece.word()] & piece.bit()) != 0 }

// Returns whether the piece is new.
pub fn PieceSet.add(edit self, piece: Piece) -> Bool {
  if @has(piece) { return false }
  @words[piece.word()] |= piece.bit()
  @nodes.add(piece.node)
  true
}

pub type PieceCosts {
  pieces: PieceSet,
  // In the order of the pieces' bits.
  costs: List<i128>,
  // For each word, how many pieces the words before it have.
  earlier: List<Int>,
}

// Makes room for the cost of each piece, which starts at 0.
pub fn PieceCosts.new(take pieces: PieceSet) -> PieceCosts {
  var earlier = List<Int>(), count = 0
  for word in pieces.words {
    earlier.push(count)
    count += word.count_ones()
  }

  PieceCosts { pieces, costs: List.filled(count, i128(0)), earlier }
}

// The nodes that have a piece for this subset.
pub fn PieceCosts.nodes_with(self, subset: Subset) -> List<Node> {
  @pieces.nodes.filter_map(node => if @pieces.has(Piece { subset, node }) {
    some(node)
  } else {
    none
  })
}

pub fn PieceCosts.cost(self, piece: Piece) -> edit i128 {
  require @pieces.has(piece)

  lower_bits = @pieces.words[piece.word()] & (piece.bit() - 1)
  @costs[@earlier[piece.word()] + lower_bits.count_ones()]
}
