// The proof that a graph holds exactly the edges that it was built from.

part of weighted

spec fn is_recorded(edge: Edge, names: Set<Text>, weights: Weights) -> Bool {
  names.position(edge.from) is some(from)
    and names.position(edge.to) is some(to)
    and (from == to or weights.has(ends(from, to)))
}

spec fn is_supplied(pair: (Node, Node), names: Set<Text>, edges: [Edge]) -> Bool {
  0 <= pair.0 < pair.1 < names.size
    and edges.any(edge => edge.joins(names.key_at(pair.0), names.key_at(pair.1)))
}
