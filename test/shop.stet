// Measures the memory that it takes to join eight items, which 125,000 users join equally well.

import connect { Edge, Explanation, Graph }
import ./measures { check, peak_memory }

const users = 125_000
const items: List<Text> = List.filled_by(8, at => "i{at}")

fn links_to_items(user: Str, weight: F64) -> List<Edge> {
  items.map(item => Edge { from: user, to: item, weight })
}

fn goes_through(answer: Explanation, user: Str, paths: Int, strength: F64) -> Bool {
  answer.paths.size == paths
    and answer.paths.all(path => path.nodes[1] == user and path.strength == strength)
}

fn main() {
  var edges = List<Edge>()
  for user in 0..users { edges.append(links_to_items("u{user}", 1.0)) }
  shop = Graph.new(edges)

  // The path through x leaves no room for a user, so joining starts over.
  for item in items[..2] { edges.push(Edge { from: "x", to: item, weight: 1000.0 }) }
  edges.append(links_to_items("v", 2.0))
  with_detour = Graph.new(edges)

  whole = connect.explain(shop, items, 9, join_first: true)
  check(goes_through(whole, whole.nodes[1], 7, 0.125) and whole.gaps.is_empty(), "9 nodes join all")
  limit = peak_memory() + 3000 * users

  short = connect.explain(shop, items, 8, join_first: true)
  check(goes_through(short, short.nodes[1], 6, 0.125), "8 nodes join seven items")
  check(short.gaps.map(gap => gap.reason) == List.filled(7, :crowded_out), "one is crowded out")
  check(short.budget_needed == 9, "the budget needed is 9")
  check(peak_memory() <= limit, "finding the budget needed adds at most 3,000 bytes a node")

  again = connect.explain(with_detour, items, 9, join_first: true)
  check(goes_through(again, "v", 7, 0.25) and again.gaps.is_empty(), "it starts over through v")
  check(peak_memory() <= limit, "starting over adds at most 3,000 bytes a node")
}
