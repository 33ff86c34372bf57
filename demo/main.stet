// Asks how people in a small knowledge base are related. Most of them are linked to London, which
// makes for short paths that explain nothing.

import connect { Edge, Graph }

const facts: List<(Text, Text, F64)> = [
  ("Lovelace", "Babbage", 3.0),
  ("Lovelace", "Analytical Engine", 3.0),
  ("Lovelace", "Somerville", 2.0),
  ("Babbage", "Analytical Engine", 3.0),
  ("Babbage", "Herschel", 3.0),
  ("Somerville", "Herschel", 2.0),
  ("Somerville", "Lyell", 1.0),
  ("Herschel", "Darwin", 2.0),
  ("Lyell", "Darwin", 3.0),
  ("Hokusai", "Edo", 1.0),
]

const londoners: List<Text> = [
  "Lovelace", "Darwin", "Babbage", "Somerville", "Lyell", "Dickens", "Faraday", "Turner", "Marx",
  "Brunel", "Nightingale", "Keats", "Blake", "Mill", "Carlyle", "Eliot", "Disraeli", "Peel",
]

fn ask(graph: Graph, query: [Text], budget: Int, excluded: [Text] = []) {
  without = if excluded.is_empty() { "" } else { ", without {excluded.join(" or ")}" }
  Console.print("{query.join(" and ")}, in {budget} nodes{without}:")

  answer = connect.explain(graph, query, budget, excluded)
  for path in answer.paths {
    Console.print("  {path.strength.to_fixed(3)}  {path.nodes.join(" - ")}")
  }

  for gap in answer.gaps { Console.print("  {gap}") }
}

fn main() {
  edges = facts.map(((from, to, weight)) => Edge { from, to, weight })
  graph = Graph.new(edges + londoners.map(name => Edge { from: name, to: "London" }))

  ask(graph, ["Lovelace", "Darwin"], 7)
  ask(graph, ["Lovelace", "Darwin"], 4, excluded: ["Herschel"])
  ask(graph, ["Lovelace", "Darwin"], 2)
  ask(graph, ["Lovelace", "Hokusai"], 7)
}
