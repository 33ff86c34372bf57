import random
import ./test/chains { rival_chains }
import ./tests/helpers/sketches {
  close_pair_and_outlier, fading_paths, graph_of, paths_of, readme_graph, stars_and_islands,
  strengths_of,
}

test "specific connections come before a shorter path through a hub" {
  crowd = List.filled_by(50, n => "hub-{n}").join(" ")
  graph = graph_of("a-hub-b {crowd} a-x-y-b a-z-b")
  answer = explain(graph, ["a", "b"], 5)
  expect paths_of(answer) == "a-z-b a-x-y-b"
  expect answer.nodes == ["a", "z", "b", "x", "y"]
  expect answer.paths.map(path => path.strength) == [0.5, 0.25]

  // The hub is shown when there's room to spare, or nothing better fits.
  expect paths_of(explain(graph, ["a", "b"], Int.max_value())) == "a-z-b a-x-y-b a-hub-b"
  expect paths_of(explain(graph, ["a", "b"], 4)) == "a-z-b a-hub-b"
}

test "a path that reuses a shown node beats a stronger one that doesn't" {
  answer = explain(graph_of("a-x-b x-y-b a-p-q-b"), ["a", "b"], 6)
  expect paths_of(answer) == "a-x-b a-x-y-b a-p-q-b"
  expect answer.paths[1].strength < answer.paths[2].strength
}

test "an excluded node is avoided, and its edges still count toward a hub" {
  answer = explain(graph_of("a-x-b=9 a-y-b y-x=2"), ["a", "b"], 9, excluded: ["x"])
  expect answer.nodes == ["a", "y", "b"]
  expect answer.paths == [Connection { nodes: ["a", "y", "b"], strength: 0.25 }]
}

test "a weak direct link is listed as soon as both of its ends are shown" {
  graph = graph_of("a-b=0.01 a-x-b=2 a-y-b")
  expect paths_of(explain(graph, ["a", "b"], 4)) == "a-x-b a-b a-y-b"
  expect paths_of(explain(graph, ["a", "b"], 2)) == "a-b"
}

test "the subgraph has every edge between its nodes" {
  answer = explain(graph_of("a-x-b=3 a-y-b x-y=0.5 y-elsewhere"), ["a", "b"], 9)
  expect paths_of(answer) == "a-x-b a-y-b"
  expect answer.edges.map(edge => "{edge.from}-{edge.to}={edge.weight}").join(" ")
    == "a-x=3 a-y=1 x-b=3 x-y=0.5 b-y=1"
}

test "paths join any two query nodes, and run in the query's order" {
  graph = graph_of("a-x-b=4 b-y-c")
  expect paths_of(explain(graph, ["a", "b", "c"], 5)) == "a-x-b b-y-c"
  expect paths_of(explain(graph, ["c", "b", "a"], 5)) == "b-x-a c-y-b"
}

test "weights may be as far apart as an F64 allows" {
  edges = [("a", "x", 1e300), ("x", "b", 1e-300), ("a", "y", 1e-301), ("y", "b", 1e300)]
  graph = Graph.new(edges.map(((from, to, weight)) => Edge { from, to, weight }))
  answer = explain(graph, ["a", "b"], 4)
  expect paths_of(answer) == "a-x-b a-y-b"
  expect (answer.paths[0].strength / 1e-300 - 1.0).abs() < 1e-9
  expect (answer.paths[1].strength / 1e-301 - 1.0).abs() < 1e-9
}

// The claims hold however long a search takes, so this is what notices one that blows up.
test "a large graph with countless paths is answered within a test's time limit" {
  spread = each(1, 20)  // A spread of 1 makes a great many paths tie.
  var rng = random.new(1), edges = List<Edge>()
  for row in 0..120 {
    for column in 0..120 {
      for to in ["{row + 1},{column}", "{row},{column + 1}"] {
        edges.push(Edge { from: "{row},{column}", to, weight: F64(1 << rng.below(spread)) })
      }
    }
  }

  answer = explain(Graph.new(edges), ["30,30", "80,90"], 250)
  expect answer.nodes.size == 250 and answer.gaps.is_empty()
}

test "a row of entries that each link to the next two is answered within a test's time limit" {
  entries = List.filled_by(30, n => "{n}")
  skips = List.filled_by(28, n => "{n}-{n + 2}")
  answer = explain(graph_of("{entries.join("-")}=5 {skips.join(" ")}"), ["0", "1"], 30)

  // Each path goes out by the even entries and comes back by the odd ones, one further each time.
  expect answer.nodes == entries
  expect answer.paths.map(path => path.nodes.size) == List.filled_by(29, n => n + 2)
  expect paths_of(answer).starts_with("0-1 0-2-1 0-2-3-1 0-2-4-3-1 0-2-4-5-3-1 ")
}

test "paths of 20,000 nodes are told apart by a few parts in 10^9, at any scale of weights" {
  scale = each(1.0, 0.7e300, 3e-290)
  (head_start, winner) = each((5e-9, "second.0"), (23e-9, "first.0"))
  graph = Graph.new(rival_chains(20_000, scale, head_start))
  expect explain(graph, ["a", "b"], 20_002, join_first: each(false, true)).nodes[1] == winner
}

test "a chain's tiny strength is right from either end, and is 0 if it's too small to report" {
  (lowest, expected) = each((-1074, 0.0), (-900, 1.073602095e-306))
  edges = List.filled_by(200, at => {
    Edge { from: "{at}", to: "{at + 1}", weight: F64(1).ldexp(lowest + at) }
  })

  query: List<Text> = each(["0", "200"], ["200", "0"])
  answer = explain(Graph.new(edges), query, 300)
  expect answer.paths.size == 1 and answer.paths[0].nodes.size == 201
  expect (answer.paths[0].strength - expected).abs() <= expected * 1e-9
}

test "README.md's example of joining first falls short with 3 nodes, and is whole with 4" {
  query: List<Text> = ["Ada", "Charles", "Mary"]
  short = explain(readme_graph(), query, 3, join_first: true)
  expect strengths_of(short) == "Ada-Engine-Charles (1.5)" and short.budget_needed == 4
  expect short.gaps == [
    Gap { from: "Ada", to: "Mary", reason: :crowded_out },
    Gap { from: "Charles", to: "Mary", reason: :crowded_out },
  ]

  whole = explain(readme_graph(), query, 4, join_first: true)
  expect whole.nodes.sorted() == ["Ada", "Charles", "London", "Mary"]
  expect paths_of(whole) == "Ada-London-Charles Ada-London-Mary"
  expect whole.paths.map(path => path.strength) == [1.0 / 3.0, 1.0 / 3.0]
  expect whole.gaps.is_empty() and whole.budget_needed is none
}

test "repeated edges add up, a repeated query node counts once, and a self-edge adds nothing" {
  answer = explain(graph_of("a-x x-a=2 x-x=50 x-b"), ["b", "a", "b"], 3)
  expect answer.nodes == ["b", "x", "a"] and strengths_of(answer) == "b-x-a (0.75)"
  expect answer.edges == [Edge { from: "b", to: "x" }, Edge { from: "x", to: "a", weight: 3.0 }]
}

test "names are compared exactly, and may be empty" {
  edges = [Edge { from: "a", to: "" }, Edge { from: "", to: "a " }, Edge { from: "A", to: "A" }]
  answer = explain(Graph.new(edges), ["a", "a ", "A"], 3, excluded: [" "])
  expect answer.paths == [Connection { nodes: ["a", "", "a "], strength: 0.5 }]
  expect answer.gaps == [
    Gap { from: "a", to: "A", reason: :unconnected },
    Gap { from: "a ", to: "A", reason: :unconnected },
  ]
}
