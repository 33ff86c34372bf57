import random
import ./test/chains { rival_chains }
import ./tests/helpers/sketches {
  close_pair_and_outlier, fading_paths, graph_of, paths_of, readme_graph, stars_and_islands,
  strengths_of,
}

test "specific connections come before a shorter path through a hub" {
  crowd = List.filled_by(50, n => "hub-{n}").join(" ")
  graph = graph_of("a-hub-b {crowd} a-x-y-b a-z-b")
  answer = explain(graph, ["a", "b"], 5)
  expect paths_of(answer) == "a-z-b a-x-y-b"
  expect answer.nodes == ["a", "z", "b", "x", "y"]
  expect answer.paths.map(path => path.strength) == [0.5, 0.25]

  // The hub is shown when there's room to spare, or nothing better fits.
  expect paths_of(explain(graph, ["a", "b"], Int.max_value())) == "a-z-b a-x-y-b a-hub-b"
  expect paths_of(explain(graph, ["a", "b"], 4)) == "a-z-b a-hub-b"
}

test "a path that reuses a shown node beats a stronger one that doesn't" {
  answer = explain(graph_of("a-x-b x-y-b a-p-q-b"), ["a", "b"], 6)
  expect paths_of(answer) == "a-x-b a-x-y-b a-p-q-b"
  expect answer.paths[1].strength < answer.paths[2].strength
}

test "an excluded node is avoided, and its edges still count toward a hub" {
  answer = explain(graph_of("a-x-b=9 a-y-b y-x=2"), ["a", "b"], 9, excluded: ["x"])
  expect answer.nodes == ["a", "y", "b"]
  expect answer.paths == [Connection { nodes: ["a", "y", "b"], strength: 0.25 }]
}

test "a weak direct link is listed as soon as both of its ends are shown" {
  graph = graph_of("a-b=0.01 a-x-b=2 a-y-b")
  expect paths_of(explain(graph, ["a", "b"], 4)) == "a-x-b a-b a-y-b"
  expect paths_of(explain(graph, ["a", "b"], 2)) == "a-b"
}

test "the subgraph has every edge between its nodes" {
  answer = explain(graph_of("a-x-b=3 a-y-b x-y=0.5 y-elsewhere"), ["a", "b"], 9)
  expect paths_of(answer) == "a-x-b a-y-b"
  expect answer.edges.map(edge => "{edge.from}-{edge.to}={edge.weight}").join(" ")
    == "a-x=3 a-y=1 x-b=3 x-y=0.5 b-y=1"
}

test "paths join any two query nodes, and run in the query's order" {
  graph = graph_of("a-x-b=4 b-y-c")
  expect paths_of(explain(graph, ["a", "b", "c"], 5)) == "a-x-b b-y-c"
  expect paths_of(explain(graph, ["c", "b", "a"], 5)) == "b-x-a c-y-b"
}

test "weights may be as far apart as an F64 allows" {
  edges = [("a", "x", 1e300), ("x", "b", 1e-300), ("a", "y", 1e-301), ("y", "b", 1e300)]
  graph = Graph.new(edges.map(((from, to, weight)) => Edge { from, to, weight }))
  answer = explain(graph, ["a", "b"], 4)
  expect paths_of(answer) == "a-x-b a-y-b"
  expect (answer.paths[0].strength / 1e-300 - 1.0).abs() < 1e-9
  expect (answer.paths[1].strength / 1e-301 - 1.0).abs() < 1e-9
}

// The claims hold however long a search takes, so this is what notices one that blows up.
test "a large graph with countless paths is answered within a test's time limit" {
  spread = each(1, 20)  // A spread of 1 makes a great many paths tie.
  var rng = random.new(1), edges = List<Edge>()
  for row in 0..120 {
    for column in 0..120 {
      for to in ["{row + 1},{column}", "{row},{column + 1}"] {
        edges.push(Edge { from: "{row},{column}", to, weight: F64(1 << rng.below(spread)) })
      }
    }
  }

  answer = explain(Graph.new(edges), ["30,30", "80,90"], 250)
  expect answer.nodes.size == 250 and answer.gaps.is_empty()
}

test "a row of entries that each link to the next two is answered within a test's time limit" {
  entries = List.filled_by(30, n => "{n}")
  skips = List.filled_by(28, n => "{n}-{n + 2}")
  answer = explain(graph_of("{entries.join("-")}=5 {skips.join(" ")}"), ["0", "1"], 30)

  // Each path goes out by the even entries and comes back by the odd ones, one further each time.
  expect answer.nodes == entries
  expect answer.paths.map(path => path.nodes.size) == List.filled_by(29, n => n + 2)
  expect paths_of(answer).starts_with("0-1 0-2-1 0-2-3-1 0-2-4-3-1 0-2-4-5-3-1 ")
}

test "paths of 20,000 nodes are told apart by a few parts in 10^9, at any scale of weights" {
  scale = each(1.0, 0.7e300, 3e-290)
  (head_start, winner) = each((5e-9, "second.0"), (23e-9, "first.0"))
  graph = Graph.new(rival_chains(20_000, scale, head_start))
  expect explain(graph, ["a", "b"], 20_002, join_first: each(false, true)).nodes[1] == winner
}

// The paths from A to B, with a budget of 10.
fn cut_at(graph: Graph, cutoff: F64) -> Text {
  strengths_of(explain(graph, ["A", "B"], 10, cutoff: cutoff))
}

test "a cutoff leaves out weak paths, and keeps one that's exactly at it" {
  graph = fading_paths()
  everything = "A-x-B (2) A-y-B (1.5) A-H-B (0.01)"
  expect strengths_of(explain(graph, ["A", "B"], 10)) == everything
  expect cut_at(graph, each(0.0, -0.0)) == everything
  expect cut_at(graph, each(0.76, 1.0)) == "A-x-B (2)"

  answer = explain(graph, ["A", "B"], 10, cutoff: each(0.1, 0.75))
  expect strengths_of(answer) == "A-x-B (2) A-y-B (1.5)"
  expect answer.nodes == ["A", "x", "B", "y"] and answer.edges.size == 4
}

test "the budget still applies with a cutoff, and the first path is always kept" {
  graph = fading_paths()
  expect strengths_of(explain(graph, ["A", "B"], 3, cutoff: 0.1)) == "A-x-B (2)"
  expect strengths_of(explain(graph, ["A", "B"], 10, ["x", "y"], cutoff: 1.0)) == "A-H-B (0.01)"
}

test "spending stops at the first weak path, though a later one is stronger" {
  graph = graph_of("A-x-B=4 A-y-B=2 A-p-q-B=6")
  expect cut_at(graph, 0.5) == "A-x-B (2) A-y-B (1) A-p-q-B (1.5)"
  expect cut_at(graph, 0.6) == "A-x-B (2)"
}

test "a cutoff is measured from the strongest path so far, which needn't be the first" {
  graph = graph_of("A-x-B=2 A-p-q-B=5 A-y-B")
  expect cut_at(graph, 0.4) == "A-x-B (1) A-p-q-B (1.25) A-y-B (0.5)"
  expect cut_at(graph, 0.45) == "A-x-B (1) A-p-q-B (1.25)"
}

test "a free direct edge is listed however weak it is, and doesn't stop the spending" {
  expect cut_at(graph_of("A-x-B=4 A-B=0.01"), 0.5) == "A-x-B (2) A-B (0.01)"
  expect cut_at(graph_of("A-x-B=4 A-B=0.01 A-y-B=3"), 0.5) == "A-x-B (2) A-B (0.01) A-y-B (1.5)"
}

test "a weak direct edge that would bring a node isn't free" {
  answer = explain(graph_of("A-x-B=4 B-C=0.1 A-C=0.01"), ["A", "B", "C"], 10, cutoff: 0.5)
  expect strengths_of(answer) == "A-x-B (2)"
}

test "a cutoff stops the spending of what's left after joining" {
  answer = explain(fading_paths(), ["A", "B", "C"], 10, join_first: true, cutoff: 0.2)
  expect strengths_of(answer) == "A-x-B (2) B-z-C (0.5) A-y-B (1.5)"
  expect answer.gaps.is_empty() and not answer.nodes.has("H")
}

test "a cutoff compares strengths that are too small for an F64" {
  graph = graph_of("A-x-B=1e-200 x-L A-y=1e-200 y-B=1e-202 y-M")
  expect explain(graph, ["A", "B"], 10).paths.map(path => path.strength) == [0.0, 0.0]
  expect cut_at(graph, 0.1) == "A-x-B (0)"
  expect cut_at(graph, each(0.001, 0.01)) == "A-x-B (0) A-y-B (0)"
}

test "a cutoff is compared to one part in 10^9, however small it is" {
  (strong, weak) = each((3.0, 3.0), (0.7, 0.07), (3e300, 1e299), (1e-290, 7e-300), (1e150, 3e-160))
  graph = graph_of("A-B={strong} A-y-B={2.0 * weak}")
  expect explain(graph, ["A", "B"], 10, cutoff: weak / strong).paths.size == 2

  weaker = graph_of("A-B={strong} A-y-B={2.0 * weak * (1.0 - 2e-9)}")
  expect explain(weaker, ["A", "B"], 10, cutoff: weak / strong).paths.size == 1
}

test "a cutoff keeps the weak paths that make an answer whole, and spends nothing after them" {
  (budget, cutoff) = (each(5, 10), each(0.26, 0.5, 1.0))
  answer = explain(fading_paths(), ["A", "B", "C"], budget, join_first: true, cutoff: cutoff)
  expect strengths_of(answer) == "A-x-B (2) B-z-C (0.5)"
  expect answer.gaps.is_empty() and answer.budget_needed is none
}

test "a cutoff keeps the weak paths that joining starts over with" {
  answer = explain(stars_and_islands(), ["A", "B", "C"], 4, join_first: true, cutoff: 1.0)
  expect strengths_of(answer) == "B-S-C (1.25) A-S-C (0.625)" and answer.gaps.is_empty()
}

test "a cutoff drops weak joining paths from an answer that can't be whole" {
  graph = graph_of("A-x-B=4 A-y-B=3 B-z-C D-p-q-E=0.1")
  query: List<Text> = ["A", "B", "C", "D", "E"]
  uncut = explain(graph, query, 8, join_first: true, cutoff: each(0.0, 0.25))
  expect strengths_of(uncut) == "A-x-B (2) B-z-C (0.5) A-y-B (1.5)"

  short = explain(graph, query, 8, join_first: true, cutoff: 0.5)
  expect strengths_of(short) == "A-x-B (2)" and short.nodes == ["A", "x", "B"]
  expect short.gaps.has(Gap { from: "B", to: "C", reason: :crowded_out })
  expect short.budget_needed == 9

  whole = explain(graph, query, 9, join_first: true, cutoff: 0.5)
  expect strengths_of(whole) == "A-x-B (2) B-z-C (0.5) D-p-q-E (0.025)"
}

test "a weak free edge among the joining paths doesn't stop the spending" {
  graph = graph_of("A-x-B=4 A-B=0.01 B-z-C=3 A-y-B=2 D-p-q-r-s-E=0.1")
  query: List<Text> = each(["A", "B", "C"], ["A", "B", "C", "D", "E"])
  answer = explain(graph, query, 6, join_first: true, cutoff: 0.5)
  expect strengths_of(answer) == "A-x-B (2) A-B (0.01) B-z-C (1.5) A-y-B (1)"
}

test "one node short of a whole answer, the cutoff still applies to the joining paths" {
  graph = graph_of("A-x-B=4 B-z-C-p-q-D")
  whole = explain(graph, ["A", "B", "C", "D"], 8, join_first: true, cutoff: 0.5)
  expect strengths_of(whole) == "A-x-B (2) B-z-C (0.5) C-p-q-D (0.25)" and whole.gaps.is_empty()

  short = explain(graph, ["A", "B", "C", "D"], 7, join_first: true, cutoff: 0.5)
  expect strengths_of(short) == "A-x-B (2)" and short.budget_needed == 8
}

test "a chain's tiny strength is right from either end, and is 0 if it's too small to report" {
  (lowest, expected) = each((-1074, 0.0), (-900, 1.073602095e-306))
  edges = List.filled_by(200, at => {
    Edge { from: "{at}", to: "{at + 1}", weight: F64(1).ldexp(lowest + at) }
  })

  query: List<Text> = each(["0", "200"], ["200", "0"])
  answer = explain(Graph.new(edges), query, 300)
  expect answer.paths.size == 1 and answer.paths[0].nodes.size == 201
  expect (answer.paths[0].strength - expected).abs() <= expected * 1e-9
}

test "README.md's example of joining first falls short with 3 nodes, and is whole with 4" {
  query: List<Text> = ["Ada", "Charles", "Mary"]
  short = explain(readme_graph(), query, 3, join_first: true)
  expect strengths_of(short) == "Ada-Engine-Charles (1.5)" and short.budget_needed == 4
  expect short.gaps == [
    Gap { from: "Ada", to: "Mary", reason: :crowded_out },
    Gap { from: "Charles", to: "Mary", reason: :crowded_out },
  ]

  whole = explain(readme_graph(), query, 4, join_first: true)
  expect whole.nodes.sorted() == ["Ada", "Charles", "London", "Mary"]
  expect paths_of(whole) == "Ada-London-Charles Ada-London-Mary"
  expect whole.paths.map(path => path.strength) == [1.0 / 3.0, 1.0 / 3.0]
  expect whole.gaps.is_empty() and whole.budget_needed is none
}

test "repeated edges add up, a repeated query node counts once, and a self-edge adds nothing" {
  answer = explain(graph_of("a-x x-a=2 x-x=50 x-b"), ["b", "a", "b"], 3)
  expect answer.nodes == ["b", "x", "a"] and strengths_of(answer) == "b-x-a (0.75)"
  expect answer.edges == [Edge { from: "b", to: "x" }, Edge { from: "x", to: "a", weight: 3.0 }]
}

test "names are compared exactly, and may be empty" {
  edges = [Edge { from: "a", to: "" }, Edge { from: "", to: "a " }, Edge { from: "A", to: "A" }]
  answer = explain(Graph.new(edges), ["a", "a ", "A"], 3, excluded: [" "])
  expect answer.paths == [Connection { nodes: ["a", "", "a "], strength: 0.5 }]
  expect answer.gaps == [
    Gap { from: "a", to: "A", reason: :unconnected },
    Gap { from: "a ", to: "A", reason: :unconnected },
  ]
}

test "free direct edges come strongest first, and go with the path that made them free" {
  graph = graph_of("a-b=8 b-x-c=4 a-c=0.25 b-c=0.5")
  answer = explain(graph, ["a", "b", "c"], 4, cutoff: each(0.0, 0.25))
  expect strengths_of(answer) == "a-b (8) b-x-c (2) b-c (0.5) a-c (0.25)"

  short = explain(graph, ["a", "b", "c"], 4, cutoff: 0.5)
  expect strengths_of(short) == "a-b (8)"
  expect short.gaps == [
    Gap { from: "a", to: "c", reason: :crowded_out },
    Gap { from: "b", to: "c", reason: :crowded_out },
  ]
}
