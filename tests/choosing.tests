// Which paths are chosen, and the subgraph that they make, without joining first or a cutoff.

import connect { Connection, explain }
import ./helpers/cases { Family, Weighting }
import ./helpers/model { checked_answer }
import ./helpers/sketches { graph_of, paths_of }

test "specific connections come before a shorter path through a hub" {
  crowd = List.filled_by(50, n => "hub-{n}").join(" ")
  graph = graph_of("a-hub-b {crowd} a-x-y-b a-z-b")
  answer = explain(graph, ["a", "b"], 5)
  expect paths_of(answer) == "a-z-b a-x-y-b"
  expect answer.nodes == ["a", "z", "b", "x", "y"]
  expect answer.paths.map(path => path.strength) == [0.5, 0.25]

  // The hub is shown when there's room to spare, or nothing better fits.
  expect paths_of(explain(graph, ["a", "b"], Int.max_value())) == "a-z-b a-x-y-b a-hub-b"
  expect paths_of(explain(graph, ["a", "b"], 4)) == "a-z-b a-hub-b"
}

test "a path that reuses a shown node beats a stronger one that doesn't" {
  answer = explain(graph_of("a-x-b x-y-b a-p-q-b"), ["a", "b"], 6)
  expect paths_of(answer) == "a-x-b a-x-y-b a-p-q-b"
  expect answer.paths[1].strength < answer.paths[2].strength
}

test "an excluded node is avoided, and its edges still count toward a hub" {
  answer = explain(graph_of("a-x-b=9 a-y-b y-x=2"), ["a", "b"], 9, excluded: ["x"])
  expect answer.nodes == ["a", "y", "b"]
  expect answer.paths == [Connection { nodes: ["a", "y", "b"], strength: 0.25 }]
}

test "a weak direct link is listed as soon as both of its ends are shown" {
  graph = graph_of("a-b=0.01 a-x-b=2 a-y-b")
  expect paths_of(explain(graph, ["a", "b"], 4)) == "a-x-b a-b a-y-b"
  expect paths_of(explain(graph, ["a", "b"], 2)) == "a-b"
}

test "paths join any two query nodes, and run in the query's order" {
  graph = graph_of("a-x-b=4 b-y-c")
  expect paths_of(explain(graph, ["a", "b", "c"], 5)) == "a-x-b b-y-c"
  expect paths_of(explain(graph, ["c", "b", "a"], 5)) == "b-x-a c-y-b"
}

test "the subgraph has every edge between its nodes" {
  answer = explain(graph_of("a-x-b=3 a-y-b x-y=0.5 y-elsewhere"), ["a", "b"], 9)
  expect paths_of(answer) == "a-x-b a-y-b"
  expect answer.edges.map(edge => "{edge.from}-{edge.to}={edge.weight}").join(" ")
    == "a-x=3 a-y=1 x-b=3 x-y=0.5 b-y=1"
}

test "answers on small graphs agree with the model" {
  set_time_limit(120s)
  weighting = each(Weighting.all)
  for seed in 0..2000 { _ = checked_answer(Family.small.case(seed, weighting)) }
}

test "answers with long paths agree with the model" {
  set_time_limit(120s)
  weighting = each(Weighting.all)
  answers = List.filled_by(100, seed => checked_answer(Family.long.case(seed, weighting)))

  // These show that the cases still reach what they're meant to.
  expect answers.count(answer => answer.paths.any(path => path.nodes.size >= 40)) >= 10
  gaps = answers.flat_map(answer => answer.gaps)
  expect gaps.any(gap => gap.reason is :too_long(needed) and needed >= 40)
  expect gaps.any(gap => gap.reason is :crowded_out) and gaps.any(gap => gap.reason is :unconnected)
}

test "answers that take many rounds agree with the model" {
  set_time_limit(120s)
  weighting = each(Weighting.all)
  answers = List.filled_by(20, seed => checked_answer(Family.wide.case(seed, weighting)))
  expect answers.count(answer => answer.paths.size >= 25) >= 5
}

test "answers whose paths overlap agree with the model" {
  set_time_limit(120s)
  weighting = each(Weighting.all)
  answers = List.filled_by(30, seed => checked_answer(Family.ladder.case(seed, weighting)))
  expect answers.count(answer => answer.paths.size >= 5) >= 5
}

test "answers whose paths go out and back along a row agree with the model" {
  set_time_limit(120s)
  weighting = each(Weighting.all)
  for seed in 0..150 { _ = checked_answer(Family.row.case(seed, weighting)) }
}

// `stet test --for 5m` tries new seeds here.
test "answers agree with the model for any seed" (seed: Int, weighting: Weighting) {
  set_time_limit(120s)
  _ = checked_answer(Family.small.case(seed, weighting))
  _ = checked_answer(Family.long.case(seed, weighting))
  _ = checked_answer(Family.row.case(seed, weighting))
}
