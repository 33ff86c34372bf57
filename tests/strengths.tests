// How exactly strengths are reported and compared.

import big { Integer }
import connect { Edge, Graph, explain }
import random
import /test/chains { chain, rival_chains }
import ./helpers/cases { Case, tolerance }
import ./helpers/model { checked_answer }
import ./helpers/sketches { paths_of }

// Every F64 is a whole number of 2^-1074.
const least_exponent = -1074

fn in_least_units(value: F64) -> Integer {
  (fraction, exponent) = value.frexp()
  digits = Integer.from_float(fraction.ldexp(53)) else panic("a weight is finite")
  digits.shl(exponent - least_exponent).shr(53)
}

// A chain with these weights, whose inner nodes each have a leaf with one of the `leaks`.
type Chain { weights: List<F64>, leaks: List<F64> }

// It works in exact fractions, which are rounded only at the end.
fn Chain.true_strength(self) -> F64 {
  var above = in_least_units(@weights[0]), below = in_least_units(1.0)
  for at, leak in @leaks {
    (before, after) = (in_least_units(@weights[at]), in_least_units(@weights[at + 1]))
    above = above.mul(after)
    below = below.mul(before.add(after).add(in_least_units(leak)))
  }

  above.divide_to_float(below) else panic("a strength is no more than its first weight")
}

// Returns the strength.
fn Chain.check(self) -> F64 {
  var edges = List<Edge>()
  for at, weight in @weights { edges.push(Edge { from: "{at}", to: "{at + 1}", weight }) }
  for at, weight in @leaks {
    edges.push(Edge { from: "{at + 1}", to: "leaf.{at}", weight })
  }

  expected = @true_strength()
  ends: List<Text> = ["0", "{@weights.size}"]
  for query in [ends, ends.reversed()] {
    reported = explain(Graph.new(edges), query, @weights.size + 1).paths[0].strength

    // This is a ratio, so where an F64 has under nine digits, only the nearest one will do.
    expect reported == expected or (reported / expected - 1.0).abs() <= 1e-9
  }

  expected
}

// Its weights wander from a start that's often near the least or the greatest F64.
fn drawn_chain(seed: Int) -> Chain {
  var rng = random.new(seed), drawn = List<F64>()
  var exponent = [least_exponent, -1050, -500, 0, 1020][rng.below(5)]
  (inner, jump) = (rng.below(20), [1, 4, 60, 2000][rng.below(4)])
  for _ in 0..=2 * inner {
    drawn.push((1.0 + rng.float()).ldexp(exponent))
    exponent = (exponent + rng.below(3 * jump + 1) - jump).clamp(least_exponent, 1020)
  }

  Chain {
    weights: List.filled_by(inner + 1, at => drawn[2 * at]),
    leaks: List.filled_by(inner, at => drawn[2 * at + 1]),
  }
}

test "a strength is the true one from either end, for weights of any size" {
  set_time_limit(120s)
  strengths = List.filled_by(2000, seed => drawn_chain(seed).check())

  // These show that the cases still reach what they're meant to.
  expect strengths.count(strength => strength == 0.0) >= 100
  expect strengths.count(strength => 0.0 < strength < 1e-315) >= 100
  expect strengths.count(strength => strength > 1e300) >= 20
}

test "a hub's edges count toward a strength, even if each is too light to change its total" {
  leaves = List.filled_by(10_000, at => Edge { from: "hub", to: "{at}", weight: 1e-16 })
  graph = Graph.new([Edge { from: "a", to: "hub" }, Edge { from: "hub", to: "b" }] + leaves)

  // With millions of leaves, the same loss would be more than one part in 10^9.
  strength = explain(graph, ["a", "b"], 3).paths[0].strength
  expect (strength * (2.0 + 1e-12) - 1.0).abs() <= 1e-15
}

test "a chain's tiny strength is right from either end, and is 0 if it's too small to report" {
  (lowest, expected) = each((-1074, 0.0), (-900, 1.073602095e-306))
  edges = List.filled_by(200, at => {
    Edge { from: "{at}", to: "{at + 1}", weight: F64(1).ldexp(lowest + at) }
  })

  query: List<Text> = each(["0", "200"], ["200", "0"])
  answer = explain(Graph.new(edges), query, 300)
  expect answer.paths.size == 1 and answer.paths[0].nodes.size == 201
  expect (answer.paths[0].strength - expected).abs() <= expected * 1e-9
}

test "weights may be as far apart as an F64 allows" {
  edges = [("a", "x", 1e300), ("x", "b", 1e-300), ("a", "y", 1e-301), ("y", "b", 1e300)]
  graph = Graph.new(edges.map(((from, to, weight)) => Edge { from, to, weight }))
  answer = explain(graph, ["a", "b"], 4)
  expect paths_of(answer) == "a-x-b a-y-b"
  expect (answer.paths[0].strength / 1e-300 - 1.0).abs() < 1e-9
  expect (answer.paths[1].strength / 1e-301 - 1.0).abs() < 1e-9
}

test "slight differences add up along a path" {
  // Each node on one chain leaks so little to a leaf that no single step shows it. Between them
  // they outweigh that chain's better first edge, by a few times the tolerance.
  inner = each(30, 300, 998)
  var leaky = chain("a", "b", "leaky", inner)
  leaky[0].weight = 1.0 + 2.0 * tolerance
  leak = 6.0 * tolerance / F64(inner)
  leaves = List.filled_by(inner, at => Edge { from: "leaky.{at}", to: "leaf.{at}", weight: leak })

  edges = leaky + leaves + chain("a", "b", "sound", inner)
  answer = checked_answer(Case { edges, query: ["a", "b"], budget: inner + 2, excluded: [] })
  expect answer.nodes[1] == "sound.0"
}

test "paths of 20,000 nodes are told apart by a few parts in 10^9, at any scale of weights" {
  scale = each(1.0, 0.7e300, 3e-290)
  (head_start, winner) = each((5e-9, "second.0"), (23e-9, "first.0"))
  graph = Graph.new(rival_chains(20_000, scale, head_start))
  expect explain(graph, ["a", "b"], 20_002, join_first: each(false, true)).nodes[1] == winner
}
