// How exactly strengths are reported and compared.

import big { Integer }
import connect { Edge, Graph, explain }
import random
import /test/chains { chain }
import ./helpers/cases { Case, tolerance }
import ./helpers/model { checked_answer }

// Every F64 is a whole number of 2^-1074.
const least_exponent = -1074

fn in_least_units(value: F64) -> Integer {
  (fraction, exponent) = value.frexp()
  digits = Integer.from_float(fraction.ldexp(53)) else panic("a weight is finite")
  digits.shl(exponent - least_exponent).shr(53)
}

// A chain with these weights, whose inner nodes each have a leaf with one of the `leaks`.
type Chain { weights: List<F64>, leaks: List<F64> }

// It works in exact fractions, which are rounded only at the end.
fn Chain.true_strength(self) -> F64 {
  var above = in_least_units(@weights[0]), below = in_least_units(1.0)
  for at, leak in @leaks {
    (before, after) = (in_least_units(@weights[at]), in_least_units(@weights[at + 1]))
    above = above.mul(after)
    below = below.mul(before.add(after).add(in_least_units(leak)))
  }

  above.divide_to_float(below) else panic("a strength is no more than its first weight")
}

// Returns the strength.
fn Chain.check(self) -> F64 {
  var edges = List<Edge>()
  for at, weight in @weights { edges.push(Edge { from: "{at}", to: "{at + 1}", weight }) }
  for at, weight in @leaks {
    edges.push(Edge { from: "{at + 1}", to: "leaf.{at}", weight })
  }

  expected = @true_strength()
  ends: List<Text> = ["0", "{@weights.size}"]
  for query in [ends, ends.reversed()] {
    reported = explain(Graph.new(edges), query, @weights.size + 1).paths[0].strength

    // This is a ratio, so where an F64 has under nine digits, only the nearest one will do.
    expect reported == expected or (reported / expected - 1.0).abs() <= 1e-9
  }

  expected
}

// Its weights wander from a start that's often near the least or the greatest F64.
fn drawn_chain(seed: Int) -> Chain {
  var rng = random.new(seed), drawn = List<F64>()
  var exponent = [least_exponent, -1050, -500, 0, 1020][rng.below(5)]
  (inner, jump) = (rng.below(20), [1, 4, 60, 2000][rng.below(4)])
  for _ in 0..=2 * inner {
    drawn.push((1.0 + rng.float()).ldexp(exponent))
    exponent = (exponent + rng.below(3 * jump + 1) - jump).clamp(least_exponent, 1020)
  }

  Chain {
    weights: List.filled_by(inner + 1, at => drawn[2 * at]),
    leaks: List.filled_by(inner, at => drawn[2 * at + 1]),
  }
}

test "a strength is the true one from either end, for weights of any size" {
  set_time_limit(120s)
  strengths = List.filled_by(2000, seed => drawn_chain(seed).check())

  // These show that the cases still reach what they're meant to.
  expect strengths.count(strength => strength == 0.0) >= 100
  expect strengths.count(strength => 0.0 < strength < 1e-315) >= 100
  expect strengths.count(strength => strength > 1e300) >= 20
}

test "a hub's edges count toward a strength, even if each is too light to change its total" {
  leaves = List.filled_by(10_000, at => Edge { from: "hub", to: "{at}", weight: 1e-16 })
  graph = Graph.new([Edge { from: "a", to: "hub" }, Edge { from: "hub", to: "b" }] + leaves)

  // With millions of leaves, the same loss would be more than one part in 10^9.
  strength = explain(graph, ["a", "b"], 3).paths[0].strength
  expect (strength * (2.0 + 1e-12) - 1.0).abs() <= 1e-15
}

test "slight differences add up along a path" {
  // Each node on one chain leaks so little to a leaf that no single step shows it. Between them
  // they outweigh that chain's better first edge, by a few times the tolerance.
  inner = each(30, 300, 998)
  var leaky = chain("a", "b", "leaky", inner)
  leaky[0].weight = 1.0 + 2.0 * tolerance
  leak = 6.0 * tolerance / F64(inner)
  leaves = List.filled_by(inner, at => Edge { from: "leaky.{at}", to: "leaf.{at}", weight: leak })

  edges = leaky + leaves + chain("a", "b", "sound", inner)
  answer = checked_answer(Case { edges, query: ["a", "b"], budget: inner + 2, excluded: [] })
  expect answer.nodes[1] == "sound.0"
}
