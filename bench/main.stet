// Times questions on large graphs of several shapes.

import connect { Edge, Graph }
import random
import /test/shapes { band, edge, ends, fan, grid, heaviest_first, names, row }

// Each node links to five earlier ones, and prefers those with many links, so hubs form.
fn knowledge_base(node_count: Int) -> List<Edge> {
  var rng = random.new(1), ends: List<Int> = [0], edges = List<Edge>()
  for node in 1..node_count {
    for _ in 0..5 {
      target = ends[rng.below(ends.size)]
      edges.push(edge(node, target, F64(1 + rng.below(9))))
      ends.extend([node, target])
    }
  }

  edges
}

// A chain of cliques of six, each of which shares a node with the next, so loops are everywhere.
fn cliques(count: Int, spread: Int) -> List<Edge> {
  var rng = random.new(1), edges = List<Edge>()
  for first in 0..5 * count by 5 {
    for to in 1..6 {
      for from in 0..to {
        edges.push(edge(first + from, first + to, F64(1 << rng.below(spread))))
      }
    }
  }

  edges
}

fn uneven_fan(node_count: Int) -> List<Edge> {
  var rng = random.new(1)
  fan(node_count, _ => F64(1 + rng.below(9)))
}

// Each user rates four of the items 0 to 999, and mostly the first few.
fn ratings(user_count: Int) -> List<Edge> {
  var rng = random.new(1), edges = List<Edge>()
  for user in 1000..1000 + user_count {
    for _ in 0..4 {
      item = (1000.0 * rng.float().powi(4)).floor().to_int() else panic("it's under 1,000")
      edges.push(edge(user, item, F64(1 + rng.below(5))))
    }
  }

  edges
}

fn time(
  title: Str,
  edges: [Edge],
  query: [Int],
  budgets: [Int],
  join_first: Bool = false,
  cutoff: F64 = 0.0,
) {
  building = Clock.monotonic()
  graph = Graph.new(edges)
  Console.print("{title}: {edges.size} edges, built in {Clock.monotonic() - building}")
  for budget in budgets {
    asking = Clock.monotonic()
    answer = connect.explain(graph, names(query), budget, [], join_first, cutoff)
    Console.print(
      "  budget {budget}: {answer.nodes.size} nodes, {answer.paths.size} paths and {answer.gaps.size} gaps in {Clock.monotonic() - asking}"
    )
    _ = Stdout.flush()
  }
}

// The slowest shapes that are known, which README.md lists.
fn time_slowest() {
  time("out and back on a band", band(5000), [0, 1], [90, 200, 300])
  var long_row = heaviest_first(row(50_000))
  time("out and back on a row", long_row, [0, 1], [200, 1000])
  corners = [0, 1, 224, 225, 50_175, 50_174, 49_951, 49_950]
  time("spending on a grid", grid(224, 224, 20), corners, [500, 560, 700], join_first: true)
  time("along a band", band(5000), [0, 4999], [500])
  time("joining on a band", band(5000), ends(5000), [1000, 2500], join_first: true)

  var rng = random.new(1)
  time("joining on a row", long_row, ends(50_000), [26_000, 37_500], join_first: true)
  rng.shuffle(edit long_row)
  time("joining on a shuffled row", long_row, ends(50_000), [26_000, 37_500], join_first: true)
  time("a long second path", band(5000) + [edge(-1, 0)], [-1, 0, 4999], [500])
  time("ratings", ratings(1_250_000), List.filled_by(10, item => item), [20])
}

fn main() {
  time("small knowledge base", knowledge_base(20_000), [19_998, 19_999], [20, 200])
  time("300 query nodes", knowledge_base(20_000), List.filled_by(300, node => node), [100, 500])
  time("even grid", grid(300, 300, 1), [30_100, 39_130], [60, 300])
  time("uneven grid", grid(300, 300, 20), [30_100, 39_130], [100, 300])
  time("even cliques", cliques(30, 1), [0, 150], [60, 200])
  time("uneven cliques", cliques(30, 20), [0, 150], [60, 100, 200])
  time("uneven strip", grid(60, 4, 20), [0, 239], [100, 150, 240])
  time("row", heaviest_first(row(300)), [0, 1], [50, 100, 200])
  eight = List.filled_by(8, at => 19_999 - 1_000 * at)
  time("joining eight", knowledge_base(20_000), eight, [15, 18, 40], join_first: true)
  scattered = List.filled_by(8, at => at * at * 1_009)
  time("joining on a grid", grid(224, 224, 20), scattered, [300, 500, 700], join_first: true)
  time(
    "joining on a fan",
    uneven_fan(12_500),
    List.filled_by(8, node => node),
    [9],
    join_first: true,
  )
  large = knowledge_base(1_000_000)
  time("knowledge base", large, [999_998, 999_999], [5, 20, 100])
  time("with a cutoff", large, [999_998, 999_999], [1_000_000], cutoff: 0.1)
  time("two leaves of one hub", large + [edge(-1, 0), edge(-2, 0)], [-1, -2], [20])
  time("five query nodes", large, [500, 5_000, 50_000, 500_000, 999_999], [30])
  time("joining five", large, [500, 5_000, 50_000, 500_000, 999_999], [30], join_first: true)
  time_slowest()
}
