import random
import ./fixtures { numbered }

// The usual query is 0 and 1.
fn best(graph: Graph, budget: Int, shown: [Node] = []) -> List<Node>? {
  question = Question.new(graph, ["0", "1"], budget, [])
  best_path(graph, question, Guide.new(graph, question), Set.of(shown))
}

test "a weaker path wins if it needs fewer new nodes" {
  // The long way has strength 1 over 4 nodes, and the short way 0.9 over 3.
  graph = numbered(5, [(0, 2, 4.0), (2, 3, 4.0), (3, 1, 4.0), (0, 4, 1.8), (4, 1, 1.8)])
  expect best(graph, 9) == [0, 4, 1]
  expect best(graph, 9, shown: [2]) == [0, 2, 3, 1]
}

test "a weak path is found when the strong one doesn't fit" {
  graph = numbered(4, [(0, 2, 90.0), (2, 3, 90.0), (3, 1, 90.0), (0, 3, 0.1)])
  expect best(graph, 4) == [0, 2, 3, 1]
  expect best(graph, 3) == [0, 3, 1]
  expect best(graph, 2) is none
}

test "a dead end or a loop off a shown path isn't a path" {
  graph =
    numbered(6, [(0, 2, 1.0), (2, 1, 1.0), (2, 3, 9.0), (3, 4, 9.0), (4, 2, 9.0), (2, 5, 9.0)])
  expect best(graph, 9, shown: [0, 1, 2]) is none
  expect best(graph, 9, shown: [0, 1, 2, 3]) is none
}

test "paths are still compared when their strengths underflow" {
  // A ring, on which 1 is a little nearer to 0 by way of 2.
  ring = [0] + List.filled_by(1200, at => at + 2) + [1] + List.filled_by(1210, at => at + 1202)
  graph = numbered(
    ring.size,
    List.filled_by(ring.size, at => (ring[at], ring[(at + 1) % ring.size], 1.0)),
  )
  expect best(graph, 5000) == ring[..1202]
}

test "a search between two leaves of a hub gives up on the rest of the graph" {
  wheel = List
    .filled_by(200, at => [(2, 3 + at, 1.0), (3 + at, 3 + (at + 1) % 200, 1.0)])
    .flat_map(pair => pair)
  graph = numbered(203, wheel + [(0, 2, 1.0), (1, 2, 1.0)])
  question = Question.new(graph, ["0", "1"], 20, [])
  guide = Guide.new(graph, question)
  shown = Set.of([0, 1, 2])
  var search = Search.new(graph, question, guide, shown)
  search.look_ahead_after = 10
  search.start()
  expect search.best_walk() is none
  expect search.settled.map(trail => trail.node) == [0, 2]
}

// The most strength per new node of any path that begins with `path`, found by trying them all.
fn best_gain(graph: Graph, question: Question, shown: Set<Node>, path: List<Node>) -> F64 {
  var most = 0.0
  last = path[path.size - 1]
  new_nodes = path.count(node => not shown.has(node))
  if path.size > 1 and question.query.has(last) and 0 < new_nodes <= question.budget - shown.size {
    most = graph.strength(path) / F64(new_nodes)
  }

  for next in graph.neighbors(last) {
    if not path.has(next) {
      most = max(most, best_gain(graph, question, shown, path + [Int(next)]))
    }
  }

  most
}

test "no path beats the one that's found, whichever nodes are shown" {
  // It looks ahead and hands over almost at once, or never.
  (look_ahead_after, hand_over_at) = each((0, 3), (Int.max_value(), Int.max_value()))
  keeps_to_approaches = each(false, true)
  for seed in 0..4000 {
    var rng = random.new(seed)
    edges =
      List.filled_by(8 + rng.below(9), _ => (rng.below(9), rng.below(9), F64(1 << rng.below(9))))
    graph = numbered(9, edges)
    shown = Set.of(List.filled_by(rng.below(14), _ => rng.below(7)))
    query = List.filled_by(2 + rng.below(2), node => "{node}")
    question = Question.new(graph, query, shown.size + rng.below(6), [])

    expected = question.query.map(node => best_gain(graph, question, shown, [node])).max()
    var gain = 0.0
    guide = Guide.new(graph, question)
    var search = Search { graph, question, guide, shown, look_ahead_after, hand_over_at }
    if keeps_to_approaches { search.approaches = Approaches.new(graph, question, shown) }
    if search.run() is some(path) {
      expect Set.of(path).size == path.size
      gain = graph.strength(path) / F64(path.count(node => not shown.has(node)))
    }

    expect expected is some(most) and (gain - most).abs() <= most * 1e-8
  }
}

fn gain_of(graph: Graph, shown: Set<Node>, path: [Node]) -> F64 {
  graph.strength(path) / F64(path.count(node => not shown.has(node)))
}

// These graphs are too large to try every path. Their equal weights make approaches tie.
test "keeping to the approaches loses nothing in any round of a question" {
  set_time_limit(120s)
  for seed in 0..100 {
    var rng = random.new(seed)
    edges = List.filled_by(100, at => (at / 2, (at / 2 + 1 + rng.below(5)) % 50, 1.0))
    graph = numbered(50, edges)
    question = Question.new(graph, ["0", "{1 + rng.below(49)}"], 50, [])
    guide = Guide.new(graph, question)
    var shown = Set<Node>()
    while best_path(graph, question, guide, shown) is some(path) {
      var search = Search.new(graph, question, guide, shown)
      search.approaches = Approaches.new(graph, question, shown)
      expect search.run() is some(kept)
        and (gain_of(graph, shown, kept) / gain_of(graph, shown, path) - 1.0).abs() <= 1e-9
      shown.extend(path)
    }
  }
}
