import random { Rng }
import ./groups { groups_within }
import ./joins { best_join }
import ./weighted { Edge }

type Case { graph: Graph, question: Question, shown: Set<Node> }

// A line whose longer edges are mostly weaker, with some of its nodes shown and a few excluded. A
// spread of 1 makes many paths tie, and one of 200 makes steps that cost nothing.
fn line_case(edit rng: Rng, count: Int) -> Case {
  (reach, spread) = (1 + rng.below(4), [1, 3, 200][rng.below(3)])
  var nodes = List.filled_by(count, node => node)
  var edges = nodes.map(node => Edge { from: "{node}", to: "{node}" })
  for from in 0..count {
    for to in from + 1..min(from + 1 + reach, count) {
      weight = F64(1).ldexp(rng.below(spread) - (to - from).pow(2))
      edges.push(Edge { from: "{from}", to: "{to}", weight })
    }
  }

  rng.shuffle(edit nodes)
  excluded = nodes.split_off(count - rng.below(3)).map(node => "{node}")
  query = nodes[..2 + rng.below(3)].map(node => "{node}")
  rng.shuffle(edit nodes)
  shown = Set.of(nodes[..rng.below(count / 2)])
  graph = Graph.new(edges)
  budget = shown.size + rng.below(count / 2)
  Case { graph, question: Question.new(graph, query, budget, excluded), shown }
}

fn Case.score_of(self, path: List<Node>?) -> i128? {
  nodes = try path
  score(@graph.cost(nodes), nodes.count(node => not @shown.has(node)))
}

// Returns how many new nodes the best path has.
fn Case.check(self, stride: Int) -> Int {
  Case { graph, question, shown } = self

  // The search that never sweeps says what a sweep should find.
  expected = @score_of(best_join(graph, question, shown, :not_at_all))
  expect @score_of(best_join(graph, question, shown, :at_once)) == expected

  groups = groups_within(graph, shown, question.query)
  guide = GroupGuide.new(graph, question, shown, groups)
  found = Course { graph, question, shown, groups, guide, stride }.best_route()
  expect (found is none) == (expected is none)

  route = found else return 0
  on_route = question.only_through(shown.union(Set.of(route)))
  path = best_join(graph, on_route, shown, :not_at_all)
  expect @score_of(path) == expected
  expect path?.count(node => not shown.has(node)) == route.size
  route.size
}

test "a sweep finds the best joining path, however far apart its waypoints are" {
  set_time_limit(120s)
  var rng = random.new(1)
  sizes = List.filled_by(3000, _ => line_case(edit rng, 8 + rng.below(70)).check(1 + rng.below(6)))

  // This shows that the cases still reach what they're meant to.
  expect sizes.count(size => size > 2 * scouting_stride) >= 20
}

// A scout that finds nothing leaves the answer right, and only makes the thorough sweep slow.
test "scouting finds some path whenever one fits, though the trails it dropped were in the way" {
  set_time_limit(120s)
  var rng = random.new(2)
  for _ in 0..1000 {
    Case { graph, question, shown } = line_case(edit rng, 50 + rng.below(150))
    groups = groups_within(graph, shown, question.query)
    guide = GroupGuide.new(graph, question, shown, groups)
    course = Course { graph, question, shown, groups, guide }
    scouted = groups.any((_, group) => course.sweep(group, :scouting, i128.max_value()) is not none)
    expect scouted == (best_join(graph, question, shown, :not_at_all) is not none)
  }
}

// `stet test --for 5m` tries new seeds here.
test "a sweep finds the best of paths with hundreds of nodes, for any seed" (seed: Int) {
  set_time_limit(120s)
  var rng = random.new(seed)
  _ = line_case(edit rng, 800).check(128)
}
