import random { Rng }
import ./fixtures { numbered }

// Whether an approach is listed, and isn't said to cost more than `cost`.
fn Approaches.has(self, approach: [Node], cost: i128 = i128.max_value()) -> Bool {
  var branch: Branch? = none
  for node in approach {
    next = @follow(branch, node) else return false
    if @least_cost(next) > cost { return false }
    branch = next
  }

  true
}

test "the strongest approach gives way to leave room for a second" {
  // The new node 5 is between 3 and 4. The only way to 4 is through 2, which 3 would also take.
  strong = [(0, 2, 9.0), (1, 2, 8.0), (2, 3, 9.0), (2, 4, 9.0)]
  graph = numbered(6, strong + [(0, 3, 1.0), (3, 5, 1.0), (5, 4, 1.0)])
  question = Question.new(graph, ["0", "1"], 6, [])
  approaches = Approaches.new(graph, question, Set.of([0, 1, 2, 3, 4]))
  expect approaches.has([0, 3]) and not approaches.has([0, 2, 3])
  expect not approaches.has([0, 3, 2]) and not approaches.has([1, 2])

  // A path that ends at the new node needs no second approach.
  to_new_node = Question.new(graph, ["0", "1", "5"], 6, [])
  expect Approaches.new(graph, to_new_node, Set.of([0, 1, 2, 3, 4])).has([0, 2, 3])
}

// Every path that begins with `path`, and ends at the first query node that it comes to.
fn paths_after(graph: Graph, question: Question, path: List<Node>) -> List<List<Node>> {
  last = path[path.size - 1]
  if path.size > 1 and question.query.has(last) { return [path] }

  unvisited = graph.neighbors(last).filter(next => not path.has(next))
  unvisited.flat_map(next => paths_after(graph, question, path + [Int(next)]))
}

// A row of 10 nodes with weaker edges that skip one, and a few more edges anywhere.
fn random_row(edit rng: Rng) -> Graph {
  var nodes = List.filled_by(10, node => node), edges = List<(Int, Int, F64)>()
  rng.shuffle(edit nodes)
  for at in 1..10 {
    edges.push((nodes[at - 1], nodes[at], F64(4 << rng.below(6))))
    if at >= 2 {
      edges.push((nodes[at - 2], nodes[at], F64(1 << rng.below(6))))
    }
  }

  for _ in 0..rng.below(3) {
    edges.push((rng.below(10), rng.below(10), F64(1 << rng.below(9))))
  }

  numbered(10, edges)
}

test "one of the best paths begins with a listed approach, whichever nodes are shown" {
  set_time_limit(120s)
  for seed in 0..3000 {
    var rng = random.new(seed)
    graph = random_row(edit rng)
    shown = Set.of(List.filled_by(8 + rng.below(20), _ => rng.below(9)))
    room = 1 + rng.below(4)
    query = List.filled_by(2 + rng.below(2), node => "{node}")
    question = Question.new(graph, query, shown.size + room, [])
    approaches = Approaches.new(graph, question, shown)

    var most = 0.0, most_listed = 0.0
    for path in question.query.flat_map(origin => paths_after(graph, question, [origin])) {
      first_new = path.find_where(node => not shown.has(node)) else continue
      new_nodes = path.count(node => not shown.has(node))

      // The search never starts at the last query node, or ends at the first.
      if new_nodes > room or path[0] == question.query.last() or path.last() == 0 { continue }

      gain = graph.strength(path) / F64(new_nodes)
      most = max(most, gain)
      if approaches.has(path[..first_new], graph.cost(path)) {
        most_listed = max(most_listed, gain)
      }
    }

    expect most_listed >= most * (1.0 - 1e-9)
  }
}
