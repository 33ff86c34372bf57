// Finds the path that brings the most strength per new node, of those between query nodes that the
// subgraph doesn't yet join.
//
// Any walk between such nodes has a new node, even with its loops cut out, so this needs none of
// the care that search.stet takes. Trails come to each node cheapest first, and a later one from
// the same group is only worth following if it has fewer new nodes. If that still leaves too many,
// a sweep works out which new nodes the best path has, and the search keeps to those.

part proofs/joins

import ./groups { Groups, groups_within, joins }
import ./guide { GroupGuide, rough_unit }
import ./question { Question }
import ./ranking { can_add, count_new, in_query_order, score }
import ./sweep { Course }
import ./weighted { Graph, Node }

// Trails have piled up once a search has settled more than this many for each node of the graph.
// Most searches settle under one.
pub const pile_up_per_node = 3

// When a search turns to the sweep. Tests use `:not_at_all` to learn what a sweep should find.
pub type Sweeping = at_once | if_trails_pile_up | not_at_all

// How many trails to settle before sweeping.
fn Sweeping.trail_limit(self, graph: Graph) -> Int {
  match self {
    :at_once => 0
    :if_trails_pile_up => pile_up_per_node * graph.names.size
    :not_at_all => Int.max_value()
  }
}

// A walk from a query node, which may yet reach one in another group.
type Trail {
  group: Node,
  node: Node,
  // The position in `Search.settled` of this trail without its last step.
  previous: Int?,
  cost: i128,
  new_nodes: Int,
}

// No path that begins with this trail has a lower cost or score than these.
type Candidate { cost: i128, score: i128, trail: Trail }

type Search {
  graph: read Graph,
  question: read Question,
  shown: read Set<Node>,
  groups: Groups,
  guide: GroupGuide,
  // Once a sweep has found them, the new nodes that a trail has to take, in order.
  route: List<Node>? = none,
  queue: Heap<Candidate> = Heap(),
  settled: List<Trail> = [],
  // The fewest new nodes of the settled trails from each group to each node.
  fewest: Map<(Node, Node), Int> = Map(),
  // The best trail so far that has reached another group.
  best: Candidate? = none,
}

// Returns the best such path that keeps within the budget. It runs from the earlier of its query
// nodes to the later.
pub fn best_join(
  graph: Graph,
  question: Question,
  shown: Set<Node>,
  sweeping: Sweeping = :if_trails_pile_up,
) -> List<Node>? {
  claim if result is some(path) { can_add(question, shown, path) and graph.has_path(path) }
  claim if result is some(path) { not joins(graph, shown, path[0], path[path.size - 1]) }

  groups = groups_within(graph, shown, question.query)
  if question.query.all(node => groups[node] == groups[question.query[0]]) { return none }

  guide = GroupGuide.new(graph, question, shown, groups)
  trail_limit = sweeping.trail_limit(graph)
  spec labels = groups
  var search = Search { graph, question, shown, groups, guide }
  search.start()
  while search.queue.pop(is_cheaper) is some(candidate) {
    invariant search.is_sound()

    if search.is_worth_following(candidate) { search.extend(candidate.trail) }
    if search.route is none and search.settled.size > trail_limit {
      course = Course { graph, question, shown, groups: search.groups, guide: search.guide }
      search.route = try course.best_route()
      search.start()
    }
  }

  path = search.nodes_of((try search.best).trail)
  prove identical(search.graph, graph)
    and identical(search.question, question)
    and identical(search.shown, shown)
    and identical(search.groups, labels)
  prove question.query.has(path[0]) and question.query.has(path[path.size - 1])
  prove not joins(graph, shown, path[0], path[path.size - 1])
    and not joins(graph, shown, path[path.size - 1], path[0])
  prove can_add(question, shown, path) and graph.has_path(path)
  prove can_add(question, shown, path.reversed()) and graph.has_path(path.reversed())
  in_query_order(question, path)
}

// Forgets every trail, and sets out from the query nodes.
fn Search.start(edit self) {
  claim @is_sound()

  @queue.clear()
  @settled.clear()
  @fewest.clear()
  @best = none
  for at in 0..@question.query.size {
    invariant every trail in @settled { @question.query[..at].has(trail.node) }

    node = @question.query[at]
    cost = @graph.start_cost(node)
    new_nodes = Int(not @shown.has(node))
    @extend(Trail { group: @groups[node], node, previous: none, cost, new_nodes })
  }
}

fn is_cheaper(a: Candidate, b: Candidate) -> Bool { (a.cost, a.score) < (b.cost, b.score) }

fn Search.is_worth_following(self, candidate: Candidate) -> Bool {
  if @best is some(best) and candidate.score >= best.score { return false }
  fewest = @fewest.get((candidate.trail.group, candidate.trail.node)) else return true
  candidate.trail.new_nodes < fewest
}

// Settles a trail, and tries each step from its end.
fn Search.extend(edit self, trail: Trail) {
  proved require @is_sound(), @is_traceable(trail, @settled.size), @is_unfinished(trail)
  proved require every other in @settled { trail.improves_on(other) }
  claim @is_sound() and identical(@settled, old @settled + [trail])

  position = @settled.size
  @settled.push(trail)
  @fewest[(trail.group, trail.node)] = trail.new_nodes

  costs = @graph.step_costs(trail.node)
  for at, node in @graph.neighbors(trail.node) {
    invariant @is_sound()

    cost = trail.cost + costs[at]
    new_nodes = trail.new_nodes + Int(not @shown.has(Int(node)))
    next = @assess(Trail { ..trail, node, previous: position, cost, new_nodes }) else continue
    if not @is_worth_following(next) { continue }

    // A trail stops at a query node. A path through one is never as good as one of its two parts,
    // and one of those also has ends that aren't joined.
    match @question.roles[node] {
      :ordinary => @queue.push(next, is_cheaper)
      :query => if @groups[node] != trail.group { @best = next }
      :excluded => {}
    }
  }
}

// The best that a trail could come to, or none if it has left the route, or can't reach another
// group within the budget.
fn Search.assess(self, trail: Trail) -> Candidate? {
  claim if result is some(candidate) {
    candidate.trail == trail and @shown.size + trail.new_nodes <= @question.budget
  }

  if @route is some(route)
      and not @shown.has(trail.node)
      and route.get(trail.new_nodes - 1) != trail.node {
    return none
  }

  new_nodes = trail.new_nodes + (try @guide.new_nodes.least(trail.node, trail.group))
  if new_nodes > @question.budget - @shown.size { return none }

  cost = trail.cost + i128(try @guide.costs.least(trail.node, trail.group)) * rough_unit
  Candidate { cost, score: score(cost, new_nodes), trail }
}

fn Search.nodes_of(self, trail: Trail) -> List<Node> {
  proved require @is_sound(), @is_finished(trail)
  claim can_add(@question, @shown, result) and @graph.has_path(result)
  claim @groups.get(result[0]) != @groups.get(result[result.size - 1])

  var nodes: List<Node> = [trail.node], previous = trail.previous
  while previous is some(position) {
    invariant every node in nodes { @question.allows(node) }
    invariant @graph.has_path(nodes) and nodes[0] == trail.node
    invariant if previous is some(at) {
      0 <= at < @settled.size
        and @graph.has_edge(@settled[at].node, nodes[nodes.size - 1])
        and @settled[at].group == trail.group
        and count_new(@shown, nodes) + @settled[at].new_nodes == trail.new_nodes
        and every node in nodes[1..] { @comes_after(at, node) }
    } else {
      nodes.size >= 2
        and @question.asks_about(nodes[nodes.size - 1])
        and @groups.get(nodes[nodes.size - 1]) == trail.group
        and count_new(@shown, nodes) == trail.new_nodes
    }

    nodes.push(@settled[position].node)
    previous = @settled[position].previous
  }

  nodes.reversed()
}
