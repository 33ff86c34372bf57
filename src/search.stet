// Finds the path between query nodes that brings the most strength per new node.
//
// This is a cheapest-first search that keeps several trails to each node, since a weaker trail can
// win by needing fewer new nodes. The hard part is that a path must have a new node. The cheapest
// way to get one is often to step off a shown path and come back to it, which visits a node twice.
// Remembering every node of every trail would rule that out, but takes exponential time. So a trail
// remembers only the node that it stepped off from, and which of a few watched nodes it had passed
// by then. If the winner still repeats a node, that node is watched too, and the search runs again.
// No real path is ever ruled out, so the first winner with no repeat is the best one.
//
// Each watched node can double the number of trails, since some go around it. So once there are
// more than a few, a trail has to keep to the listed approaches until its first new node. There are
// only polynomially many of those, and one of the best paths is always left. Each approach also
// says what the way back beside it costs, so that few of them are ever followed.
//
// On a long graph, there can also be a trail to each node for every count of new nodes. The search
// in joins.stet copes with that by sweeping, but it only finds joining paths. While nothing is
// shown, every path is one of those. So if the trails for a question's first path pile up, this
// search hands over to that one.

part proofs/search

import ./approaches { Approaches, Branch }
import ./costs { StepCost }
import ./guide { Guide, Lookahead, first_stop, rough_unit }
import ./joins { best_join, pile_up_per_node }
import ./question { Question }
import ./ranking { can_add, count_new, in_query_order, score }
import ./weighted { Graph, Node }

// How many watched nodes make it worth listing the approaches. Most searches end with fewer.
const watch_limit = 4

// A walk from a query node, which may yet reach another.
type Trail {
  origin: Node,
  node: Node,
  // The position in `Search.settled` of this trail without its last step.
  previous: Int?,
  cost: i128,
  new_nodes: Int,
  // During the trail's first run of new nodes, the shown node that it stepped off from.
  departure: Node? = none,
  // The watched nodes that it passed before its first new node, in order of their numbers.
  passed: List<Node> = [],
  // How far it went along `Search.approaches` before its first new node.
  branch: Branch? = none,
}

// No path that the search needs this trail for has a lower score than `bound`.
type Candidate { bound: i128, trail: Trail }

type Search {
  graph: read Graph,
  question: read Question,
  guide: read Guide,
  shown: read Set<Node>,
  // How many trails to hold before looking ahead. That takes several passes over the graph, which
  // few searches need. Without it, one between two leaves of a hub would try every trail that leads
  // away from the hub, since the guide expects each to come back.
  look_ahead_after: Int,
  // How many settled trails make it hand over to the joining search, if nothing is shown yet.
  hand_over_at: Int,
  lookahead: Lookahead? = none,
  watched: List<Node> = [],
  approaches: Approaches? = none,
  queue: Heap<Candidate> = Heap(),
  settled: List<Trail> = [],
  // The positions in `settled` of the trails that end at each node.
  settled_at: Map<Node, List<Int>> = Map(),
  // The best trail so far that has reached another query node.
  best: Candidate? = none,
}
  claim @guide.knows_every_finish(@graph, @question)
  claim if @lookahead is some(ahead) { ahead.knows_every_finish(@graph, @question, @shown) }

// Returns the best path that has a node which isn't shown yet, and keeps within the budget. It runs
// from the earlier of its query nodes to the later.
pub fn best_path(graph: Graph, question: Question, guide: Guide, shown: Set<Node>) -> List<Node>? {
  proved require guide.knows_every_finish(graph, question)
  claim if result is some(path) { can_add(question, shown, path) and graph.has_path(path) }
  claim if result is none { is_exhausted(graph, question, shown) }

  Search.new(graph, question, guide, shown).run()
}

fn Search.new(graph: Graph, question: Question, guide: Guide, shown: Set<Node>) -> Search {
  proved require guide.knows_every_finish(graph, question)

  // The two searches break ties differently, so moving the hand-over can change an answer.
  node_count = graph.names.size
  hand_over_at = pile_up_per_node * (node_count + 1)
  Search { graph, question, guide, shown, look_ahead_after: node_count, hand_over_at }
}

fn Search.run(take self) -> List<Node>? {
  claim if result is some(path) {
    can_add(old @question, old @shown, path) and (old @graph).has_path(path)
  }

  claim if result is none { is_exhausted(old @graph, old @question, old @shown) }

  @start()
  if @shown.is_empty() and @advance_until_pile_up() {
    // The joining search isn't proved to miss nothing, so if it finds no path, this one goes on.
    if best_join(@graph, @question, @shown, :at_once) is some(path) { return path }
  }

  loop {
    // The search has started, and can still find any path that fits.
    invariant @is_sound() and @misses_nothing()

    if @best_walk() is some(walk) {
      repeated = repeated_nodes(walk)
      if repeated.is_empty() { return in_query_order(@question, walk) }
      @watch(repeated)
    } else {
      // Only a search without the approaches is proved to miss nothing, so it has the last word.
      // Where earlier paths chose the shown nodes, a walk means that there's a path to be found.
      if @approaches.take() is none { return none }
    }

    @start()
  }
}

fn Search.watch(edit self, repeated: [Node]) {
  // With the approaches to limit the trails, every repeated node can be watched at once.
  @watched.extend(if @approaches is none { repeated[..1] } else { repeated })

  // Until the approaches are listed, the count goes up by one, so it can't skip the limit. `>=`
  // would list them again for each later walk, even after `run` had dropped them to have the last
  // word.
  if @watched.size == watch_limit { @approaches = Approaches.new(@graph, @question, @shown) }
}

// In the order of their first visits.
fn repeated_nodes(walk: [Node]) -> List<Node> {
  claim if result.is_empty() { walk.all_distinct(node => node) }

  var visits = Map<Node, Int>()
  for at, node in walk {
    invariant every other: Node { (visits.get(other) else 0) == walk[..at].count_of(other) }

    visits.increment(node)
  }

  visits.keys().filter(node => visits[node] > 1)
}

// Goes on to the end of the search, and returns the winner, which may repeat a node.
fn Search.best_walk(edit self) -> List<Node>? {
  proved require @is_sound(), @misses_nothing()
  claim if result is some(path) { can_add(@question, @shown, path) and @graph.has_walk(path) }
  claim if result is none and @approaches is none { is_exhausted(@graph, @question, @shown) }

  while @advance() {}

  proof nothing_is_left(self)
  @nodes_of((try @best).trail)
}

// Goes on until it's time to hand over. Returns false if the search comes to its end first.
fn Search.advance_until_pile_up(edit self) -> Bool {
  proved require @is_sound(), @misses_nothing()
  claim @is_sound() and @misses_nothing()

  while @advance() {
    if @settled.size >= @hand_over_at { return true }
  }

  false
}

// Follows the most promising trail. Returns false if none is left that could win.
inline fn Search.advance(edit self) -> Bool {
  proved require @is_sound(), @misses_nothing()
  claim @is_sound() and @misses_nothing()
  claim result or @best is not none or @queue.items().is_empty()

  candidate = @queue.pop(is_more_promising) else return false
  if not @could_win(candidate.bound) { return false }

  if not @is_redundant(candidate.trail) { @extend(candidate.trail) }
  if @lookahead is none and @settled.size + @queue.size > @look_ahead_after {
    @lookahead = @guide.look_ahead(@graph, @question, @shown)
    @start()
  }

  true
}

// Forgets every trail, and sets out from the query nodes.
fn Search.start(edit self) {
  claim @is_sound() and @misses_nothing()

  @queue.clear()
  @settled.clear()
  @settled_at.clear()
  @best = none

  // A path is as strong in both directions, so none has to start at the last query node.
  for at in 0..@question.query.size - 1 {
    invariant @has_set_out(@question.query[..at])

    origin = @question.query[at]
    cost = @graph.start_cost(origin)
    new_nodes = Int(not @shown.has(origin))
    branch = @approaches?.follow(none, origin)
    @extend(Trail { origin, node: origin, previous: none, cost, new_nodes, branch })
  }
}

fn is_more_promising(a: Candidate, b: Candidate) -> Bool { a.bound < b.bound }

fn Search.could_win(self, bound: i128) -> Bool {
  best = @best else return true
  bound < best.bound
}

fn Search.room(self) -> Int { @question.budget - @shown.size }

// The lowest score that a trail could finish with, or none if it can't finish.
fn Search.bound(self, trail: Trail) -> i128? {
  claim every walk: List<Node> {
    if is_on_course(@graph, @question, @shown, trail, walk) { result is not none }
  }

  var cost_to_finish = try @guide.least(trail.node, trail.origin), new_nodes = trail.new_nodes
  if @lookahead is some(ahead) and not @shown.has(trail.node) {
    barred = trail.departure else trail.origin
    cost_to_finish = max(cost_to_finish, try ahead.costs.least(trail.node, barred))
    from_here = try ahead.new_nodes.least(trail.node, barred)
    new_nodes += from_here - 1
    if new_nodes > @room() { return none }
  }

  var cost = trail.cost + i128(cost_to_finish) * rough_unit
  if trail.new_nodes == 0 and @approaches is some(listed) and trail.branch is some(branch) {
    cost = max(cost, listed.least_cost(branch))
  }

  score(cost, new_nodes)
}

// Settles a trail, and tries each step from its end.
fn Search.extend(edit self, trail: Trail) {
  proved require @is_sound(), @is_traceable(trail)
  claim @is_sound()
  claim identical(@settled, old @settled + [trail]) and @has_tried(trail)
  claim @pursues_all_of(old self)

  position = @settled.size
  @settled.push(trail)
  @settled_at.get_or_insert(trail.node, []).push(position)

  costs = @graph.step_costs(trail.node)
  neighbors = @graph.neighbors(trail.node)
  for at, neighbor in neighbors {
    invariant @is_sound()
    invariant @pursues_all_of(old self)
    invariant every seen in neighbors[..at] { @has_tried_step(trail, seen) }

    next = @step(trail, position, neighbor, costs[at]) else continue
    bound = @bound(next) else continue
    if not @could_win(bound) { continue }

    // A trail stops at a query node. A path through one is never as good as one of its two parts.
    if @question.roles[next.node] is :ordinary {
      @queue.push(Candidate { bound, trail: next }, is_more_promising)
    } else if next.new_nodes > 0 {
      @best = Candidate { bound, trail: next }
    }
  }
}

// The trail that goes on to `node`, if that's allowed.
fn Search.step(self, trail: Trail, position: Int, node: Node, cost: StepCost) -> Trail? {
  proved require is_plausible(@shown, trail)
  claim if result is some(next) {
    next.node == node
      and is_plausible(@shown, next)
      and next.origin == trail.origin
      and next.previous == position
      and @question.allows(node)
      and node != trail.origin
      and next.new_nodes == trail.new_nodes + Int(not @shown.has(node))
      and next.new_nodes <= @room()
  }

  claim every rest: List<Node> {
    if @approaches is none
        and can_finish(@graph, @question, @shown, trail, rest)
        and rest[0] == node {
      result is some(next) and is_on_course(@graph, @question, @shown, next, rest)
    }
  }

  if @question.roles[node] is :excluded { return none }
  if node == trail.origin or node == trail.departure or trail.passed.has(node) { return none }

  is_new = not @shown.has(node)
  new_nodes = trail.new_nodes + Int(is_new)
  if new_nodes > @room() { return none }

  var next = Trail { ..trail, node, previous: position, cost: trail.cost + cost, new_nodes }
  if not is_new { next.departure = none }
  if is_new and trail.new_nodes == 0 and trail.node != trail.origin { next.departure = trail.node }
  if new_nodes == 0 and @watched.has(node) {
    next.passed.insert(next.passed.partition_point(other => other < node), node)
  }

  if new_nodes == 0 and @approaches is some(listed) {
    next.branch = try listed.follow(try trail.branch, node)
  }

  next
}

// Whether, however this trail goes on, a settled one could go the same way and do as well.
fn Search.is_redundant(self, trail: Trail) -> Bool {
  proved require @is_sound()
  claim if result {
    every rest: List<Node> {
      if can_finish(@graph, @question, @shown, trail, rest) { @has_settled_for(rest) }
    }
  }

  positions = @settled_at.get(trail.node) else return false
  var other_departure: Node? = none
  for position in positions {
    invariant other_departure is none or any other in @settled {
      other.node == trail.node and other.is_as_good_as(trail) and other.departure == other_departure
    }

    rival = @settled[position]
    if not rival.is_as_good_as(trail) { continue }
    if rival.departure is none or rival.departure == trail.departure { return true }

    // A run of new nodes ends at one shown node, which can't be the departure of both rivals.
    if other_departure is not none and other_departure != rival.departure { return true }
    other_departure = rival.departure
  }

  false
}

// Compares two trails to the same node, apart from their departures.
fn Trail.is_as_good_as(self, other: Trail) -> Bool {
  @origin == other.origin
    and @cost <= other.cost
    and @new_nodes <= other.new_nodes
    and (@new_nodes > 0 or (other.new_nodes == 0 and @branch == other.branch))
    and are_among(@passed, other.passed)
}

// Both lists are sorted, so this takes one pass.
fn are_among(nodes: [Node], others: [Node]) -> Bool {
  claim if result { nodes.all(node => others.has(node)) }

  var found = 0
  for other in others {
    invariant 0 <= found <= nodes.size and nodes[..found].all(node => others.has(node))

    if nodes.get(found) == other { found += 1 }
  }

  found == nodes.size
}

fn Search.nodes_of(self, trail: Trail) -> List<Node> {
  proved require @is_sound(), @is_finished(trail)
  claim can_add(@question, @shown, result) and @graph.has_walk(result)

  var nodes: List<Node> = [trail.node], previous = trail.previous
  while previous is some(position) {
    invariant every node in nodes { @question.allows(node) }
    invariant @graph.has_walk(nodes)
    invariant if previous is some(at) {
      0 <= at < @settled.size
        and @graph.has_edge(@settled[at].node, nodes[nodes.size - 1])
        and @settled[at].origin == trail.origin
        and count_new(@shown, nodes) + @settled[at].new_nodes == trail.new_nodes
    } else {
      nodes[nodes.size - 1] == trail.origin and count_new(@shown, nodes) == trail.new_nodes
    }

    nodes.push(@settled[position].node)
    previous = @settled[position].previous
  }

  nodes.reversed()
}

// The claims above are written in these terms.

// Whether no path with a new node fits, of those that the search looks at.
pub spec fn is_exhausted(graph: Graph, question: Question, shown: Set<Node>) -> Bool {
  every path: List<Node> { not is_wanted(graph, question, shown, path) }
}

// The search looks at the paths that meet no query node on the way, apart from those that start at
// the last query node or end at the first.
pub spec fn is_wanted(graph: Graph, question: Question, shown: Set<Node>, path: [Node]) -> Bool {
  path.size >= 2
    and graph.has_path(path)
    and question.query[..question.query.size - 1].has(path[0])
    and question.is_finish(graph, path[1..])
    and 0 < count_new(shown, path) <= question.budget - shown.size
}

spec fn Search.is_sound(self) -> Bool {
  (every trail in @settled { @is_traceable(trail) })
    and (every node, positions in @settled_at {
      every at in positions { @settled.get(at)?.node == node }
    })
    and (every candidate in @queue.items() { @is_traceable(candidate.trail) })
    and if @best is some(best) { @is_finished(best.trail) } else { true }
}

// Whether a trail is one edge on from the trail that it extends, and agrees with that one's origin
// and count of new nodes.
spec fn Search.is_traceable(self, trail: Trail) -> Bool {
  earlier = trail.new_nodes - Int(not @shown.has(trail.node))
  is_plausible(@shown, trail)
    and @question.allows(trail.node)
    and @question.asks_about(trail.origin)
    and match trail.previous {
      none => trail.node == trail.origin and earlier == 0
      some(at) => 0 <= at < @settled.size
        and @graph.has_edge(@settled[at].node, trail.node)
        and @settled[at].origin == trail.origin
        and @settled[at].new_nodes == earlier
    }
}

spec fn Search.is_finished(self, trail: Trail) -> Bool {
  @is_traceable(trail)
    and @question.asks_about(trail.node)
    and trail.node != trail.origin
    and @shown.size + trail.new_nodes <= @question.budget
}
