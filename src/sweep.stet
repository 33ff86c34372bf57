// Finds the route of the best joining path, where there are too many trails to keep. A path's route
// is its new nodes, in order.
//
// On a long graph whose strongest path doesn't fit, a node can have a best trail for each of
// thousands of counts of new nodes. A sweep takes one count at a time, as Bellman and Ford's
// algorithm does. So it needs no queue for the new nodes, and holds just one trail to each node.
//
// Remembering the route of every trail would take too much memory. So a trail remembers only a few
// of its new nodes, which are its waypoints, and a later sweep fills in between the winner's.

import ./groups { Groups }
import ./guide { GroupGuide, rough_unit }
import ./question { Question }
import ./ranking { score }
import ./weighted { Graph, Node }

// How many new nodes a scouting sweep looks ahead. More would cost more time than it saves.
const scouting_stride = 8

// What every sweep for one path works from.
pub data Course {
  graph: read Graph,
  question: read Question,
  shown: read Set<Node>,
  groups: read Groups,
  guide: read GroupGuide,
  // How many new nodes there are from one waypoint to the next, in a thorough sweep.
  stride: Int = 128,
}

// What a sweep is for. `Sweep.apply` has all that they do differently.
type Pass =
  // Soon finds some path, whose score rules out many trails.
  | scouting
  // Finds the best path's score, and a waypoint at each stride.
  | thorough
  // Finds the route of the path with these waypoints.
  | tracing(List<Node>)

// A walk from the sweep's group. `last_waypoint` is a position in `Sweep.waypoints`.
type Trail { node: Node, cost: i128, last_waypoint: Size? }

type Waypoint { node: Node, previous: Size? }

// The cheapest trail to a node, and how many new nodes it had before its last step.
type Arrival { cost: i128, last_waypoint: Size?, new_nodes: Int }

// What a node holds until a trail gets there, which any trail beats on both counts. An optional
// would cost the innermost loop another test.
const unreached = Arrival {
  cost: i128.max_value(),
  last_waypoint: none,
  new_nodes: Int.max_value(),
}

// A path to another group.
type Finish { score: i128, last_waypoint: Size? }

// The best path that a sweep found.
type Winner { group: Node, score: i128, waypoints: List<Node> }

type Sweep {
  course: read Course,
  group: Node,
  is_new: List<Bool>,
  // The score of a path that costs nothing, for each count of new nodes that fits.
  base_scores: List<i128>,
  // Only a path with a lower score is of any use.
  limit: i128,
  // How many new nodes the trails that are being followed have.
  new_nodes: Int = 0,
  arrivals: List<Arrival>,
  // Arrivals with fewer new nodes than this are forgotten, and keep no trail out.
  remembers_from: Int = 0,
  // The new nodes that these trails have stepped onto.
  reached: List<Node> = [],
  // Their steps onto shown nodes, which are followed before the count goes up.
  free: Heap<Trail> = Heap(),
  waypoints: List<Waypoint> = [],
  best: Finish? = none,
}

// The route of the best path between groups, or none if no path fits.
pub fn Course.best_route(self) -> List<Node>? {
  // A path is as strong in both directions, so none has to start from the last group.
  var origins = Set.of(@groups.values()).keys(), limit = i128.max_value()
  _ = origins.pop()
  for group in origins {
    if @sweep(group, :scouting, limit) is some(scouted) { limit = scouted.limit_to_match() }
  }

  var best: Winner? = none
  for group in origins {
    winner = @sweep(group, :thorough, limit) else continue
    limit = winner.score
    best = winner
  }

  chosen = try best
  traced = @sweep(chosen.group, :tracing(chosen.waypoints), chosen.limit_to_match())
    else panic("a path has these waypoints")
  traced.waypoints
}

// The lowest limit that lets a later sweep find this path again. It may be the best there is, and a
// sweep only finds a path whose score is below its limit.
fn Winner.limit_to_match(self) -> i128 { @score + 1 }

fn Course.sweep(self, group: Node, pass: Pass, limit: i128) -> Winner? {
  node_count = @graph.names.size
  room = min(@question.budget, node_count) - @shown.size
  Sweep {
    course: self,
    group,
    is_new: List.filled_by(node_count, node => not @shown.has(node)),
    base_scores: List.filled_by(room + 1, new_nodes => score(0, new_nodes)),
    limit,
    arrivals: List.filled(node_count, unreached),
  }.run(pass)
}

fn Sweep.run(take self, pass: Pass) -> Winner? {
  for node, group in @course.groups {
    if group == @group {
      @offer(Trail { node, cost: @course.graph.start_cost(node), last_waypoint: none })
    }
  }

  var trails = List<Trail>()
  loop {
    while @free.pop(is_cheaper) is some(trail) {
      if trail.cost == @arrivals[trail.node].cost { @follow(trail) }
    }

    if @reached.is_empty() { break }
    @new_nodes += 1
    trails.clear()
    for node in @reached {
      Arrival { cost, last_waypoint, .. } = @arrivals[node]
      trails.push(Trail { node, cost, last_waypoint })
    }

    @reached.clear()
    @apply(pass, edit trails)
    for trail in trails { @follow(trail) }
  }

  finish = try @best
  Winner { group: @group, score: finish.score, waypoints: @waypoints_of(finish) }
}

fn is_cheaper(a: Trail, b: Trail) -> Bool { a.cost < b.cost }

// Decides which of the trails that have just reached a new node go on, and which remember it.
fn Sweep.apply(edit self, pass: Pass, edit trails: List<Trail>) {
  is_at_stride = @new_nodes % @course.stride == 0
  match pass {
    :scouting => if @new_nodes % scouting_stride == 0 {
      most_promising = trails.min_by(trail => @bound(trail) else i128.max_value())?.node
      @keep_only(most_promising, edit trails)
    }
    :thorough => if is_at_stride { @add_waypoints(edit trails) }
    :tracing(waypoints) => {
      // Keeping to the waypoints leaves so few trails that each can remember its whole route.
      if is_at_stride {
        @keep_only(waypoints.get(@new_nodes / @course.stride - 1), edit trails)
      }

      @add_waypoints(edit trails)
    }
  }
}

// Drops every trail but the one to `node`, and forgets where they've all been.
//
// It's scouting that needs to forget. The trails that it drops may have been cheaper to the nodes
// ahead, and would keep the last one out of them, so that it found no path. Tracing keeps the best
// path, which no dropped trail was cheaper than, so there it can only change how a tie falls.
fn Sweep.keep_only(edit self, node: Node?, edit trails: List<Trail>) {
  trails.retain(trail => trail.node == node)
  @remembers_from = @new_nodes
}

// Gives each trail a waypoint at its end.
fn Sweep.add_waypoints(edit self, edit trails: [Trail]) {
  for edit trail in trails {
    @waypoints.push(Waypoint { node: trail.node, previous: trail.last_waypoint })
    trail.last_waypoint = @waypoints.size - 1
  }
}

fn Sweep.waypoints_of(self, finish: Finish) -> List<Node> {
  var nodes = List<Node>(), position = finish.last_waypoint
  while position is some(at) {
    nodes.push(@waypoints[at].node)
    position = @waypoints[at].previous
  }

  nodes.reversed()
}

// Keeps a trail if it's the cheapest to its node. The earlier ones had no more new nodes.
inline fn Sweep.offer(edit self, trail: Trail) {
  edit held = @arrivals[trail.node]
  if held.cost <= trail.cost and held.new_nodes >= @remembers_from { return }

  if not @is_new[trail.node] {
    @free.push(trail, is_cheaper)
  } else if held.new_nodes != @new_nodes {
    // This is the first trail to get there with so many new nodes.
    @reached.push(trail.node)
  }

  held = Arrival { cost: trail.cost, last_waypoint: trail.last_waypoint, new_nodes: @new_nodes }
}

// Tries each step from a trail's end, unless it has finished or can't win.
fn Sweep.follow(edit self, trail: Trail) {
  is_at_query = @course.question.roles[trail.node] is :query
  is_at_start = is_at_query and @course.groups[trail.node] == @group
  if not is_at_start {
    bound = @bound(trail) else return
    if bound >= @limit { return }
    if is_at_query {
      @best = Finish { score: bound, last_waypoint: trail.last_waypoint }
      @limit = bound
      return
    }
  }

  costs = @course.graph.step_costs(trail.node)
  for at, node in @course.graph.neighbors(trail.node) {
    @offer(Trail { ..trail, node, cost: trail.cost + costs[at] })
  }
}

// The lowest score that a trail could finish with, or none if it can't finish. The guide has no way
// on from an excluded node.
fn Sweep.bound(self, trail: Trail) -> i128? {
  guide = @course.guide
  base = try @base_scores.get(@new_nodes + (try guide.new_nodes.least(trail.node, @group)))
  base + trail.cost + i128(try guide.costs.least(trail.node, @group)) * rough_unit
}
