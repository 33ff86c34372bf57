// Finds the new nodes of the best joining path, where there are too many trails to keep.
//
// On a long graph whose strongest path doesn't fit, a node can have a best trail for each of
// thousands of counts of new nodes. A sweep takes one count at a time, as Bellman and Ford's
// algorithm does. So it needs no queue for the new nodes, and holds just one trail to each node. To
// find its way back, it notes a waypoint now and then, and a later sweep fills in between those.

import ./groups { Groups }
import ./guide { GroupGuide, rough_unit }
import ./question { Question }
import ./ranking { score }
import ./weighted { Graph, Node }

// How many new nodes a scouting sweep looks ahead. More would cost more time than it saves.
const scouting_stride = 8

// What every sweep for one path works from.
pub data Course {
  graph: read Graph,
  question: read Question,
  shown: read Set<Node>,
  groups: read Groups,
  guide: read GroupGuide,
  // How many new nodes there are from one waypoint to the next.
  stride: Int = 128,
}

// What a sweep keeps at each stride.
type Pass =
  // The most promising trail. That soon finds some path, whose score rules out many trails.
  | scouting
  // Every trail, so that it finds the best path's waypoints.
  | thorough
  // The trail to the next of these waypoints. That leaves few enough to note every new node.
  | tracing(List<Node>)

// A walk from the sweep's group. `mark` is the position in `Sweep.marks` of its last noted node.
type Trail { node: Node, cost: i128, mark: Size? }

type Mark { node: Node, previous: Size? }

// The cheapest trail to a node, and how many new nodes it had before its last step.
type Arrival { cost: i128 = 0, mark: Size? = none, after: Int = -1 }

// A path to another group, and those of its new nodes that were noted.
type Finish { score: i128, noted: List<Node> }

type Sweep {
  course: read Course,
  group: Node,
  is_new: List<Bool>,
  // The score of a path that costs nothing, for each count of new nodes that fits.
  base_scores: List<i128>,
  // Only a path with a lower score is of any use.
  ceiling: i128,
  // How many new nodes the trails that are being followed have.
  new_nodes: Int = 0,
  arrivals: List<Arrival>,
  // Arrivals after fewer new nodes than this are forgotten.
  since: Int = 0,
  // The new nodes that these trails have stepped onto.
  reached: List<Node> = [],
  // Their steps onto shown nodes, which are followed before the count goes up.
  free: Heap<Trail> = Heap(),
  marks: List<Mark> = [],
  best: Trail? = none,
}

// The new nodes of the best path between groups, in order, or none if no path fits.
pub fn Course.best_route(self) -> List<Node>? {
  // A path is as strong in both directions, so none has to start from the last group.
  var origins = Set.of(@groups.values()).keys(), ceiling = i128.max_value()
  _ = origins.pop()
  for group in origins {
    if @sweep(group, :scouting, ceiling) is some(finish) { ceiling = finish.score + 1 }
  }

  var winner: (Node, List<Node>)? = none
  for group in origins {
    finish = @sweep(group, :thorough, ceiling) else continue
    ceiling = finish.score
    winner = (group, finish.noted)
  }

  (group, waypoints) = try winner
  traced = @sweep(group, :tracing(waypoints), ceiling + 1) else panic("a path has these waypoints")
  traced.noted
}

fn Course.sweep(self, group: Node, pass: Pass, ceiling: i128) -> Finish? {
  node_count = @graph.names.size
  room = min(@question.budget, node_count) - @shown.size
  Sweep {
    course: self,
    group,
    is_new: List.filled_by(node_count, node => not @shown.has(node)),
    base_scores: List.filled_by(room + 1, new_nodes => score(0, new_nodes)),
    ceiling,
    arrivals: List.filled(node_count, Arrival {}),
  }.run(pass)
}

fn Sweep.run(take self, pass: Pass) -> Finish? {
  for node, group in @course.groups {
    if group == @group {
      @offer(Trail { node, cost: @course.graph.start_cost(node), mark: none })
    }
  }

  stride = if pass is :scouting { scouting_stride } else { @course.stride }
  var trails = List<Trail>()
  loop {
    while @free.pop(is_cheaper) is some(trail) {
      if trail.cost == @arrivals[trail.node].cost { @follow(trail) }
    }

    if @reached.is_empty() { break }
    @new_nodes += 1
    trails.clear()
    for node in @reached {
      trails.push(Trail { node, cost: @arrivals[node].cost, mark: @arrivals[node].mark })
    }

    @reached.clear()
    is_at_stride = @new_nodes % stride == 0
    if is_at_stride { @thin_out(edit trails, pass) }
    if is_at_stride or pass is :tracing(_) { @note(edit trails) }
    for trail in trails { @follow(trail) }
  }

  Finish { score: @ceiling, noted: @noted_on(try @best) }
}

fn is_cheaper(a: Trail, b: Trail) -> Bool { a.cost < b.cost }

// Keeps a trail if it's the cheapest to its node. The earlier ones had no more new nodes.
inline fn Sweep.offer(edit self, trail: Trail) {
  edit held = @arrivals[trail.node]
  if held.cost <= trail.cost and held.after >= @since { return }

  if not @is_new[trail.node] {
    @free.push(trail, is_cheaper)
  } else if held.after != @new_nodes {
    @reached.push(trail.node)
  }

  held = Arrival { cost: trail.cost, mark: trail.mark, after: @new_nodes }
}

// Tries each step from a trail's end, unless it has finished or can't win.
fn Sweep.follow(edit self, trail: Trail) {
  is_at_query = @course.question.roles[trail.node] is :query
  is_at_start = is_at_query and @course.groups[trail.node] == @group
  if not is_at_start {
    bound = @bound(trail) else return
    if bound >= @ceiling { return }
    if is_at_query {
      @best = trail
      @ceiling = bound
      return
    }
  }

  costs = @course.graph.step_costs(trail.node)
  for at, node in @course.graph.neighbors(trail.node) {
    @offer(Trail { ..trail, node, cost: trail.cost + costs[at] })
  }
}

// The lowest score that a trail could finish with, or none if it can't finish. The guide has no way
// on from an excluded node.
fn Sweep.bound(self, trail: Trail) -> i128? {
  guide = @course.guide
  base = try @base_scores.get(@new_nodes + (try guide.new_nodes.least(trail.node, @group)))
  base + trail.cost + i128(try guide.costs.least(trail.node, @group)) * rough_unit
}

fn Sweep.thin_out(edit self, edit trails: List<Trail>, pass: Pass) {
  kept = match pass {
    :scouting => trails.min_by(trail => @bound(trail) else i128.max_value())?.node
    :thorough => return
    :tracing(waypoints) => waypoints.get(@new_nodes / @course.stride - 1)
  }

  trails.retain(trail => trail.node == kept)

  // A trail that was dropped mustn't stand in the way of the one that's kept.
  @since = @new_nodes
}

fn Sweep.note(edit self, edit trails: [Trail]) {
  for edit trail in trails {
    @marks.push(Mark { node: trail.node, previous: trail.mark })
    trail.mark = @marks.size - 1
  }
}

fn Sweep.noted_on(self, trail: Trail) -> List<Node> {
  var nodes = List<Node>(), mark = trail.mark
  while mark is some(at) {
    nodes.push(@marks[at].node)
    mark = @marks[at].previous
  }

  nodes.reversed()
}
