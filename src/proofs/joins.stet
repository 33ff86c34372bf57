// The proof that a joining path fits the budget, avoids the excluded nodes and repeats no node.

part of joins

spec fn Search.is_sound(self) -> Bool {
  (every at, trail in @settled { @is_traceable(trail, at) and @is_unfinished(trail) })
    and (every j, later in @settled {
      every i in 0..j { later.improves_on(@settled[i]) }
    })
    and (every trail in @settled {
      @fewest.get((trail.group, trail.node)) is some(fewest) and fewest <= trail.new_nodes
    })
    and (every candidate in @queue.items() {
      @is_traceable(candidate.trail, @settled.size) and @is_unfinished(candidate.trail)
    })
    and if @best is some(best) { @is_finished(best.trail) } else { true }
}

// Whether a trail is one edge on from one of the first `count` settled trails, and agrees with that
// one's group and count of new nodes.
spec fn Search.is_traceable(self, trail: Trail, count: Int) -> Bool {
  earlier = trail.new_nodes - Int(not @shown.has(trail.node))
  @question.allows(trail.node) and match trail.previous {
    none => @question.asks_about(trail.node) and earlier == 0
    some(at) => 0 <= at < min(count, @settled.size)
      and @graph.has_edge(@settled[at].node, trail.node)
      and @settled[at].group == trail.group
      and @settled[at].new_nodes == earlier
  }
}

spec fn Search.is_unfinished(self, trail: Trail) -> Bool {
  not @question.asks_about(trail.node) or @groups.get(trail.node) == trail.group
}

spec fn Search.is_finished(self, trail: Trail) -> Bool {
  @is_traceable(trail, @settled.size)
    and trail.previous is not none
    and not @is_unfinished(trail)
    and @shown.size + trail.new_nodes <= @question.budget
}

// A trail that came back to a node would have no fewer new nodes than it had there before.
spec fn Trail.improves_on(self, earlier: Trail) -> Bool {
  @group != earlier.group or @node != earlier.node or @new_nodes < earlier.new_nodes
}

// Whether a trail to `node` was settled after the one at `position`, and could have gone on from
// it.
spec fn Search.comes_after(self, position: Int, node: Node) -> Bool {
  0 <= position < @settled.size and any at in position + 1..@settled.size {
    @settled[at].node == node
      and @settled[at].group == @settled[position].group
      and @settled[at].new_nodes >= @settled[position].new_nodes
  }
}
