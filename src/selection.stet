// Chooses paths one after another, until no more fit the budget or one falls below the cutoff.

part proofs/selection

import ./cutoff { Cutoff, is_free, is_joining }
import ./guide { Guide }
import ./joins { best_join }
import ./question { Question }
import ./ranking { can_add, count_new }
import ./search
import ./walks { is_whole }
import ./weighted { Graph, Node }
import ./whole

pub type Selection {
  // In the order that the paths brought them.
  pub readonly shown: Set<Node> = Set(),
  pub readonly paths: List<List<Node>> = [],
  pub readonly budget_needed: Int? = none,
  // The cost of the strongest path.
  least_cost: i128? = none,
}
  claim every node in @shown {
    any path in @paths { path.has(node) }
  }
  claim every path in @paths {
    every node in path { @shown.has(node) }
  }
  claim (@least_cost is none) == @paths.is_empty()

pub fn select(graph: Graph, question: Question, cutoff: Cutoff) -> Selection {
  proved require question.is_about(graph)
  claim result.obeys(graph, question) and result.has_joined(graph, question)
  claim if cutoff.margin is none or result.paths.is_empty() {
    search.is_exhausted(graph, question, result.shown)
  }

  claim cutoff.is_met(graph, result.paths, question.join_first and result.budget_needed is none)
  claim is_on_the_way(graph, question, result.paths)
  claim if cutoff.margin is none { is_the_end(graph, question, result.paths) }

  var selection = if question.join_first { join_first(graph, question) } else { Selection {} }
  spec var rounds = Rounds { count: 0 }
  if selection.cut_short(graph, cutoff) is some(shorter) {
    // The spending stops here either way, but a whole answer can't do without its joining paths.
    return if selection.budget_needed is none { selection } else { shorter }
  }

  spec joined = selection
  guide = Guide.new(graph, question)
  while search.best_path(graph, question, guide, selection.shown) is some(path) {
    // Every path so far has met the cutoff, and was chosen just as it would be without one.
    invariant selection.knows_strongest(graph) and cutoff.is_met(graph, selection.paths, false)
    invariant rounds.count >= 0 and identical(after(graph, question, rounds.count), some(selection))

    if selection.is_too_weak(graph, cutoff, path) { break }
    selection.choose(graph, question, path)
    spec rounds = Rounds { count: rounds.count + 1 }
  }

  proof whole.more_nodes_stay_whole(graph, question, joined.shown, selection.shown)
  selection
}

// Joins the query nodes, or else says what budget that takes.
fn join_first(graph: Graph, question: Question) -> Selection {
  proved require question.is_about(graph), question.join_first
  claim result.obeys(graph, question) and result.has_joined(graph, question)
  claim result.knows_strongest(graph) and only_joins(graph, result.paths)

  joined = join(graph, question)
  connected = whole.connected_groups(graph, question)
  if whole.joins_each_group(graph, question, connected, joined.shown) { return joined }

  smallest = whole.smallest_set(graph, question, connected)
  if smallest.size > question.budget { return Selection { ..joined, budget_needed: smallest.size } }

  // The strongest paths left no room for the rest, so this starts over.
  again = join(graph, question.only_through(smallest))
  if not whole.joins_each_group(graph, question, connected, again.shown) {
    panic("every path through a set that fits also fits")
  }

  again
}

// Chooses paths between query nodes that aren't joined yet, until no more fit.
fn join(graph: Graph, question: Question) -> Selection {
  claim result.obeys(graph, question) and result.budget_needed is none
  claim result.knows_strongest(graph) and only_joins(graph, result.paths)

  var selection = Selection {}
  while best_join(graph, question, selection.shown) is some(path) {
    prove is_joining(graph, selection.paths, path)
    selection.choose(graph, question, path)
  }

  selection
}

// What comes before the first path that falls below the cutoff and isn't free, if there is one.
fn Selection.cut_short(self, graph: Graph, cutoff: Cutoff) -> Selection? {
  claim if result is some(shorter) {
    cutoff.margin is not none
      and 0 < shorter.paths.size < @paths.size
      and shorter.paths.is_prefix_of(@paths)
      and shorter.budget_needed == @budget_needed
      and shorter.shown.size <= @shown.size
  }

  claim cutoff.is_met(graph, if result is some(shorter) { shorter.paths } else { @paths }, false)

  var kept = Selection { budget_needed: @budget_needed }
  for at, path in @paths {
    invariant kept.paths == @paths[..at] and kept.budget_needed == @budget_needed
    invariant kept.knows_strongest(graph) and cutoff.is_met(graph, kept.paths, false)

    proof pigeonhole(kept.shown.keys(), node => node, @shown.keys())
    brings_node = path.any(node => not kept.shown.has(node))
    if brings_node and kept.is_too_weak(graph, cutoff, path) { return kept }
    kept.add(graph, path)
  }

  none
}

// Whether a path would fall below the cutoff, if it came next.
fn Selection.is_too_weak(self, graph: Graph, cutoff: Cutoff, path: [Node]) -> Bool {
  proved require @knows_strongest(graph)
  claim result or cutoff.is_reached(graph, @paths, path)
  claim if result { cutoff.margin is not none and not @paths.is_empty() }

  @least_cost is some(least) and cutoff.rejects(graph.cost(path), least)
}

// Adds a path, and then the direct links that it makes free.
fn Selection.choose(edit self, graph: Graph, question: Question, path: [Node]) {
  proved require @obeys(graph, question)
  proved require can_add(question, @shown, path), graph.has_path(path)
  claim @obeys(graph, question) and @extends(old self)
  claim if (old self).knows_strongest(graph) { @knows_strongest(graph) }
  claim is_one_round_on(@paths, old @paths, path)

  new_nodes = path.filter(node => not @shown.has(node))
  @add(graph, path)
  links = direct_links(graph, question, @shown)
  for link in links {
    invariant every other in links {
      every node in other { @shown.has(node) }
    }

    // A link with no new end was listed in an earlier round.
    if link != path and link.any(node => new_nodes.has(node)) {
      prove is_free(@paths, link)
      @add(graph, link)
    }
  }
}

fn Selection.add(edit self, graph: Graph, path: [Node]) {
  claim if (old self).knows_strongest(graph) { @knows_strongest(graph) }
  claim @shown.size <= old @shown.size + count_new(old @shown, path)
  claim every node in old @shown { @shown.has(node) }
  claim @paths == old @paths + [path]

  for node in path { @shown.add(node) }
  @paths.push(path)
  cost = graph.cost(path)
  @least_cost = min(@least_cost else cost, cost)
}

// The edges between shown query nodes, strongest first. They need no new node, so the search passes
// over them, but an explanation that left out a direct link would mislead.
fn direct_links(graph: Graph, question: Question, shown: Set<Node>) -> List<List<Node>> {
  claim every link in result { question.admits(link) and count_new(shown, link) == 0 }
  claim every link in result { graph.has_path(link) }

  query = Set.of(question.query.filter(node => shown.has(node)))
  graph.links_among(query).sorted_by(link => -link.weight).map(link => [link.from, link.to])
}

pub spec fn Selection.obeys(self, graph: Graph, question: Question) -> Bool {
  @shown.size <= question.budget
    and every path in @paths { question.admits(path) and graph.has_path(path) }
}

// Whether it's whole if that was asked for, or else says what budget that takes.
pub spec fn Selection.has_joined(self, graph: Graph, question: Question) -> Bool {
  match @budget_needed {
    none => not question.join_first
      or is_whole(graph, graph.names_in(@shown), question.asked, question.excluded)
    some(needed) => question.join_first
      and needed > question.budget
      and whole.is_smallest_budget(needed, graph, question)
  }
}

spec fn Selection.extends(self, earlier: Selection) -> Bool {
  @budget_needed == earlier.budget_needed and every node in earlier.shown { @shown.has(node) }
}

spec fn Selection.knows_strongest(self, graph: Graph) -> Bool {
  every path in @paths {
    if graph.cost(path) returns cost { @least_cost is some(least) and least <= cost }
  }
}

// Whether `later` goes on from `earlier` with this path, and then only with free ones.
spec fn is_one_round_on(later: [List<Node>], earlier: [List<Node>], path: [Node]) -> Bool {
  later.size > earlier.size
    and later[..earlier.size] == earlier
    and later[earlier.size] == path
    and every at in earlier.size + 1..later.size { is_free(later[..at], later[at]) }
}

spec fn only_joins(graph: Graph, paths: [List<Node>]) -> Bool {
  every at, path in paths {
    is_free(paths[..at], path) or is_joining(graph, paths[..at], path)
  }
}
