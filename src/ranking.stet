// What every search asks of a path that might be added next: whether it's allowed, how it ranks,
// and which way it runs.

import ./costs { scaled_log }
import ./question { Question }
import ./weighted { Node }

// The negated logarithm of strength per new node, so lower is better. A trail with no new node has
// one still to come.
pub fn score(cost: i128, new_nodes: Int) -> i128 { cost + scaled_log(F64(max(new_nodes, 1))) }

// Turns a path round if need be, so that it runs from the earlier of its query nodes to the later.
pub fn in_query_order(question: Question, path: [Node]) -> List<Node> {
  earlier = question.query.first_where(node => path.has(node))
  if earlier == path.first() { path } else { path.reversed() }
}

// The searches' claims are written in these terms.

pub spec fn count_new(shown: Set<Node>, path: [Node]) -> Int {
  path.count(node => not shown.has(node))
}

pub spec fn can_add(question: Question, shown: Set<Node>, path: [Node]) -> Bool {
  question.admits(path) and shown.size + count_new(shown, path) <= question.budget
}
