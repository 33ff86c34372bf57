// Picks a small subgraph that explains how chosen nodes are related, favoring several specific
// connections over paths through hubs. Build a `Graph` once, and call `explain` for each question.

pub module

import ./src/explanation
import ./src/gaps
import ./src/question { Question }
import ./src/weighted

pub type Edge = weighted.Edge
pub type Graph = weighted.Graph
pub type GraphError = weighted.GraphError
pub type QuestionError = question.QuestionError
pub type Explanation = explanation.Explanation
pub type Connection = explanation.Connection
pub type Gap = gaps.Gap
pub type Reason = gaps.Reason

// Repeatedly adds the path between query nodes that brings the most strength per new node, until
// no more fit. `budget` is the most nodes to show, counting query nodes. No path goes through an
// `excluded` node.
pub fn explain(graph: Graph, query: [Text], budget: Int, excluded: [Text] = []) -> Explanation
    fails QuestionError {
  explanation.answer(graph, Question.new(graph, query, budget, excluded))
}
