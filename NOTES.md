# Notes

## Open questions
- **Do query nodes count toward the budget?** They do here, since they're shown. So a path needs a budget of at least 2, and a query node that no listed path reaches isn't shown.
- **With three or more query nodes, should joining them all come before strength?** SPEC.md says to add the path with the most strength per new node, so two closely related query nodes can use up the budget and leave a third out. That is neither "unconnected" nor "too long", so it's reported as a third case, `crowded_out`.
- **Do edges have a direction?** Not here: a relationship is explained the same way from either end.
- **Should a pair that only excluded nodes join be called unconnected?** It is here, and the gap prints as "a and b aren't connected", which a reader could take to be about the whole graph. The alternative is a reason of its own.
- **Do budgets in the hundreds have to be fast?** Each choice is exact here, so such a budget can take seconds or more, as README.md shows. The alternative is to settle for a nearly best path when a search runs long.

## Rules that must always hold
1. I'm never shown more nodes than my budget.
2. Every node that I'm shown lies on a listed path between two of my query nodes.
3. A node that I excluded never appears.
4. I'm told "unconnected" only when no path exists, and "too long" only when paths exist and none fits my budget.
5. Every listed path follows edges that I supplied, and visits no node twice.
6. Each path brought the most strength per new node when it was chosen, with steps through hubs discounted.

## Other rules
- Names are compared exactly, so case and spacing matter.
- Edges between the same two nodes add up, whichever way they point, and come back as one edge.
- An edge from a node to itself has no effect on strength. It makes the node known, so a node with no other edges is then `unconnected` and not an error.
- A repeated query node counts once. An excluded name that isn't in the graph is ignored.
- Edges to excluded nodes still count toward a node's total weight, so a path is as strong in every question.
- Paths and gaps run from the earlier query node to the later.
- Direct edges that become free to list at the same time are listed strongest first.
- A hub is discounted and not banned, so it's shown if there's room to spare or nothing better fits.
- Ties go either way, but the same input gets the same answer. Strengths are compared to about one part in 10^9. Past 1,000 nodes on a path, the rounding grows with its length.
- A strength too small for an F64 is reported as 0. Such paths are still ranked correctly.
