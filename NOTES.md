# Notes

## Open questions
None.

## Rules that must always hold
1. I'm never shown more nodes than my budget.
2. Every node that I'm shown lies on a listed path between two of my query nodes.
3. A node that I excluded never appears.
4. I'm told "unconnected" only when no path exists, and "too long" only when paths exist and none fits my budget.
5. Every listed path follows edges that I supplied, and visits no node twice.
6. Each path brought the most strength per new node when it was chosen, with steps through hubs discounted. When I ask to join first, a path is ranked only against those that its step allows.
7. When I ask to join first, if any answer within my budget could join all my connected query nodes, mine does.
8. When I'm told what budget that takes, asking again with it gets a whole answer, and asking with one less doesn't.
9. My answer is never padded with a path that falls below my cutoff. A free direct edge isn't padding, and nor are the joining paths that rule 7 needs.
10. A cutoff only shortens my answer. Its paths are the first of those that I'd get without it, in the same order.
11. A cutoff of 0, which is the default, changes nothing.
12. What a gap tells me in words is true, with or without a cutoff.
13. A path's reported strength is right, whichever end I name first.

Rules 1 to 5 hold whether or not I ask to join first, and rules 1 to 8 hold with any cutoff.

## Other rules
- Query nodes count toward the budget. So a path needs a budget of at least 2, and a query node that no listed path reaches isn't shown.
- Edges have no direction.
- A pair that only excluded nodes join is unconnected.
- Choices are exact, even where a budget in the hundreds is slow.
- The few seconds for eight query nodes cover joining and starting over. They don't cover spending what's left of a budget in the hundreds. Not every graph has to be quick, but README.md has to name the slowest shapes that are known.
- Joining first is off by default. With it, an answer is *whole* if its subgraph joins every connected pair of query nodes, and separate groups share the one budget.
- Joining first adds the best path between query nodes that the subgraph doesn't yet join, until none fits. What's left of the budget is then spent on any paths, whether or not the answer is whole.
- If those joining paths aren't whole but a whole answer fits, they're discarded and not listed. Joining starts over through a smallest set of nodes that's whole.
- Of equally small sets, the one with the strongest trees is taken: the product of their edges' weights, divided by the total weight of each node that isn't a query node.
- The smallest budget for a whole answer is given only when joining first, and only if the answer isn't whole.
- Finding the smallest set adds at most 3,000 bytes for each node of the graph, even when joining starts over.
- Joining first refuses more than eight different query nodes. Every other error comes before that one, except a bad cutoff.
- A path *falls below the cutoff* if its strength is less than the cutoff times that of the strongest path listed before it. The first path never does, and nor does one that's exactly at the cutoff.
- Spending stops at the first path that brings a new node and falls below the cutoff. That path and all later ones are left out. A free direct edge is listed however weak it is, and doesn't stop the spending.
- A whole answer keeps its joining paths, whatever the cutoff. If one of them falls below the cutoff, nothing more is spent after them. Where no whole answer fits, even by one node, the cutoff applies to the joining paths as to any others.
- A pair that a cutoff leaves apart is crowded out, if a path between them fits the budget.
- Every crowded-out gap reads "A and B are connected, but the budget or the cutoff left their path out", with or without a cutoff.
- A cutoff that's below 0, above 1 or not a number is refused. Every other error comes before that one.
- Names are compared exactly, so case and spacing matter.
- Edges between the same two nodes add up, whichever way they point, and come back as one edge.
- An edge from a node to itself has no effect on strength. It makes the node known, so a node with no other edges is then `unconnected` and not an error.
- A repeated query node counts once. An excluded name that isn't in the graph is ignored.
- Edges to excluded nodes still count toward a node's total weight, so a path is as strong in every question.
- Paths and gaps run from the earlier query node to the later.
- Direct edges that become free to list at the same time are listed strongest first.
- A hub is discounted and not banned, so it's shown if there's room to spare or nothing better fits.
- Ties go either way, but the same input gets the same answer. Strengths are compared to about one part in 10^9, for paths of up to a million nodes.
- A reported strength is the true one, to about one part in 10^9, rounded to the nearest F64. So one that's too small for an F64 is 0. Such paths are still ranked, and compared with the cutoff, correctly.
