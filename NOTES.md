# Notes

## Open questions
None.

## Rules that must always hold
1. I'm never shown more nodes than my budget.
2. Every node that I'm shown lies on a listed path between two of my query nodes.
3. A node that I excluded never appears.
4. What a gap tells me is true, in its reason and in its words. I'm told "unconnected" only when no path exists, and "too long" only when paths exist and none fits my budget.
5. Every listed path follows edges that I supplied, and visits no node twice.
6. Each path brought the most strength per new node when it was chosen, with steps through hubs discounted. When I ask to join first, a path is ranked only against those that its step allows.
7. When I ask to join first, if any answer within my budget could join all my connected query nodes, mine does, whatever my cutoff.
8. When I'm told what budget that takes, asking again with it gets a whole answer, and asking with one less doesn't.
9. A cutoff only shortens my answer, and one of 0 doesn't even do that. Its paths are the first of those that I'd get without it, in the same order. None of them falls below my cutoff, except a free direct edge or a joining path that rule 7 needs.
10. A path's reported strength is the true one, to about one part in 10^9 and rounded to the nearest F64, whichever end I name first. A path whose strength rounds to 0 is still ranked, and compared with the cutoff, correctly.

## Other rules
SPEC.md and README.md give the rest.

- Names are compared exactly, so case and spacing matter.
- Edges between the same two nodes add up, whichever way they point, and come back as one edge.
- An edge from a node to itself has no effect on strength. It makes the node known, so a node with no other edges is then `unconnected` and not an error.
- A repeated query node counts once. An excluded name that isn't in the graph is ignored.
- Edges to excluded nodes still count toward a node's total weight, so a path is as strong in every question.
- Paths and gaps run from the earlier query node to the later.
- Direct edges that become free to list at the same time are listed strongest first.
- A hub is discounted and not banned, so it's shown if there's room to spare or nothing better fits.
- Ties go either way, but the same input gets the same answer.
- When joining first, separate groups of connected query nodes share the one budget.
- Joining up to eight query nodes on 100,000 edges should take a few seconds at most, even when it starts over. Spending what's left of a budget in the hundreds may take longer. Not every graph has to be quick, but README.md has to name the slowest shapes that are known.
