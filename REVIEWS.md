# Reviews

## 2027-01-08, of commit 4abfb27
No wrong answer or panic was found. There are two bugs, both of speed.

### What was tried
- About 145,000 random questions on graphs of up to 13 nodes, against a new model in exact fractions that lists every path and every smallest set. They covered ties, weights from 5e-324 to 1e306, repeated edges, exclusions, budgets from 0 to the largest Int, joining first (234 started over) and cutoffs. Every answer agreed.
- An empty graph, one with only self-edges, names that differ only in Unicode form, cutoffs of -0, not-a-number and just outside 0 to 1, and the order of the errors. All were right.
- Times on 15 shapes of about 100,000 edges, with five kinds of weight, and then on rows while changing only the budget. Graphs of millions of edges weren't tried.

Times are for `explain` alone, from `stet build`, with up to three runs at once on four cores. A **band** of n nodes has nodes named 0 to n - 1. For each i in order, and each d from 1 to 20 with i + d < n, it has an edge from i to i + d of weight 2^-(d × d). That's a Gaussian similarity between points on a line.

### Bugs
**1. Joining eight query nodes on 100,000 edges can take minutes, or gigabytes.**

Input: a band of 5,000 nodes (99,790 edges), the query 0, 1, 2, 3, 4996, 4997, 4998, 4999, `join_first: true`, and a budget of 1,000.

Right: an answer in a few seconds. NOTES.md says that the few seconds for eight query nodes cover joining and starting over, and README.md says 0.2 to 2 s. The exception for spending what's left doesn't apply, since the joining paths take the whole budget.

Seen: 147 s. It's quick at the smallest whole budget and at a very large one, and slow in between:

| Budget | 257 (the smallest) | 300 | 500 | 700 | 1,000 | 5,000 (with cutoff 1) |
|-|-|-|-|-|-|-|
| Time | 0.2 s | 2.5 s | 33 s | 81 s | 147 s | 0.4 s |

At a budget of 500, a cutoff of 1 doesn't help, and the query 0, 4999 is as slow.

Plain weights show it too. Take the benchmark's `row(50_000)` (99,997 edges of weight 5 or 1), and join its first four and last four nodes. A budget of 25,004 takes 0.1 s, and 26,000 takes 59 s and 5 GB. At 27,000, the run was stopped after 108 s, at nearly 7 GB.

**2. A question about 100 nodes, with a budget under 100, takes four minutes.**

Input: a band of 100 nodes (1,790 edges), the query 0, 1, a budget of 90, and no options.

Right: an answer in seconds. NOTES.md accepts slowness only for a budget in the hundreds. README.md warns that time can grow steeply, but says that on the slowest known shape a budget of 50 takes 15 ms, and 100 takes 0.2 s.

Seen: 258 s. Budgets of 20, 30, 50 and 70 take 0.06, 0.5, 7.5 and 49 s. With the same edges weighted 1, or 1/d^3, a budget of 90 takes under 0.04 s.

### For the owner to decide
These follow NOTES.md, so they aren't counted as bugs. Graph One is the cutoff ticket's.
- **Joining first can list a path below the cutoff,** though the ticket says never. Graph One with A, B, C, budget 10 and cutoff 0.5 gives A–x–B (2) and B–z–C (0.5). It leaves out A–y–B (1.5), which is above the cutoff. This is NOTES.md's first open question.
- **A gap can blame the budget when the cutoff caused it.** The same question without joining first shows 4 nodes of 10, and prints "A and C are connected, but other paths used up the budget". A user who raises the budget gets the same answer. This is the second open question.
- **One node short of a whole answer, a cutoff can undo the joining.** Take A–x 4, x–B 4, and the chain B–z–C–p–q–D with weights of 1. Ask about A, B, C, D, joining first, with cutoff 0.5. A budget of 8 joins all four. A budget of 7 gives A–x–B alone, though there's room to join C.
