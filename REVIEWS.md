# Reviews

## 2027-01-08, of commit 4abfb27
No wrong answer or panic was found. There are two bugs, both of speed.

### What was tried
- About 145,000 random questions on graphs of up to 13 nodes, against a new model in exact fractions that lists every path and every smallest set. They covered ties, weights from 5e-324 to 1e306, repeated edges, exclusions, budgets from 0 to the largest Int, joining first (234 started over) and cutoffs. Every answer agreed.
- An empty graph, one with only self-edges, names that differ only in Unicode form, cutoffs of -0, not-a-number and just outside 0 to 1, and the order of the errors. All were right.
- Times on 15 shapes of about 100,000 edges, with five kinds of weight, and then on rows while changing only the budget. Graphs of millions of edges weren't tried.

Times are for `explain` alone, from `stet build`, with up to three runs at once on four cores. A **band** of n nodes has nodes named 0 to n - 1. For each i in order, and each d from 1 to 20 with i + d < n, it has an edge from i to i + d of weight 2^-(d × d). That's a Gaussian similarity between points on a line.

### Bugs
**1. Joining eight query nodes on 100,000 edges can take minutes, or gigabytes.**

Input: a band of 5,000 nodes (99,790 edges), the query 0, 1, 2, 3, 4996, 4997, 4998, 4999, `join_first: true`, and a budget of 1,000.

Right: an answer in a few seconds. NOTES.md says that the few seconds for eight query nodes cover joining and starting over, and README.md says 0.2 to 2 s. The exception for spending what's left doesn't apply, since the joining paths take the whole budget.

Seen: 147 s. It's quick at the smallest whole budget and at a very large one, and slow in between:

| Budget | 257 (the smallest) | 300 | 500 | 700 | 1,000 | 5,000 (with cutoff 1) |
|-|-|-|-|-|-|-|
| Time | 0.2 s | 2.5 s | 33 s | 81 s | 147 s | 0.4 s |

At a budget of 500, a cutoff of 1 doesn't help, and the query 0, 4999 is as slow.

Plain weights show it too. Take the benchmark's `row(50_000)` (99,997 edges of weight 5 or 1), and join its first four and last four nodes. A budget of 25,004 takes 0.1 s, and 26,000 takes 59 s and 5 GB. At 27,000, the run was stopped after 108 s, at nearly 7 GB.

**2. A question about 100 nodes, with a budget under 100, takes four minutes.**

Input: a band of 100 nodes (1,790 edges), the query 0, 1, a budget of 90, and no options.

Right: an answer in seconds. NOTES.md accepts slowness only for a budget in the hundreds. README.md warns that time can grow steeply, but says that on the slowest known shape a budget of 50 takes 15 ms, and 100 takes 0.2 s.

Seen: 258 s. Budgets of 20, 30, 50 and 70 take 0.06, 0.5, 7.5 and 49 s. With the same edges weighted 1, or 1/d^3, a budget of 90 takes under 0.04 s.

### For the owner to decide
These follow NOTES.md, so they aren't counted as bugs. Graph One is the cutoff ticket's.
- **Joining first can list a path below the cutoff,** though the ticket says never. Graph One with A, B, C, budget 10 and cutoff 0.5 gives A–x–B (2) and B–z–C (0.5). It leaves out A–y–B (1.5), which is above the cutoff. This is NOTES.md's first open question.
- **A gap can blame the budget when the cutoff caused it.** The same question without joining first shows 4 nodes of 10, and prints "A and C are connected, but other paths used up the budget". A user who raises the budget gets the same answer. This is the second open question.
- **One node short of a whole answer, a cutoff can undo the joining.** Take A–x 4, x–B 4, and the chain B–z–C–p–q–D with weights of 1. Ask about A, B, C, D, joining first, with cutoff 0.5. A budget of 8 joins all four. A budget of 7 gives A–x–B alone, though there's room to join C.

## 2027-01-08, of commit aa7e9e2
This second review looked where the first didn't: at graphs too large to list every path, at millions of edges, at many query nodes and at memory. No wrong path, gap or budget was found, and no panic. There's one bug of memory, and one harmless slip in a reported strength. The code hasn't changed, so the two bugs above are still open.

### What was tried
- About 8,800 random questions on graphs of 14 to 70 nodes, with up to 12 query nodes, against a new branch-and-bound model. It checked each choice, strength and `budget_needed`. About 6,000 joined first, and 251 of those started over. All agreed. Another 188 were too hard for the model.
- About 3,800 more on a scratch copy that lists the approaches after one watched node in place of four, to exercise that rarely used code. All agreed.
- 300 questions on graphs of 7,000 to 100,000 edges, asked again with the query reversed, and the edges shuffled, turned round, split in two and scaled by 2^500 or 2^-500. The paths and their order stayed the same, and the strengths scaled.
- 1.5 million nodes whose total weight is within two last places of their heaviest edge, in case rounding made a step's cost negative. None did.
- Times on 13 graphs of about 100,000 edges, with 2 to 1,000 query nodes and budgets up to 90. None took over 1.4 s. Then graphs of 2 to 5 million edges, including taxonomies, co-authors, ratings and similarity matrices.
- README.md's first example, from a new project by way of `stet add`, and the demo. Both work.

Times are for `explain` alone, from `stet build`. Memory is the peak for the whole process, with its edges and graph.

### Bugs
**1. Finding the smallest set can take 27 times the memory that README.md gives, which is over 9 GB on 5,000,000 edges.**

Input: n users named u0, u1 and so on, and eight items named i0 to i7. Each user has an edge of weight 1 to each item. Ask about the eight items, with `join_first: true` and a budget of 8.

Right: README.md says that finding the smallest set takes "512 bytes for each node of the graph". For 625,000 users, that's 320 MB more than a budget of 9 takes, where the first joining paths are whole and no set is needed.

Seen: about 14,000 bytes for each node. The answer is right, with a `budget_needed` of 9, but a caller who allowed memory by README.md would run out. A budget of 0 takes as much on the largest graph.

| Users | Edges | Budget 9 | Budget 8, by README.md | Budget 8, as seen |
|-|-|-|-|-|
| 12,500 | 100,000 | 30 MB | 36 MB | 204 MB, 0.8 s |
| 125,000 | 1,000,000 | 216 MB | 280 MB | 1,857 MB, 10 s |
| 625,000 | 5,000,000 | 1,046 MB | 1,366 MB | 9,634 MB, 56 s |

**2. A strength that's too small for an F64 isn't always reported as 0.** This is unlikely to hurt anyone.

Input: a chain of nodes 0 to 200, where the edge from i to i + 1 has weight 2^(i - 1074). Ask about 0, 200, with a budget of 300.

Right: 0, as NOTES.md says. The strength is 2^-1074 × (2/3)^199, or about 4e-359.

Seen: 5e-324. Asking about 200, 0 gives 0 for the same path.

### For the owner to decide
**On millions of edges, a budget of 20 can take far longer than README.md's table suggests.** The table gives 1.5 to 4 s on 5,000,000 edges with hubs. It's for the benchmark's graph and two query nodes, and README.md warns that a hard path costs more passes, so these aren't counted as bugs. But none needs an option or a large budget. Up to four ran at once, on four cores.

| Graph | Query | Budget | Time |
|-|-|-|-|
| Users u0 to u999999. Each has an edge of weight 1 to one of i0 to i9 for each of its last five digits, counting leading zeros (5,000,000 edges) | i0, i1 | 20 | 0.8 s |
| The same | u12345, u67890 | 20 | 19 s |
| The same | i0 to i9 | 20 | 27 s |
| 1,250,000 users. Each has four edges, of weight 1 to 5, to the item floor(1000 × r^4) for a random r from 0 to 1 (5,000,000 edges) | Items 0 to 9 | 20 | 73 s |
| Nodes 0 to 1999. Every i < j has an edge of weight exp(-((j - i) / 80)^2) (1,999,000 edges) | 0, 1999 | 20, and 30 | 15 s, and 30 s |
