# connect

A Stet package that picks a small subgraph to explain how two or more nodes are related. It favors several specific connections over a short path through a hub that touches everything.

Add it to your project with `stet add PATH/TO/THIS/FOLDER local/connect`.

```stet
import local/connect { Edge, Graph }

fn main() {
  graph = Graph.new([
    Edge { from: "Ada", to: "Engine", weight: 3.0 },
    Edge { from: "Charles", to: "Engine", weight: 3.0 },
    Edge { from: "Ada", to: "London" },  // The default weight is 1.
    Edge { from: "Charles", to: "London" },
    Edge { from: "Mary", to: "London" },
  ])

  answer = connect.explain(graph, ["Ada", "Charles"], 3, excluded: ["Mary"])
  for path in answer.paths { Console.print("{path.nodes.join(" - ")}: {path.strength}") }
  for gap in answer.gaps { Console.print("{gap}") }
}
```

That prints `Ada - Engine - Charles: 1.5`. The 3 is the budget: the most nodes to show, counting the query nodes. For a longer example, run `stet run demo/main.stet`.

## The answer
| Field | What it holds |
|-|-|
| `nodes` | The nodes to show, in the order that the paths brought them |
| `edges` | Every edge between those nodes, whether or not a listed path takes it |
| `paths` | Each path's `nodes` and `strength`, in the order that they were chosen |
| `gaps` | Each pair of query nodes that the subgraph doesn't join, with a `reason` |

| Reason | What it means |
|-|-|
| `:unconnected` | No path joins them, unless it has an excluded node |
| `:too_long(n)` | Their shortest path has n nodes, which is more than the budget |
| `:crowded_out` | A path would fit, but other query nodes' paths took the room. Ask about that pair alone, or raise the budget. This only happens with three or more query nodes |

`Graph.new` fails with a `GraphError` if a weight isn't finite and above 0, a node's total weight overflows, or there are more than 2^30 nodes or edges. `explain` fails with a `QuestionError` if a query node is unknown or excluded, there are fewer than two different ones, or the budget is negative.

## How paths are chosen
Edges have no direction, and a greater weight means a closer relationship. A path's **strength** is the product of its edges' weights, divided by the total weight at each node that it passes through. So with equal weights, a node with 2 edges passes on a half, and a hub with 1,000 passes on a thousandth.

Of all the paths between query nodes that fit the remaining budget, the one with the most strength per new node is added, and so on until none fits. A path has to bring a new node, except that a direct edge between query nodes is listed as soon as both are shown.

## Speed
Build a `Graph` once, and ask it many questions. These times are from bench/main.stet, on graphs with hubs, for two query nodes and a budget of 20.

| Edges | Building | A question |
|-|-|-|
| 100,000 | 40 ms | 10 ms |
| 5,000,000 | 4 s | 1.5 s, or 4 s between two leaves of one hub |

Each question passes over all of the graph that its nodes reach, and again for each query node that begins a gap. A path that's hard to find costs a few more passes.

The search is exact. Its time is polynomial in the budget, but can grow steeply. The slowest shape that's known is a long, narrow one: on the benchmark's row, a budget of 50 takes 15 ms, 100 takes 0.2 s, and 200 takes 4 s. So limit the budget or the CPU time if strangers ask the questions.

## What's proved
`Graph.new` refuses a weight exactly when it isn't finite and above 0. A graph that it builds has just the nodes that were named, and links two different nodes exactly when an edge between them was supplied. `explain` refuses a question for the reasons listed above, and for no other.

For every answer that `explain` returns:
- It has no more nodes than the budget, and none twice.
- Its nodes are exactly those on its listed paths.
- Each path runs between two different query nodes, follows supplied edges, and visits no node twice.
- No excluded node is among its nodes, paths or edges.
- No path between query nodes that avoids the excluded ones could bring a new node and still fit. So the answer is only empty if no path fits at all, and a question about two nodes always gets them joined if one does.
- Its edges join exactly the pairs of its nodes that the graph links.
- Two different query nodes have a gap exactly when the subgraph doesn't join them.
- Each gap's reason is true of the paths that avoid the excluded nodes. `:unconnected` means that there's none, `:too_long(n)` that the shortest has exactly n nodes and that's over the budget, and `:crowded_out` that one fits the budget.

The claims are on `explain` in connect.stet, on `Graph.new` in src/weighted.stet, and in proved.stet.

**Where the proofs stop.** They're about calls that return. It isn't proved that a call ends or that it never panics, and they say nothing about weights or strengths in an answer. They take the claims of Stet's `graph` library as given.

## What's only tested
- Each path is the best choice at its turn, with hubs discounted.
- Strengths and the edges' weights are right.
- A direct edge between query nodes is listed as a path as soon as both are shown.
- Nodes, paths and gaps are in the right order and direction, and no path, edge or gap is listed twice.
- An error names the right problem, and `Graph.new` accepts a graph whose totals don't overflow. The limit of 2^30 isn't tested.
- The search doesn't blow up. Graphs of six shapes have to be answered within a limit on steps (tests/speed.tests).

The first four are compared with a model that lists every path (tests/model.tests). It judges thousands of small graphs, and hundreds of larger ones with paths that reach 40 nodes or answers that reach 25 paths. Their weights are powers of two, fractions, a few parts in 10^9 apart, or hundreds of orders of magnitude apart. One more case has paths of 1,000 nodes.

## What's checked at run time
Indexes and arithmetic that aren't proved safe are checked, and so is the rule that no step of a path has a negative cost. A failed check panics.
