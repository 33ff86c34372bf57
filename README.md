# connect

A Stet package that picks a small subgraph to explain how two or more nodes are related. It favors several specific connections over a short path through a hub that touches everything.

Add it to your project with `stet add PATH/TO/THIS/FOLDER local/connect`.

```stet
import local/connect { Edge, Graph }

fn main() {
  graph = Graph.new([
    Edge { from: "Ada", to: "Engine", weight: 3.0 },
    Edge { from: "Charles", to: "Engine", weight: 3.0 },
    Edge { from: "Ada", to: "London" },  // The default weight is 1.
    Edge { from: "Charles", to: "London" },
    Edge { from: "Mary", to: "London" },
  ])

  answer = connect.explain(graph, ["Ada", "Charles"], 3, excluded: ["Mary"])
  for path in answer.paths { Console.print("{path.nodes.join(" - ")}: {path.strength}") }
  for gap in answer.gaps { Console.print("{gap}") }
}
```

That prints `Ada - Engine - Charles: 1.5`. The 3 is the budget: the most nodes to show, counting the query nodes. For a longer example, run `stet run demo/main.stet`.

## The answer
| Field | What it holds |
|-|-|
| `nodes` | The nodes to show, in the order that the paths brought them |
| `edges` | Every edge between those nodes, whether or not a listed path takes it |
| `paths` | Each path's `nodes` and `strength`, in the order that they were chosen |
| `gaps` | Each pair of query nodes that the subgraph doesn't join, with a `reason` |

| Reason | What it means |
|-|-|
| `:unconnected` | No path joins them, unless it has an excluded node |
| `:too_long(n)` | Their shortest path has n nodes, which is more than the budget |
| `:crowded_out` | A path would fit, but other query nodes' paths took the room. Ask about that pair alone, or raise the budget. This only happens with three or more query nodes |

`Graph.new` fails with a `GraphError` if a weight isn't finite and above 0, a node's total weight overflows, or there are more than 2^30 nodes or edges. `explain` fails with a `QuestionError` if a query node is unknown or excluded, there are fewer than two different ones, or the budget is negative.

## How paths are chosen
Edges have no direction, and a greater weight means a closer relationship. A path's **strength** is the product of its edges' weights, divided by the total weight at each node that it passes through. So with equal weights, a node with 2 edges passes on a half, and a hub with 1,000 passes on a thousandth.

Of all the paths between query nodes that fit the remaining budget, the one with the most strength per new node is added, and so on until none fits. A path has to bring a new node, except that a direct edge between query nodes is listed as soon as both are shown.

## Speed
Build a `Graph` once, and ask it many questions. These times are from bench/main.stet, on graphs with hubs, for two query nodes and a budget of 20.

| Edges | Building | A question |
|-|-|-|
| 100,000 | 40 ms | 10 ms |
| 5,000,000 | 4 s | 1.5 s, or 4 s between two leaves of one hub |

Each question passes over all of the graph that its nodes reach, and again for each query node that begins a gap. A path that's hard to find costs a few more passes. The search is exact, and has no polynomial bound in the budget, so limit the CPU time if strangers supply both the graph and the budget.

## What's proved
For every answer that `explain` returns:
- It has no more nodes than the budget.
- Its nodes are exactly those on its listed paths, and each path runs between two different query nodes.
- No excluded node is among its nodes, paths or edges.

The search that gives a gap its reason misses no path in the built graph: it never says `:unconnected` if there's a path, or `:too_long` if one fits the budget.

## What's only tested
- Paths follow the supplied edges and repeat no node, each is the best choice at its turn, and choosing stops only when none fits.
- Strengths and the subgraph's edges are right.
- The right pairs are reported as gaps, and a pair that's called `:too_long` or `:crowded_out` really has such a path.
- The graph holds the edges that were supplied, valid questions get an answer, and invalid ones are refused.

The first three are compared, on thousands of small graphs, with a model that lists every path (tests/model.tests). Indexes and arithmetic that aren't proved safe are checked at run time.
