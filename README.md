# connect

This Stet package explains how two or more nodes of a graph are related. The shortest path between two entries in a knowledge base often runs through a hub that touches everything, and so explains nothing. This package picks a small subgraph of more specific connections instead.

You supply weighted edges, the **query nodes** that you're asking about, and a **budget**, which is the most nodes to show. It's proved that an answer keeps to the budget, follows your edges, and gives a true reason for any two query nodes that it leaves apart. That its paths are the best ones is only tested.

## Asking a question
Add the package to your project with `stet add PATH/TO/THIS/FOLDER local/connect`. Then put this in src/main.stet, and run it with `stet run src/main.stet`.

```stet
import local/connect { Edge, Graph }

fn main() {
  graph = Graph.new([
    Edge { from: "Ada", to: "Engine", weight: 3.0 },
    Edge { from: "Charles", to: "Engine", weight: 3.0 },
    Edge { from: "Ada", to: "London" },  // The default weight is 1.
    Edge { from: "Charles", to: "London" },
    Edge { from: "Mary", to: "London" },
  ])

  answer = connect.explain(graph, ["Ada", "Charles"], 4)
  for path in answer.paths {
    Console.print("{path.nodes.join(" - ")}: {path.strength.to_fixed(2)}")
  }
}
```

It prints:

```text
Ada - Engine - Charles: 1.50
Ada - London - Charles: 0.33
```

The 4 is the budget, and the query nodes count toward it. A budget of 3 only has room for the first path. To keep a node out of the answer, add an argument such as `excluded: ["Engine"]`. For a longer example, run `stet run demo/main.stet` in this folder.

### The answer
| Field | What it holds |
|-|-|
| `nodes` | The nodes to show, in the order that the paths brought them. A query node that no path reaches isn't among them |
| `edges` | Every edge between those nodes, whether or not a listed path takes it |
| `paths` | Each path's `nodes` and `strength`, in the order that they were chosen |
| `gaps` | Each pair of query nodes that the subgraph doesn't join, with a `reason` |
| `budget_needed` | None, unless you asked to [join first](#joining-first) and the budget was too small for that |

A gap has one of three reasons, and prints as a sentence.

| Reason | What it means |
|-|-|
| `:unconnected` | No path joins the two nodes, unless it has an excluded node. |
| `:too_long(n)` | Their shortest path has n nodes, which is more than the budget. |
| `:crowded_out` | A path between them fits the budget, but other query nodes' paths took the room, or a [cutoff](#a-cutoff) ended the answer first. |

A pair can only be crowded out of a question with three or more query nodes. Its gap always reads "A and B are connected, but the budget or the cutoff left their path out". To see that path, ask about the pair alone, raise the budget, lower the cutoff, or join first.

### How paths are chosen
Edges have no direction, and a greater weight means a closer relationship. A path's **strength** is the product of its edges' weights, divided by the total weight at each node that it passes through. So with equal weights, a node with 2 edges passes on a half, and a hub with 1,000 passes on a thousandth.

Of all the paths between query nodes that fit what's left of the budget, the one with the most strength per new node is added, and so on until none fits. This is called **spending** the budget. A path has to bring a new node, except that a direct edge between query nodes is **free**, and is listed as soon as both are shown.

Strengths are compared to about one part in 10^9, for paths of up to a million nodes. A reported strength is as accurate, from either end, and is then rounded to the nearest F64, which may be 0.

### What's refused
`Graph.new` fails with a `GraphError` if a weight isn't finite and above 0, a node's total weight overflows, or there are more than 2^30 nodes or edges.

`explain` fails with a `QuestionError` if a query node is unknown or excluded, there are fewer than two different ones, or the budget is negative. With `join_first`, a question with none of those faults fails if it has more than eight different query nodes. Last of all, it fails with `:bad_cutoff` if its cutoff is below 0, above 1 or not a number.

## Joining first
With three or more query nodes, two close ones can use up the budget and leave the others out. To prevent that, pass `join_first: true`.

Two query nodes are **connected** if some path between them avoids the excluded nodes, and an answer is **whole** if its subgraph joins every connected pair. When you join first, you get a whole answer whenever one fits the budget. If none does, `budget_needed` is the smallest budget that would do.

```stet
import local/connect { Edge, Graph }

fn main() {
  graph = Graph.new([
    Edge { from: "Ada", to: "Engine", weight: 3.0 },
    Edge { from: "Charles", to: "Engine", weight: 3.0 },
    Edge { from: "Ada", to: "London" },
    Edge { from: "Charles", to: "London" },
    Edge { from: "Mary", to: "London" },
  ])

  for budget in [3, 4] {
    answer = connect.explain(graph, ["Ada", "Charles", "Mary"], budget, join_first: true)
    Console.print("Budget {budget} shows {answer.nodes.join(", ")}.")
    for path in answer.paths {
      Console.print("  {path.nodes.join(" - ")}: {path.strength.to_fixed(2)}")
    }

    for gap in answer.gaps { Console.print("  {gap}.") }
    if answer.budget_needed is some(needed) {
      Console.print("  Joining them all takes {needed} nodes.")
    }
  }
}
```

The first answer that it prints falls short, and the second is whole:

```text
Budget 3 shows Ada, Engine, Charles.
  Ada - Engine - Charles: 1.50
  Ada and Mary are connected, but the budget or the cutoff left their path out.
  Charles and Mary are connected, but the budget or the cutoff left their path out.
  Joining them all takes 4 nodes.
Budget 4 shows Ada, London, Charles, Mary.
  Ada - London - Charles: 0.33
  Ada - London - Mary: 0.33
```

Paths are chosen in three steps:

1. **Join.** Of the paths that fit, and whose ends the subgraph doesn't yet join, the one with the most strength per new node is added, until none fits. These are the **joining paths**.
2. **Start over if need be.** If that isn't whole but a whole answer fits, those paths are discarded, and step 1 is done again through a smallest set of nodes that's whole. That's how the Engine gave way to London above. Of equally small sets, the one with the strongest trees is taken. Their strength is the product of their edges' weights, divided by the total weight of each node that isn't a query node.
3. **Spend what's left** on any paths, as usual, whether or not the answer is whole.

## A cutoff
The budget is spent however little is left to say. To stop sooner, pass a `cutoff` from 0 to 1. The default is 0, which changes nothing.

```stet
import local/connect { Edge, Graph }

fn main() {
  graph = Graph.new([
    Edge { from: "Ada", to: "Engine", weight: 3.0 },
    Edge { from: "Charles", to: "Engine", weight: 3.0 },
    Edge { from: "Ada", to: "London" },
    Edge { from: "Charles", to: "London" },
    Edge { from: "Mary", to: "London" },
  ])

  for cutoff in [0.2, 0.25] {
    answer = connect.explain(graph, ["Ada", "Charles"], 20, cutoff: cutoff)
    Console.print("Cutoff {cutoff} shows {answer.nodes.join(", ")}.")
  }
}
```

The path through London has a strength of 0.33, which is more than a fifth of the first path's 1.5, and less than a quarter. So this prints:

```text
Cutoff 0.2 shows Ada, Engine, Charles, London.
Cutoff 0.25 shows Ada, Engine, Charles.
```

A path **falls below the cutoff** if its strength is less than the cutoff times that of the strongest path listed before it. This compares strengths, and not strengths per new node. Paths come in the usual order, and spending stops at the first that falls below the cutoff. That path is left out, and so are all later ones, even if they're stronger.

- The first path is always kept, and so is one that's exactly at the cutoff.
- A free direct edge is listed however weak it is, and doesn't stop the spending.
- A cutoff can leave two query nodes apart. Their gap is `:crowded_out` if a path between them fits the budget, even though some of the budget is unspent.
- With `join_first`, you still get a whole answer whenever one fits. Its joining paths are all kept, and if one of them falls below the cutoff, nothing more is spent after them. If no whole answer fits, even by one node, the cutoff applies to the joining paths as to any others.

## What's proved
`Graph.new` refuses a weight exactly when it isn't finite and above 0. A graph that it builds has just the nodes that were named, and links two different nodes exactly when an edge between them was supplied. `explain` refuses a question for the reasons listed above, and for no other.

The following is proved of every answer that `explain` returns, with or without `join_first` or a cutoff. A path through an excluded node doesn't count here.
- It has no more nodes than the budget, and none twice.
- Its nodes are exactly those on its listed paths.
- Each listed path runs between two different query nodes, follows supplied edges, and visits no node twice.
- No excluded node is among its nodes, paths or edges.
- It's empty only if no path fits the budget. A question about two nodes gets them joined whenever a path fits.
- Without a cutoff, it stops only when no path that brings a new node still fits.
- Its edges join exactly the pairs of its nodes that the graph links.
- Two different query nodes have a gap exactly when the subgraph doesn't join them.
- Each gap's reason is true. `:unconnected` means that there's no path between the two, `:too_long(n)` that the shortest has exactly n nodes and that's over the budget, and `:crowded_out` that one fits the budget.

These are proved of a cutoff:
- The paths are the first of those that a cutoff of 0 gives, in the same order and with the same strengths.
- No listed path falls below the cutoff, with two exceptions: a path that brings no new node, and a joining path of a whole answer from `join_first`. This is proved of the logarithms that the package compares. That they match the strengths and your cutoff, to one part in 10^9, is only tested.

These are proved of `join_first`, whatever the cutoff:
- If any subgraph within the budget is whole and has no excluded node, the answer is whole, and has no `budget_needed`.
- Otherwise it has one. Asking again with that budget or more gets a whole answer, and asking with less doesn't.

Those two rest partly on checks. The package works out a number of nodes, and it's proved that no whole answer has fewer. That it then finds a whole answer of that size, with no excluded node, is checked on every call that needs one. So a bug there would cause a panic, and not a wrong answer.

Without `join_first`, there's never a `budget_needed`.

The claims are on `explain` in connect.stet, on `Graph.new` in src/weighted.stet, and in proved.stet.

### Where the proofs stop
The proofs are about calls that return. It isn't proved that a call ends, how long it takes, or that it never panics. Nor is it proved that the best paths are chosen, that hubs are discounted, or that an answer's weights and strengths are right. The proofs take the claims of Stet's `graph` library as given.

Indexes and arithmetic that aren't proved safe are checked at run time, and so is the rule that no step of a path has a negative cost. So are the smallest set and the result of starting over, as described above. A failed check panics.

## What's only tested
- Each path is the best choice at its turn and step, with hubs discounted. Joining goes on while a joining path fits, starts over only if it fell short, and then takes the strongest of the smallest sets.
- Strengths and the edges' weights are right.
- A cutoff stops the spending no sooner than it should, and nothing follows the joining paths if one of them is below it.
- A direct edge between query nodes is listed as a path as soon as both are shown.
- Nodes, paths and gaps are in the right order and direction, and no path, edge or gap is listed twice.
- An error names the right problem, and `Graph.new` accepts a graph whose totals don't overflow. The limit of 2^30 isn't tested.
- What a gap says in words is true.
- The search doesn't blow up. Graphs of six shapes have to be answered within a limit on steps (tests/speed.tests). There are limits on time for lines of 100 nodes (test/out_and_back.stet), and for eight query nodes on 100,000 edges (test/eight_nodes.stet and test/far_ends.stet).
- Finding the smallest set adds at most 3,000 bytes a node (test/shop.stet and test/tied_trees.stet), and joining along a line of 100,000 edges takes under 1 GB (test/far_ends.stet).

The first five are compared with a model that lists every path (tests/helpers/model.tests). It judges thousands of small graphs, and hundreds of larger ones with paths that reach 40 nodes or answers that reach 25 paths. Their weights are powers of two, fractions, a few parts in 10^9 apart, or hundreds of orders of magnitude apart. For joining first, it also lists every smallest set, and judges thousands of questions with up to eight query nodes, about a hundred of which start over. Thousands of questions are asked again with cutoffs that are exactly at their paths' strengths, and just above them.

Strengths are also compared with exact fractions, from both ends (tests/strengths.tests). Other tests compare two paths of 1,000 and 20,000 nodes, and scripts compare two of a million (test/long_paths.stet) and try a cutoff on them (test/long_cutoff.stet). The sweep that finds long joining paths is compared with the plainer search that it stands in for (src/sweep.tests).

To check it all, run `stet prove --thorough` and then `stet test --thorough --scripts`.

## Speed and memory
Build a `Graph` once, and ask it many questions. These times are from bench/main.stet, on graphs with hubs, for two query nodes and a budget of 20.

| Edges | Building | A question |
|-|-|-|
| 100,000 | 25 ms | 5 ms |
| 5,000,000 | 3 s | 1.3 s, or 4 s between two leaves of one hub |

Each question passes over all of the graph that its nodes reach, and again for each query node that begins a gap. A path that's hard to find costs a few more passes. A cutoff ends the search where it stops the spending, but doesn't shorten the work of joining first.

Joining first costs a few more passes for each joining path. If those paths aren't whole, finding the smallest set takes up to 127 more. Joining eight query nodes on 100,000 edges usually takes 0.2 to 2 s, even when starting over, and about a minute on 5,000,000. It takes longer where the budget is thousands of nodes more than the shortest path needs, and thousands less than the strongest does.

Finding the smallest set adds at most 3,000 bytes for each node of the graph, even when joining starts over. It usually adds about 550, and up to 2,700 where nearly every node is in some smallest set, as when many users each link to all the query nodes.

### The slowest shapes that are known
The search is exact, however long that takes. Its time is polynomial in the budget, but can grow steeply, so limit the budget or the CPU time if strangers ask the questions. These times are also from bench/main.stet, and all but the last graph have 100,000 edges.

The **band** has 5,000 nodes in a line, each with an edge of weight 2^-(d × d) to the one that's d further on, up to 20. The **row** has 50,000, each with an edge of weight 5 to the next, and of weight 1 to the one after.

| Shape | Budget and time |
|-|-|
| Two neighbors on the band, whose paths go out and back | 90 takes 2 s, 200 takes 21 s, and 300 takes 160 s |
| The same on the row | 200 takes 0.2 s, and 1,000 takes 27 s |
| Spending what's left after joining the far corners of a grid, which takes about 450 nodes | 500 takes 0.2 s, 560 takes 17 s, and 700 takes 115 s |
| A path along the whole band that isn't the answer's first, without `join_first` | 500 takes 68 s. As a first path or a joining path, it takes 0.6 s |
| Joining the first four and last four nodes of the row | 26,000 takes 1 s, and 37,500 takes 7 s and 120 MB |
| The same, with the row's edges supplied in random order | 26,000 takes 3 s, and 37,500 takes 26 s |
| The ten most popular of 1,000 items, with 5,000,000 ratings from 1,250,000 users | 20 takes 63 s |

These can combine. On the band, the query 0, 100, 4999 with a budget of 500 was stopped after 400 s, though it takes 0.3 s with `join_first`.
