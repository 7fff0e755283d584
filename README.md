# fusion
A Stet package that merges neighboring nodes of an acyclic graph into larger stages, to save the cost of handing data between them. It merges across the costliest edges first, and refuses any merge that would be too large, join incompatible kinds or make stages wait on each other.

Add it with `stet add PATH_TO_THIS_FOLDER local/fusion`.

```stet
import local/fusion { Edge, Node }

type Device = cpu | gpu

fn main() {
  nodes = [Device.gpu, :cpu, :gpu, :gpu].map(kind => Node { kind, size: 1 })
  edges = [
    Edge { from: 0, to: 1, cost: 1 },
    Edge { from: 1, to: 2, cost: 1 },
    Edge { from: 0, to: 2, cost: 90 },
    Edge { from: 2, to: 3, cost: 40 },
  ]

  plan = fusion.fuse(nodes, edges, max_size: 8, (a, b) => a == b)
  for stage in plan.stages { Console.print("run {stage.nodes}") }
  for left in plan.unfused { Console.print("edge {left.edge}: {left.reason}") }
  Console.print("saved {plan.saving}")
}
```
```text
run [0]
run [1]
run [2, 3]
edge 0: nodes 0 and 1 can't share a stage
edge 1: nodes 1 and 2 can't share a stage
edge 2: stage 1 has to run in between
saved 40
```

demo/main.stet is a longer example, which plans a neural network's kernels. Build it with `stet build demo/main.stet -o tmp/demo`, and run `tmp/demo`.

## Using it
There's one function, `fuse(nodes, edges, max_size, can_share)`. Nodes, edges and stages are known by their positions in their lists.

- Every two nodes in a stage have to pass `can_share` in both orders, even if they're of the same kind. So a test can say "at most one matrix product in a stage".
- A kind is any type that can be a Map's key, such as an integer, a text, or a variant, record or list of those. A float, a Map, a Set or a type with its own `equals` is refused when you compile, since your test could tell two equal ones apart, and only one would be asked about. Keep those in a list of your own, use their positions as the kinds, and pass `(a, b) => can_share(layouts[a], layouts[b])`.
- A stage's size is the sum of its nodes' sizes, and may equal `max_size`. A node that's over the limit by itself gets a stage of its own.
- Of two edges with the same cost, the one that's listed first is tried first. Parallel edges are allowed, and edges that cost nothing are fused last.
- The choice is greedy, so another plan may save more.

| In the `Plan` | What it holds |
|-|-|
| `stages` | The stages, in an order that they can run in. Each has its `nodes`, also in running order, its `size`, and the edges that are its `inputs` and `outputs`. |
| `stage_of` | Each node's stage. |
| `unfused` | Each `edge` that leads from one stage to another, with its `reason`. |
| `saving` | The total cost of the edges inside stages, as an i128. |

A reason is about the finished stages at the edge's two ends, and is the first of these that applies.

| Reason | What it means |
|-|-|
| `:too_large` | Together they'd be over the limit. |
| `:incompatible(a, b)` | Node `a` of the earlier stage can't be with node `b` of the later one. |
| `:would_cycle(stage)` | That third stage has to run between them. |

`fuse` fails with an `InvalidInput` if a size, a cost or the limit is negative, if an edge names a node that doesn't exist, if the graph has a cycle (it lists one), or if there are over 2^30 nodes or edges.

## Speed
Each shape of graph in test/shapes.stet takes at most about half a second at 50,000 nodes. At a million nodes, chains, fans and residual networks take 1 to 3 seconds, a grid about 18, and a graph with random edges from anywhere about 70.

Two things can make it about quadratic.
- The search for a stage in the middle may visit everything between an edge's two ends. A chain of 50,000 nodes takes about 5 seconds if each node also has a costlier edge to the one that's 25,000 further on.
- `can_share` is asked about each pair of different kinds in the two groups. A stage of 50,000 nodes that all have different kinds takes 1 to 3 seconds, even with a quick test. So leave out of a kind what your test doesn't read, such as a node's name.

## What's proved
The claims are on `fuse` in fusion.stet, and their terms are in definitions.stet.

Of every call:
- It ends, and doesn't panic.
- It returns a plan just if the input is valid, which includes having no cycle.
- A failure names a fault that the input has, and the first one if there are several. A `:cyclic` list is a real cycle with no node twice, though it may be any of the graph's cycles.

Of every plan:
- Every edge leads to a later stage, or to a later node of its own stage. So stages never wait on each other.
- Every node is in exactly one stage, which is the one that `stage_of` names. No stage is empty.
- A stage's size is the sum of its nodes' sizes, and no stage of several nodes is over the limit.
- Every two nodes in a stage pass `can_share`, in both orders.
- The saving is the total cost of the edges inside stages.
- An edge is listed as unfused, as an output of its first node's stage and as an input of its second's, just if those stages differ. Those lists hold nothing else, and have each edge once, in the order given.
- Each reason is true of the finished stages, and is the first that applies. So no edge is left that could be fused.
- The stages are the ones that you get by always merging across the costliest edge that can be fused, with a tie going to the one that's listed first.

No rule rests on a check at run time. The two `panic` calls in the code are proved never to be reached.

**Where the proofs stop.** They're made for Int kinds with any test that returns (proved.stet), and for the kinds and tests in demo/ and test/. The same code runs for your kinds, and a panic in your `can_share` is a panic in `fuse`. They assume that memory doesn't run out, and that Stet's standard library works as it says. They say nothing of speed.

Your release doesn't have to prove any of this. If you write a claim that rests on these, such as `claim never panics`, Stet proves them again for your kinds, which takes about a minute (slow/importer_claims.sh has an example).

**Only tested:** the wording of reasons and failures, that the demo prints the right plan, that a separate program can import the package, and that kinds such as floats are refused. As a check on the claims themselves, the tests also compare plans with slow, plain versions: on every graph of four nodes with three levels of cost, on about 2,000 random graphs of up to 60 nodes, and on 27 graphs of 1,000. Graphs of 50,000 nodes are run and timed. test/growth.sh fails if the work on a few thousand nodes grows much faster than the graph, or faster than its square where each node has its own kind.
