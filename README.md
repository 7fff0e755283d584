# fusion
This Stet package decides which steps of a computation to run together. Running two steps as one *stage* saves the cost of handing data between them, as when a compiler fuses two GPU kernels. But that's impossible if a third step has to run in the middle.

You describe the work as a graph with no cycles. Each *node* is a step, and has a kind and a size. Each *edge* hands data from one node to another, and has a cost. The package merges nodes across the costliest edges first. It refuses any merge that would be too large, join kinds that you keep apart or make stages wait on each other. You get back the stages in an order that they can run in, the cost that was saved, and a reason for each edge that wasn't fused.

## A first plan
Start in an empty folder. These commands make a program there, and add the package to it. They take the package to be in `../fusion`, so change that path if yours is elsewhere.

```sh
stet new . tool empty
stet add ../fusion local/fusion
```

Replace the text of src/main.stet with this program. It plans four steps, of which only those on the same device may share a stage.

```stet
import local/fusion { Edge, Node }

type Device = cpu | gpu

fn main() {
  nodes = [Device.gpu, :cpu, :gpu, :gpu].map(kind => Node { kind, size: 1 })
  edges = [
    Edge { from: 0, to: 1, cost: 1 },
    Edge { from: 1, to: 2, cost: 1 },
    Edge { from: 0, to: 2, cost: 90 },
    Edge { from: 2, to: 3, cost: 40 },
  ]

  plan = fusion.fuse(nodes, edges, max_size: 8, (a, b) => a == b)
  for stage in plan.stages { Console.print("run {stage.nodes}") }
  for left in plan.unfused { Console.print("edge {left.edge}: {left.reason}") }
  Console.print("saved {plan.saving}")
}
```

Then run it, and it prints the plan.

```sh
stet run
```
```text
run [0]
run [1]
run [2, 3]
edge 0: nodes 0 and 1 can't share a stage
edge 1: nodes 1 and 2 can't share a stage
edge 2: stage 1 has to run in between
saved 40
```

Nodes 2 and 3 were fused, which saves 40. Edge 2 would save more, but its ends can't be one stage, since node 1 has to run on the CPU after node 0 and before node 2.

A longer example, in demo/main.stet, plans a neural network's kernels. To see its plan, run `stet run demo/main.stet` in the package's own folder.

## Using it
There's one function, `fuse(nodes, edges, max_size, can_share)`, which also takes an optional `results`, `max_values` and `barriers`. Nodes, edges and stages are known by their positions in their lists.

- Every two nodes in a stage have to pass `can_share` in both orders, even if they're of the same kind. So a test can say "at most one matrix product in a stage".
- A kind is any type that can be a Map's key, such as an integer, a text, or a variant, record or list of those. A float, a Map, a Set or a type with its own `equals` is refused when you compile, since your test could tell two equal ones apart, and only one would be asked about. "Kinds that hold floats", below, shows how to use those.
- A stage's size is the sum of its nodes' sizes, and may equal `max_size`. A node that's over that limit by itself gets a stage of its own.
- Of two edges with the same cost, the one that's listed first is tried first. Edges that cost nothing are fused last.
- Parallel edges are allowed. Several edges between two stages are each ranked by their own cost, though a merge saves them all.
- An edge that's refused for a step in the middle is tried again once that step has joined one of its ends. It then goes ahead of every cheaper edge.
- The choice is greedy, so another plan may save more.

The result is a `Plan`, which has four fields.

| Field | What it holds |
|-|-|
| `stages` | The stages, in an order that they can run in. Each has its `nodes`, also in running order, its `size`, the edges that are its `inputs` and `outputs`, and the values that it `reads` and `writes`. |
| `stage_of` | Each node's stage. |
| `unfused` | Each `edge` that leads from one stage to another, with its `reason`. |
| `saving` | The total cost of the edges inside stages, even where their values are also written, as an i128. |

A reason is about the finished stages at the edge's two ends, and is the first of these that applies.

| Reason | What it means |
|-|-|
| `:barrier(edge)` | That edge is a barrier, and leads from the one to the other. |
| `:too_large` | Together they'd be over the size limit. |
| `:incompatible(a, b)` | Node `a` of the earlier stage can't be with node `b` of the later one. |
| `:would_cycle(stage)` | That third stage has to run between them. |
| `:too_many_values(count)` | Together they'd read and write that many values, which is over the value limit. |

`fuse` fails with an `InvalidInput` if a size, a cost or a limit is negative, if an edge or a result names a node that doesn't exist, if a barrier names an edge that doesn't, if the graph has a cycle (it lists one), or if there are over 2^30 nodes or edges.

## Kinds that hold floats
Keep them in a list of your own, and use their positions as the kinds. **Give equal ones the same position.** Nothing tells the package that two positions hold the same thing, so it asks your test about every two different positions in a stage. With a position for each node, this chain takes minutes. With one for each of its three scales, it takes under a second.

```stet
import local/fusion { Edge, Node }

fn main() {
  node_scales = List.filled_by(250_000, node => F64(node % 3))
  edges = List.filled_by(249_999, from => Edge { from, to: from + 1, cost: 1 })

  // A float can't be a Map's key, but its bits can.
  var distinct = Map<u64, F64>()
  kinds = node_scales.map(scale => distinct.position_or_insert(scale.bits(), scale))
  nodes = kinds.map(kind => Node { kind, size: 1 })
  scales = distinct.values()

  plan = fusion.fuse(nodes, edges, 1_000_000, (a, b) => scales[a] - scales[b] < 5.0)
  Console.print("{scales.size} kinds, {plan.stages.size} stage, saved {plan.saving}")
}
```
```text
3 kinds, 1 stage, saved 249999
```

Do the same for Maps, Sets and types with their own `equals`, with a key that holds all that your test reads. Two may share a position only if your test can't tell them apart.

## Values
Each node makes one value, which is known by the node's position, and which every edge from that node carries. A node is a *result* if no edge leaves it, or if you list it in `results`, in any order and with any repeats.

A stage's `reads` are the nodes outside it that have an edge into it. Its `writes` are its own nodes that are results or have an edge to another stage. Both are in rising order, with no repeats. If a stage becomes a kernel, those are its buffers, and `max_values` limits how many there are in all.

```stet
import local/fusion { Edge, Node }

type Device = host | gpu

fn main() {
  nodes = [Device.host, :host, :host, :gpu, :gpu, :gpu].map(kind => Node { kind, size: 1 })
  edges = [(0, 3, 1), (1, 3, 1), (2, 5, 1), (3, 4, 9), (4, 5, 5)]
    .map(((from, to, cost)) => Edge { from, to, cost })

  plan = fusion.fuse(nodes, edges, 8, (a, b) => a == :gpu and b == :gpu, results: [3], max_values: 4)
  for stage in plan.stages {
    Console.print("run {stage.nodes}: read {stage.reads}, write {stage.writes}")
  }

  if plan.unfused.last() is some(left) { Console.print("edge {left.edge}: {left.reason}") }
}
```
```text
run [0]: read [], write [0]
run [1]: read [], write [1]
run [2]: read [], write [2]
run [3, 4]: read [0, 1], write [3, 4]
run [5]: read [2, 4], write [5]
edge 4: the merged stage's value count would be 5, which is over the limit
```

- A stage's count of reads and writes may equal `max_values`. Zero is a valid limit, and with none, `results` changes only the writes.
- A node that's over the limit by itself is no error. It stays alone, unless a merge gives a stage that's within the limit. So a stage of one node can have more values than you allowed.
- A count can fall as a stage grows, so a refused edge may fit later, and then goes ahead of every cheaper edge. But each merge has to fit by itself, with no looking ahead.

## Barriers
If a value has to go through memory between two steps, so that it's rounded there or so that you can time them apart, list that edge's position in `barriers`. They may come in any order, with repeats. A barrier is never fused, whatever it costs. It's a handoff like any other: it's listed once as unfused, it's an output and an input, and its value is written and read.

```stet
import local/fusion { Edge, Node }

fn main() {
  nodes = List.filled(4, Node { kind: 0, size: 1 })
  edges = [(0, 1, 9), (1, 2, 2), (2, 3, 5), (0, 3, 7)]
    .map(((from, to, cost)) => Edge { from, to, cost })

  plan = fusion.fuse(nodes, edges, 8, (_, _) => true, barriers: [3])
  for stage in plan.stages { Console.print("run {stage.nodes}") }
  for left in plan.unfused { Console.print("edge {left.edge}: {left.reason}") }
  Console.print("saved {plan.saving}")
}
```
```text
run [0, 1]
run [2, 3]
edge 1: edge 3 is a barrier
edge 3: edge 3 is a barrier
saved 14
```

- Every other edge between a barrier's two stages is left unfused too, as edge 1 is here, since fusing it would fuse the barrier.
- A barrier's reason names itself. Any other edge names the barrier between its stages that comes first in your list of edges.
- A barrier keeps just its own two ends apart. Another edge from the same node can still be fused, so if every reader needs the rounded value, mark each of their edges.

## Speed
Most graphs that we've tried are planned in seconds, but some are far slower, and those are listed below. All these times are rough, and come from single runs.

Graphs like those that a compiler meets take at most about 3 seconds at 250,000 nodes. We tried an unrolled softmax, a neural network's training step with and without gradient clipping, a chain of steps with edges that skip far ahead, and chains that feed many nodes. That time held for each order of costs that we tried, with a size limit, with barriers, and with a value limit of up to a few dozen.

We also tried simpler shapes: chains, fans (where one node feeds or reads all the others), residual networks (chains with an edge that skips every few steps), grids and graphs with a few random edges for each node. Each takes at most about a second at 50,000 nodes, even with a size limit of 16, a value limit of 8 or 2,000 barriers. At a million nodes, chains, fans and residual networks take 2 to 4 seconds, and a grid takes about 8.

**A size limit, a value limit or barriers can each make a quick graph slow.** They leave more stages and more unfused edges. Each such edge may need a search for a stage in the middle, which may visit everything between its ends. Any of the three can bring on these cases.
- **Long edges lead from several long chains into another.** Take two chains that both lead into a third, where each of their nodes also feeds the matching node of the third. With 50,000 nodes, that takes under 0.1 seconds if the chains are fused first. It takes 5 to 15 seconds with mixed costs, with barriers along the chains or with a value limit of 2. The time is then quadratic, so twice the nodes take four times as long.
- **Many edges join nodes that each have very many.** Two layers of 1,000 nodes, where each node of the first feeds each of the second, take about a second. With a size limit of 16, a value limit of 8 or a barrier on one edge in 25, they take about 20 seconds.
- **A large graph has random edges from anywhere.** A million nodes take about 50 seconds with random costs. With equal costs, 250,000 nodes take under a second, but they take about 15 seconds with a value limit of 8.

Only a value limit can bring on the next two cases, which can be quadratic too.
- **A stage feeds many nodes, and its count of values falls again and again.** Each time it falls, all of the stage's refused edges are tried again. That can also happen when a merge adds a value that has as many readers. A residual network of 25,000 nodes, whose first and last nodes both feed 25,000 more, can take about 10 seconds with a limit of 3.
- **The limit is in the thousands, and stages come near it.** To count the values for an edge, the package goes through all those of the end that has fewer. A training step of 250,000 nodes with gradient clipping takes about 3 seconds with a limit of 1,000, and 50 seconds with a limit of 30,000.

**Many different kinds are slow even without a limit,** since `can_share` is asked about each pair of different kinds in a stage. A stage of 50,000 nodes that all have different kinds takes a few seconds even with a quick test, and one of 250,000 takes minutes. So leave out of a kind what your test doesn't read, such as a node's name, and give equal floats the same position.

## What's proved
Stet's compiler proves the statements below for every graph, and not just for those that were tested. They're written as claims on `fuse`, in fusion.stet.

These hold of every call.
- It ends, and doesn't panic.
- It returns a plan if the input is valid, and fails if it isn't. A graph with a cycle isn't valid.
- A failure names a fault that the input has. If there are several, it's the first in this order: the size limit, the nodes, the edges, the graph's size, a cycle, the value limit, the results, the barriers. A `:cyclic` list is a real cycle with no node twice, though it may be any of the graph's cycles.

These hold of every plan.
- Every edge leads to a later stage, or to a later node of its own stage. So stages never wait on each other.
- Every node is in exactly one stage, which is the one that `stage_of` names. No stage is empty.
- A stage's size is the sum of its nodes' sizes, and no stage of several nodes is over the size limit.
- Every two nodes in a stage pass `can_share`, in both orders.
- The saving is the total cost of the edges inside stages.
- Every barrier leads from one stage to another and is listed as unfused, so its cost is never in the saving.
- Every edge between two stages is listed as unfused, as an output of the earlier stage and as an input of the later. Those lists hold nothing else, and have each edge once, in the order given.
- A stage's reads and writes are exactly those that "Values" describes, in rising order with no repeats. No stage of several nodes has more of them than the value limit.
- Each value that a node needs is made in its own stage, or else is read by that stage and written by an earlier one. Every result is written. A stage only reads what one of its nodes needs, and only writes a result or what a later stage reads.
- Each reason is true of the finished stages, including its count of values or the barrier that it names, and is the first that applies. So no edge is left that could be fused.
- The stages are the ones that you get by always merging across the costliest edge that can be fused, until there's none. A tie goes to the one that's listed first. Another plan may save more.

No rule rests on a check at run time. The two `panic` calls in the code are proved never to be reached.

### Where the proofs stop
The proofs cover Int kinds with any `can_share` that returns (proved.stet), and the kinds and tests in demo/ and test/. Other kinds run the same code, but the package's proofs aren't made for them. A panic in your `can_share` is a panic in `fuse`. The proofs assume that memory doesn't run out, and that Stet's standard library works as it says. They say nothing of speed.

### Using the proofs in your own program
Your release doesn't have to prove any of this. If you write a claim that rests on these, such as `claim never panics`, Stet proves them again for your kinds, which takes about a minute. Your claims can use the terms in definitions.stet and shorthands.stet, and slow/importer_claims.sh has examples. There are two limits.

- A file that says `must not panic` can't release a call of `fuse`, though one that says `must only panic explicitly` can.
- `claim never panics` needs a test of kinds that can't panic. If your kinds are positions in a list called `layouts`, have the test use `layouts.get(a)` in place of `layouts[a]`.

## What's only tested
The wording of reasons and failures is only tested. Tests also show that the demo and this page's examples print the right plans, that a separate program can import the package, and that kinds such as floats are refused.

As a check on the claims themselves, the tests compare plans with those of slow, plain planners. They do that on every graph of four nodes with three levels of cost, on about 6,000 random graphs of up to 70 nodes, and on 75 graphs of 1,000 nodes, with and without a value limit and barriers.

Speed is tested only on the quick shapes that "Speed" begins with, and others can be far slower. One test fails if any of seven plans, of up to 250,000 nodes, takes ten seconds. Another plans the simpler shapes at 50,000 nodes, and a few at 250,000, but only prints their times. A third counts the work on graphs of up to 16,000 nodes, under various costs and limits. It fails if the work grows much faster than the graph, or faster than its square where each node has its own kind.

To check the package yourself, run `stet prove --thorough` and `stet test --thorough --scripts` in its folder. If you change the planner or the claims, run `sh slow/importer_claims.sh` too.
