# Reviews

## 2027-01-08, at bf37735
I found no wrong plan and no panic. There's one bug, in speed.

### What I tried
All of it went through a separate program that imports the package, built with `stet build`.
- 20,000 random graphs of up to 35 nodes, against a slow model of my own. They had barriers, value limits, results, parallel edges, many ties, one-way tests of kinds, and sizes and costs from 0 to the largest Int. Every field of every plan was right, and reversing and repeating the barriers changed nothing.
- The ticket's six cases, README.md's three examples, an empty graph, an edge from a node to itself, and barriers at the ends of Int's range.
- Kinds with a float, a Set or a custom `equals` nested inside them. All are refused.
- Times for 18 shapes at 50,000 nodes, with five orders of cost, four sets of barriers, and with and without a value limit. Residual networks of 250,000 nodes with 10,000 barriers took 0.1 to 1.1 seconds, as the ticket asks.

The times below are from single runs, three at once on four cores.

### Bug: barriers turn a plan of a tenth of a second into one of eight minutes
**Input.** A chain with long skip connections, whose steps are all to be timed apart. There are n = 250,000 nodes of size 1, all kinds can share, the size limit is n, and there's no value limit. The edges are i→i+1 (cost 2) for each i below n − 1, and then i→i+n/2 (cost 1) for each i below n/2. The barriers are the chain's edges, 0 to n − 2.

**Right answer.** A stage for each node, in seconds. README.md says "Barriers cost little", and timing steps apart is a use that it gives for them. It does warn that the search for a stage in the middle can be quadratic, but not that barriers can bring that on in a graph that's otherwise quick.

**What it did.** It returned n stages after 463 seconds.

| Nodes | No barriers | 10,000 barriers, evenly along the chain | The whole chain |
|-|-|-|-|
| 50,000 | 0.03 s | | 14 s |
| 100,000 | | | 60 s |
| 250,000 | 0.1 s | 1.8 s | 463 s |

### Named gaps, for the owner to decide
README.md gives each of these, so I don't count them as bugs. Each could hurt a user.

1. **The quadratic search is reached by a training step, with no barriers.** README.md's example is contrived, and its `training` shape is quick, but one with weights and updates may not be. Every node has size 1, all kinds can share, and there's no limit that binds. There are 6L nodes, where w, f, b, g, u and s are 0, L, 2L, 3L, 4L and 5L, and the last node is the norm. The edges, in order, are:
   - For each i below L: w+i→f+i, f+i−1→f+i if i > 0, and f+i−4→f+i if i is a positive multiple of 4.
   - For each j below L, with i = L−1−j: b+j−1→b+j, w+i→b+j, b+j→g+j, f+i→g+j, g+j→u+j, w+i→u+j, and b+j−4→b+j if j is a positive multiple of 4. With gradient clipping, and j < L−1, there are then g+j→s+j, s+j→norm and norm→u+j.

   With clipping and every cost 1, it takes 17 seconds for L = 41,666 and **246 seconds** for L = 125,000, where random costs take 5. With no clipping and each edge costing `to − from`, L = 41,666 takes **78 seconds**, where random costs take 1. A size limit of 100 cures the first of those (0.2 s), but not the second (112 s).
2. **A value limit can be quadratic.** README.md's chain of 25,000 nodes whose last feeds 25,000 more took 47 seconds with a limit of 8, about as it says.
3. **A barrier doesn't round a value for all of its readers.** With 0→1 (5), 0→2 (3) and barriers [0], node 2 shares node 0's stage, so it can get the unrounded value while node 1 gets the rounded one. The ticket's case 4 asks for this.
4. **A stage of one node can be over either limit, and nothing in the plan flags it.** Three nodes that feed a fourth, with `max_values: 2`, give a stage with three reads and a write. A node of size 9 with a size limit of 8 gives a stage of size 9. A caller whose limits are the hardware's has to check each stage.
