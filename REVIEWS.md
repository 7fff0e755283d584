# Reviews

## 2027-01-08, at bf37735
I found no wrong plan and no panic. There's one bug, in speed.

### What I tried
All of it went through a separate program that imports the package, built with `stet build`.
- 20,000 random graphs of up to 35 nodes, against a slow model of my own. They had barriers, value limits, results, parallel edges, many ties, one-way tests of kinds, and sizes and costs from 0 to the largest Int. Every field of every plan was right, and reversing and repeating the barriers changed nothing.
- The ticket's six cases, README.md's three examples, an empty graph, an edge from a node to itself, and barriers at the ends of Int's range.
- Kinds with a float, a Set or a custom `equals` nested inside them. All are refused.
- Times for 18 shapes at 50,000 nodes, with five orders of cost, four sets of barriers, and with and without a value limit. Residual networks of 250,000 nodes with 10,000 barriers took 0.1 to 1.1 seconds, as the ticket asks.

The times below are from single runs, three at once on four cores.

### Bug: barriers turn a plan of a tenth of a second into one of eight minutes
**Input.** A chain with long skip connections, whose steps are all to be timed apart. There are n = 250,000 nodes of size 1, all kinds can share, the size limit is n, and there's no value limit. The edges are i→i+1 (cost 2) for each i below n − 1, and then i→i+n/2 (cost 1) for each i below n/2. The barriers are the chain's edges, 0 to n − 2.

**Right answer.** A stage for each node, in seconds. README.md says "Barriers cost little", and timing steps apart is a use that it gives for them. It does warn that the search for a stage in the middle can be quadratic, but not that barriers can bring that on in a graph that's otherwise quick.

**What it did.** It returned n stages after 463 seconds.

| Nodes | No barriers | 10,000 barriers, evenly along the chain | The whole chain |
|-|-|-|-|
| 50,000 | 0.03 s | | 14 s |
| 100,000 | | | 60 s |
| 250,000 | 0.1 s | 1.8 s | 463 s |

### Named gaps, for the owner to decide
README.md gives each of these, so I don't count them as bugs. Each could hurt a user.

1. **The quadratic search is reached by a training step, with no barriers.** README.md's example is contrived, and its `training` shape is quick, but one with weights and updates may not be. Every node has size 1, all kinds can share, and there's no limit that binds. There are 6L nodes, where w, f, b, g, u and s are 0, L, 2L, 3L, 4L and 5L, and the last node is the norm. The edges, in order, are:
   - For each i below L: w+i→f+i, f+i−1→f+i if i > 0, and f+i−4→f+i if i is a positive multiple of 4.
   - For each j below L, with i = L−1−j: b+j−1→b+j, w+i→b+j, b+j→g+j, f+i→g+j, g+j→u+j, w+i→u+j, and b+j−4→b+j if j is a positive multiple of 4. With gradient clipping, and j < L−1, there are then g+j→s+j, s+j→norm and norm→u+j.

   With clipping and every cost 1, it takes 17 seconds for L = 41,666 and **246 seconds** for L = 125,000, where random costs take 5. With no clipping and each edge costing `to − from`, L = 41,666 takes **78 seconds**, where random costs take 1. A size limit of 100 cures the first of those (0.2 s), but not the second (112 s).
2. **A value limit can be quadratic.** README.md's chain of 25,000 nodes whose last feeds 25,000 more took 47 seconds with a limit of 8, about as it says.
3. **A barrier doesn't round a value for all of its readers.** With 0→1 (5), 0→2 (3) and barriers [0], node 2 shares node 0's stage, so it can get the unrounded value while node 1 gets the rounded one. The ticket's case 4 asks for this.
4. **A stage of one node can be over either limit, and nothing in the plan flags it.** Three nodes that feed a fourth, with `max_values: 2`, give a stage with three reads and a write. A node of size 9 with a size limit of 8 gives a stage of size 9. A caller whose limits are the hardware's has to check each stage.

## 2027-01-08, at c9a102e
I found no new bug. The code hasn't changed since the review above, so its bug is still open. I looked where that review didn't, and didn't go through what README.md calls proved.

### What I tried
All of it went through separate programs that import the package.
- 6,000 random graphs of up to 300 nodes, with shuffled node numbers. With no barriers, every field of every plan is as it was before the ticket (f9ce62f). A second run gives the same plans, the largest value limit acts as none, results change only the writes if there's no value limit, and scaling the sizes with their limit changes only the sizes.
- Times before and after the ticket, for six shapes at 250,000 nodes, with and without a value limit. They're about the same.
- 1,500 such graphs with barriers, in a development build, and as a Python library called from four threads. The plans match the native build's, and a saving of over 64 bits reaches Python whole. JavaScript and Wasm libraries build, but I didn't run them.
- Kinds that are `()`, optionals, tuples, arrays, durations, recursive variants and Frozen values, and a plan that's computed in a `const`. An importer's `claim never panics` proves for Bool, list, record and variant kinds.
- Times for 20 shapes at 50,000 nodes, each as written, numbered backward, shuffled and with its edges reversed. They include a transformer, recurrent networks, an FFT, a stencil and a tiled Cholesky. All took about a second or less, except the first gap below.
- A million nodes, where README.md's times are about right and memory peaked at about 1 GB. A cycle of a million nodes, and a million parallel edges, repeated barriers or results.

### Named gaps, for the owner to decide
README.md says that both of these can be quadratic, so I don't count them as bugs. Times are from single runs, up to three at once on four cores.

1. **An ordinary size limit can bring on the quadratic search.** README.md warns that a value limit can slow a plan, but mentions a size limit only as a cure. The graph adds up k values one at a time, and then divides each by the total, as an unrolled softmax does. It has 3k nodes of size 1, all kinds can share, and there are no barriers. The edges, in order, are:
   - For each i below k: i→k+i, and k+i−1→k+i if i > 0.
   - For each i below k: i→2k+i and 2k−1→2k+i.

   | With k = 83,333 | No limit that binds | Size limit 16 | Value limit 8 |
   |-|-|-|-|
   | Every edge costs 1 | 0.1 s | | |
   | Edge j costs j² mod 1009 | 3 s | **109 s** | **145 s** |
   | Edges from a running sum cost 1, and the rest 2 | 36 s | 38 s | |

2. **README.md's advice for kinds that hold floats can lead to its other quadratic case.** It says to keep them in a list and use their positions as the kinds, but not to list equal ones just once. Take a chain of 250,000 nodes with equal costs and no limit that binds, whose node i has the scale i mod 3, and the test `scales[a] - scales[b] < 5.0`. With a position for each node, as fusion.tests does it, the plan takes **109 seconds**. With three positions it takes under a second.

### Limits on an importer's proofs
Neither is promised, and both are refused plainly at release, but a reader of "It ends, and doesn't panic" may expect them to work.
- README.md's kind of call can't be released from a file that says `must not panic`: "`fuse` may panic". That's so even if the calling function has `claim never panics`.
- `claim never panics` isn't proved with README.md's test, `(a, b) => can_share(layouts[a], layouts[b])`, since the two indexes aren't shown to be in range. It proves with `layouts.get(a)` and `layouts.get(b)`.
