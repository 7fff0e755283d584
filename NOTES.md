# Notes

## Open questions
SPEC.md is silent on these. Each has the answer that the package gives today.

- **Is a node that's over the size limit by itself an error?** No. The limit is on merges, so that node gets a stage of its own.
- **Is the test of kinds about neighbors, or about a whole stage?** A whole stage. Every two nodes in it have to pass, in both orders, even if they're of the same kind. So the test can't say "a map may follow a reduce, but not come before one".
- **May a kind hold a float, a Map or a Set, or have its own `equals`?** No, it doesn't compile, and README.md gives a way around that. Only one node of each kind is tested, and equal values of those types can differ, which would break rule 4. The alternative is to take any type and test every pair of nodes, so that a stage of a million nodes would take minutes in place of seconds.
- **Is a refused edge tried again?** Yes. Once the steps in the middle have joined one of its ends, it goes ahead of every cheaper edge.
- **Do several edges between two groups count as one costlier edge?** No. Each is ranked by its own cost, though a merge saves them all.
- **Are a stage's inputs and outputs edges or values?** Edges, since those have the costs. A node that feeds three nodes in other stages makes three outputs.

## Rules that must always hold
1. I can run the stages, and the nodes in each, in the order given. Nothing waits for something later, so stages never wait on each other.
2. Each of my nodes is in exactly one stage.
3. No stage of several nodes is over my size limit.
4. No stage has two nodes whose kinds my test keeps apart.
5. The saving that I'm told of is the total cost of the edges inside stages.
6. Every edge between two stages is an output of one and an input of the other, and has a reason that's true of those stages.
7. Each merge is across the costliest edge that can be fused at that point, and merging goes on until there's none.
8. If my input is valid, I get a plan. If it isn't, I'm told of a fault that it really has.

## Other rules
- The same arguments always give the same plan.
- A stage's inputs and outputs are in the order that the edges were given.
- If the input has several faults, the first one is reported, in this order: the limit, the nodes, the edges, the graph's size, a cycle. An edge that dangles and has a negative cost is reported as dangling.
