# Notes

## Rules that must always hold
1. I can run the stages, and the nodes in each, in the order given. Nothing waits for something later, so stages never wait on each other.
2. Each of my nodes is in exactly one stage.
3. No stage of several nodes is over my size limit.
4. No stage has two nodes whose kinds my test keeps apart.
5. The saving that I'm told of is the total cost of the edges inside stages.
6. Every edge between two stages is an output of one and an input of the other, and has a reason that's true of those stages.
7. Each merge is across the costliest edge that can be fused at that point, and merging goes on until there's none.
8. If my input is valid, I get a plan. If it isn't, I'm told of a fault that it really has.
9. No stage of several nodes reads and writes more values than my value limit.
10. If I run the stages in order, give each only its reads and keep only its writes, every node has the values that it needs and I end with every result. Nothing is read or written without need.
11. Every edge that I mark as a barrier is listed as unfused, and its cost is never in the saving.

## Other rules
- The same arguments always give the same plan.
- If several stages have to run between two others, a reason may name any of them.
- A node that's over the size limit by itself is no error, and gets a stage of its own.
- A node that's over the value limit by itself is no error. It stays alone, unless a merge gives a stage that's within the limit.
- The test of kinds is about a whole stage. Every two nodes in it have to pass, in both orders, even if they're of the same kind.
- A kind that holds a float, a Map or a Set, or has its own `equals`, doesn't compile.
- A refused edge is tried again. Once the steps in the middle have joined one of its ends, or its count of values has fallen to the limit, it goes ahead of every cheaper edge.
- Each merge has to fit the value limit by itself, even if a later one would bring the count back down.
- Several edges between two groups are each ranked by their own cost, though a merge saves them all.
- A stage's inputs and outputs are edges, in the order that they were given. Its reads and writes are values, in rising order. A node that feeds three nodes in other stages makes three outputs and one write.
- With no value limit, the results that I name change only the stages' writes.
- Two groups with a barrier between them never merge, even across another edge. That edge is unfused too, and its reason names the barrier.
- The order of my barriers, and any repeats, don't change the plan.
- If the input has several faults, the first one is reported, in this order: the size limit, the nodes, the edges, the graph's size, a cycle, the value limit, the results, the barriers. An edge that dangles and has a negative cost is reported as dangling.
