# Notes

## Rules that must always hold
1. I can run the stages, and the nodes in each, in the order given. Nothing waits for something later, so stages never wait on each other.
2. Each of my nodes is in exactly one stage.
3. No stage of several nodes is over my size limit, or reads and writes more values than my value limit.
4. No stage has two nodes whose kinds my test keeps apart, or both ends of an edge that I mark as a barrier.
5. The saving that I'm told of is the total cost of the edges inside stages.
6. Every edge between two stages is an output of one and an input of the other, and is listed as unfused, with a reason that's true of those stages.
7. Each merge is across the costliest edge that can be fused at that point, even if it was refused before, and merging goes on until there's none.
8. If my input is valid, I get a plan. If it isn't, I'm told of a fault that it really has.
9. If I run the stages in order, give each only its reads and keep only its writes, every node has the values that it needs and I end with every result. Nothing is read or written without need.

## Other rules
- The same arguments always give the same plan, and the order of my barriers and any repeats among them don't change it.
- If several stages have to run between two others, a reason may name any of them.
- An edge that dangles and has a negative cost is reported as dangling.
