# Notes

## Open questions about the spec
- **Does a sample have to finish quickly on every graph?** Here it doesn't, since the spec asks for Wilson's walks and gives a budget to stop them. Long chains, and heavy clusters joined by light edges, can take minutes or hours (README.md, Speed). Treating each edge that every tree needs as required would cure chains, but not rings or clusters with two links, and would change the tree that a seed gives. A full cure needs another algorithm.
- **Does the budget have to cover building the result?** Here it only covers the walks. The call that finishes, and any call after it, builds the forest in one go, which takes about 0.1 seconds for a million nodes. Counting that as steps would keep every call short.
- **May a weight be 0, or a fraction?** Here it's a whole number of at least 1. That keeps every chance exact. A weight of 0 is refused, since if that edge were the only way across, every tree would have a chance of 0. To leave an edge out, ban it. A banned or required edge's weight has no effect, but still has to be at least 1. Such an edge could be accepted with any weight instead.
- **How large may weights be?** Those that leave a node, or nodes that required edges join, have to add up to less than 2^63, so that one random Int picks a move. So requiring an edge can push a graph over the limit. Lifting it would take several numbers for one move.
- **What if banned edges cut the graph apart?** That isn't an error. The connected pieces are those that remain without the banned edges, and each gets a tree.
- **Can a piece have several roots?** No, since the spec gives each piece one fewer edge than it has nodes. The user may name one root for each piece.
- **How small is a "small graph"?** By default, edge chances are worked out for pieces of up to 100 nodes. The caller can raise that.

## Rules that must always hold
1. Each connected piece gets one tree: every node is joined, there's no loop, and it has one fewer edge than it has nodes.
2. Every edge that I require is in the result, and none that I ban.
3. A tree's chance is proportional to the product of its edge weights.
4. Required edges that form a loop are refused, and those that don't are accepted, within the README's limit on weights.
5. Pausing never changes the result, wherever and however often I pause.
6. The chance that I'm told for an edge is exactly its chance of being used.

## Other rules
- Several edges may join the same two nodes, and each counts as a different edge. Two of them that are both required are a loop.
- An edge from a node to itself is accepted and never used. If it's required, it's a loop.
- A graph with no nodes is accepted, and gives an empty forest.
- Naming the same root twice is the same as naming it once.
