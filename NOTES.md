# Notes

## Open questions about the spec
- **May a weight be 0, or a fraction?** Here it's a whole number of at least 1. That keeps every chance exact. A weight of 0 is refused, since if that edge were the only way across, every tree would have a chance of 0. To leave an edge out, ban it.
- **What if banned edges cut the graph apart?** That isn't an error. The connected pieces are those that remain without the banned edges, and each gets a tree.
- **Can a piece have several roots?** No, since the spec gives each piece one fewer edge than it has nodes. The user may name one root for each piece.
- **How small is a "small graph"?** By default, edge chances are worked out for pieces of up to 100 nodes. The caller can raise that.

## Rules that must always hold
1. Each connected piece gets one tree: every node is joined, there's no loop, and it has one fewer edge than it has nodes.
2. Every edge that I require is in the result, and none that I ban.
3. A tree's chance is proportional to the product of its edge weights.
4. Required edges that form a loop are refused, and those that don't are accepted, within the README's limit on weights.
5. Pausing never changes the result, wherever and however often I pause.
6. The chance that I'm told for an edge is exactly its chance of being used.

## Other rules
- Several edges may join the same two nodes, and each counts as a different edge. Two of them that are both required are a loop.
- An edge from a node to itself is accepted and never used. If it's required, it's a loop.
- A graph with no nodes is accepted, and gives an empty forest.
- The weight of a required or banned edge has no effect, but still has to be at least 1.
- Naming the same root twice is the same as naming it once.
