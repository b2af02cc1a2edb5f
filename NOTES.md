# Notes

## Open questions about the spec
- **Is it acceptable that three uses of the name `Forest` have to become `PlainForest`?** A forest can only be returned again in a fixed time if its copies share their memory, so `Forest` is a `Frozen`. Programs that read, compare, store or pass forests build unchanged. But Stet doesn't allow that name in a record pattern, as a constant's type, or in a call such as `Forest.path(maze, 0, 1)`. Sharing only its lists would break `forest.edges == [0, 1]`, and lending the sampler's own forest would let a caller replace it, against rules 1, 2 and 14.

## Rules that must always hold
1. Each connected piece gets one tree: every node is joined, there's no loop, and it has one fewer edge than it has nodes.
2. Every edge that I require is in the result, and none that I ban.
3. A tree's chance is proportional to the product of its edge weights, whatever I request and whenever I do.
4. Required edges that form a loop are refused, and those that don't are accepted, within the README's limit on weights.
5. Pausing never changes the result, wherever and however often I pause, so long as any requests come after the same steps.
6. The chance that I'm told for an edge is exactly its chance of being used.
7. Looking, saving and restoring never change the result, wherever and however often I do them.
8. An edge that's shown as settled is in the finished forest, and a finished sampler's settled edges are exactly its forest's.
9. No bytes can crash restoring or what follows it, or lead to a forest that has a loop, leaves a piece unjoined, lacks a required edge or uses a banned one.
10. Later versions read today's saves.
11. If I make no request, a graph and a list of numbers give the same forest in every version, in the same steps.
12. Once I've requested a node, no walk begins from any other until it's joined or I request another.
13. A node that's joined stays joined, and every node of a finished sampler is joined.
14. Once a sampler is finished, every call gives the same forest, and takes no step and no number.
15. No budget from 0 to 2^63 - 1 crashes a call.

## Other rules
- Several edges may join the same two nodes, and each counts as a different edge. Two of them that are both required are a loop.
- An edge from a node to itself is accepted and never used. If it's required, it's a loop.
- A graph with no nodes is accepted, and gives an empty forest.
- Naming the same root twice is the same as naming it once.
- A banned or required edge's weight has no effect, but still has to be at least 1.
- Banned edges may cut the graph apart. The connected pieces are those that remain without them.
- Naming two roots in one piece is refused.
- Any sampler tells me its steps, the numbers that it has used, its settled edges, how many edges its forest will have, and its walk. A step that failed isn't counted. Looking takes no step and no number, and its time depends only on how much it returns.
- The settled edges are the required ones in ascending order, then the others as they were attached. The walk is the edges that are crossed and not yet erased or attached, in the order crossed.
- A node is joined if its tree grows from it, or if settled edges lead from it to the node that its tree grows from. That's its piece's heaviest node, or the lowest of those that tie, and needn't be its root.
- A requested node is joined by a walk from it, ahead of the nodes that are waiting for their turn, unless the walk that's under way joins it first. Then the usual order goes on. Nodes that required edges join count as one.
- A request waits for the walk that's under way, until that's attached or its loops have erased all of it.
- A new request replaces the one before it, but a request for a joined node changes nothing.
- A node that isn't in the graph is never joined. A request for it is refused, and changes nothing.
- Checking and requesting take no step and no number, and their time doesn't depend on the graph's size. Turning to a requested node or back isn't a step, and every node is still passed over in its turn.
- A save holds the request, and takes at most 200 bytes plus 8 for each node. The same graph, numbers, requests and count of steps give the same bytes.
- Restoring repeats no walk, and takes its roots from the graph that it's given. It refuses damaged bytes first, and then a save whose node count or list of edges differs. An edge that's listed as 1-0 in place of 0-1 makes another graph.
- A forged save whose edges break the graph's rules is refused as damaged.
- The counts of steps and numbers stop at 2^63 - 1, which only a forged save can reach.
