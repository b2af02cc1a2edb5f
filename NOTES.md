# Notes

## Rules that must always hold
1. Each connected piece gets one tree: every node is joined, there's no loop, and it has one fewer edge than it has nodes.
2. Every edge that I require is in the result, and none that I ban.
3. A tree's chance is proportional to the product of its edge weights, whatever I request and whenever I do.
4. Required edges that form a loop are refused, and those that don't are accepted, within the README's limit on weights.
5. Pausing, looking, saving and restoring never change the result, wherever and however often I do them, so long as any requests come after the same steps.
6. The chance that I'm told for an edge is exactly its chance of being used.
7. An edge that's shown as settled is in the finished forest, and a node that's joined stays joined. A finished sampler's settled edges are exactly its forest's, and all of its nodes are joined.
8. Once I've requested a node, no walk begins from any other until it's joined or I request another.
9. No bytes can crash restoring or what follows it, or lead to a forest that breaks rule 1 or 2.
10. Later versions read today's saves.
11. If I make no request, a graph and a list of numbers give the same forest in every version, in the same steps.
12. Once a sampler is finished, every call gives the same forest, and takes no step and no number.
13. No budget from 0 to 2^63 - 1 crashes a call.

## Other rules
- Several edges may join the same two nodes, and each counts as a different edge. Two of them that are both required are a loop.
- An edge from a node to itself is accepted and never used. If it's required, it's a loop.
- A graph with no nodes is accepted, and gives an empty forest.
- Naming two roots in one piece is refused, but naming the same root twice is the same as naming it once.
- A banned or required edge's weight has no effect, but still has to be at least 1.
- A step that failed isn't counted, and nor is its number. `sample` asks for no number once its forest is finished.
- The settled edges are the required ones in ascending order, and then the others as they were attached.
- Looking, checking whether a node is joined and requesting take no step and no number. Their time depends only on how much they return.
- A node that isn't in the graph is never joined, and a request for it changes nothing.
- A requested node gets no walk of its own if the walk that's under way joins it first. Either way, it's still passed over in its turn, and turning to it or back isn't a step.
- The same graph, numbers, requests and count of steps give the same save, byte for byte.
- Saving and restoring take time in proportion to the graph's size, however many steps were taken. A sampler that's restored as finished builds its forest in its first call.
- For restoring, an edge that's listed as 1-0 in place of 0-1 makes another graph.
- A forged save whose edges break the graph's rules is refused as damaged.
- The counts of steps and numbers stop at 2^63 - 1, which only a forged save can reach.
