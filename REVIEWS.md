# Reviews

## 2027-01-07, of a6c76d5
**No bug was found.**

### What was tried
- 30,000 random graphs of up to 29 nodes, against a model written in Python. They had ties, parallel edges, edges from a node to itself, required and banned edges, roots, and weights past the limit. Pauses, requests, restores and bad or failing numbers were mixed at random. All that the sampler showed matched after every call, and so did the refusals, the forests, the paths and the exact chances.
- 8 million samples with requests that depend on what's seen, with small and huge weights, finished or given up at a budget. Each edge was used as often as its chance says, within noise.
- 3.4 million forged saves with a right checksum, and a million that were cut short. None panicked, and the 24,031 that were accepted finished with forests of the right size.
- The version before requests, on the same graphs and numbers. It wrote the same saves at every pause, and was no faster on a 1000 by 1000 grid.
- Graphs of a million nodes or edges (a grid, a star, a tree, pairs, no edges, all required, all banned, all parallel), and a grid of 9 million nodes. Each took seconds at most, and a million requests took under 10 ms.
- The README's three examples in a project of their own, the demo, and several tasks that share a graph.

### For the owner to decide
None of these breaks the spec, but each could hurt a user. The README or the notes name the first three.
1. **A request can wait millions of steps for a walk that the player no longer wants.** On a 1000 by 1000 grid, request the last node, take 10,000 steps, and then request node 1002, which is next to where the tree grows from. With seeds 1 to 8, it was joined 1 to 22 million steps later, which is under a second of running, but up to 6 minutes at 1,000 steps a frame and 60 frames a second. Requested first, it took under 200 steps for six of those seeds. This is the open question in NOTES.md.
2. **Long, narrow mazes are slow, and not just chains and rings.** A 100,000 by 10 grid took 17 billion steps and 6 minutes, where a 10,000 by 100 grid took 3 seconds. A chain of 100,000 nodes took 2 minutes. The four nodes with weights 10^12, 1 and 10^12 weren't finished after a billion steps. Those last two have only one tree.
3. **The README's saving example doesn't notice damage to its generator.** One bit was flipped in each byte of paused.bin in turn. The sampler's damage was always refused. All 32 changes to the generator were accepted, and 30 of them finished with another tree, with no warning.
4. **Every `run` of a finished sampler builds the forest again,** even with a budget of 0. That's 0.1 seconds a call on a 1000 by 1000 grid, so a game that keeps calling it drops to 9 frames a second. The README only says that of the call that finishes.
5. **A budget of `Int.max_value()`, meant as "no limit", panics,** and so does a negative one. A budget or a `max_nodes` has to be from 0 to 2^56. Only their types said so, and the README now does too.
