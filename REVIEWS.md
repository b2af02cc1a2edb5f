# Reviews

## 2027-01-07, of a6c76d5
**No bug was found.**

### What was tried
- 30,000 random graphs of up to 29 nodes, against a model written in Python. They had ties, parallel edges, edges from a node to itself, required and banned edges, roots, and weights past the limit. Pauses, requests, restores and bad or failing numbers were mixed at random. All that the sampler showed matched after every call, and so did the refusals, the forests, the paths and the exact chances.
- 8 million samples with requests that depend on what's seen, with small and huge weights, finished or given up at a budget. Each edge was used as often as its chance says, within noise.
- 3.4 million forged saves with a right checksum, and a million that were cut short. None panicked, and the 24,031 that were accepted finished with forests of the right size.
- The version before requests, on the same graphs and numbers. It wrote the same saves at every pause, and was no faster on a 1000 by 1000 grid.
- Graphs of a million nodes or edges (a grid, a star, a tree, pairs, no edges, all required, all banned, all parallel), and a grid of 9 million nodes. Each took seconds at most, and a million requests took under 10 ms.
- The README's three examples in a project of their own, the demo, and several tasks that share a graph.

### For the owner to decide
None of these breaks the spec, but each could hurt a user. The README or the notes name the first three.
1. **A request can wait millions of steps for a walk that the player no longer wants.** On a 1000 by 1000 grid, request the last node, take 10,000 steps, and then request node 1002, which is next to where the tree grows from. With seeds 1 to 8, it was joined 1 to 22 million steps later, which is under a second of running, but up to 6 minutes at 1,000 steps a frame and 60 frames a second. Requested first, it took under 200 steps for six of those seeds. This is the open question in NOTES.md.
2. **Long, narrow mazes are slow, and not just chains and rings.** A 100,000 by 10 grid took 17 billion steps and 6 minutes, where a 10,000 by 100 grid took 3 seconds. A chain of 100,000 nodes took 2 minutes. The four nodes with weights 10^12, 1 and 10^12 weren't finished after a billion steps. Those last two have only one tree.
3. **The README's saving example doesn't notice damage to its generator.** One bit was flipped in each byte of paused.bin in turn. The sampler's damage was always refused. All 32 changes to the generator were accepted, and 30 of them finished with another tree, with no warning.
4. **Every `run` of a finished sampler builds the forest again,** even with a budget of 0. That's 0.1 seconds a call on a 1000 by 1000 grid, so a game that keeps calling it drops to 9 frames a second. The README only says that of the call that finishes.
5. **A budget of `Int.max_value()`, meant as "no limit", panics,** and so does a negative one. A budget or a `max_nodes` has to be from 0 to 2^56. Only their types said so, and the README now does too.

## 2027-01-07, of 0da2b38
**No bug was found.** This review looked where the one above didn't, and that one's five points still stand.

### What was tried
- Edge chances on 1,500 graphs of up to 110 nodes, with weights near 2^32, at powers of two and up to 2^58. All 95,000 matched a matrix inverse in Python (modulo 2^521 - 1), were in lowest terms, and gave the nearest float.
- A caller built as native code, a development build, JavaScript and Wasm. On 2,000 graphs with weights past 2^56, requests, and a restore at every pause, all four gave the same saves, walks, forests and chances.
- The first version (798939d) on 20,000 graphs. It gave the same forests in the same steps.
- Restoring after every step on a graph that's built afresh with another root, with requests, on 3,000 graphs. The saves and the edges never differed.
- 1000 by 1000 mazes with uneven weights, or with up to half of their doors banned. Apart from point 1 below, each took 1 to 15 seconds.
- 1.9 million samples of a 3 by 3 grid with `Random.below`. Its 192 trees came up evenly.
- A sampler kept in a game's record, copied for undo, and stopped by a CPU limit. Also 10,000 paths in a million-node maze, a required ring of a million edges, 2 million named roots, and the demo with 2,000 seeds. Ten million nodes took the README's 150 bytes each.
- `stet release` of the package and of a program that uses it, and `stet prove deps` in that program.

### For the owner to decide
1. **A few very heavy doors stall a maze for far longer than the README says.** Take a grid whose edges have weight 1, and give a random 1% of them weight 1,000,000, to mean "almost always open". The README says that heavy clusters take "about as many steps as the ratio of their weights", which is a million. A 100 by 100 grid took 479 million steps and 8 seconds, against 7 ms with even weights. A 1000 by 1000 grid **had settled no edge after 25 billion steps and 7 minutes**, when it was stopped. The ratio is paid each time a walk meets a heavy edge, and not once. It isn't counted as a bug, since these are the steps of Wilson's algorithm, which rule 11 fixes, but the README's figure misleads.
2. **Chances can be slow even for a ring or a chain.** A ring of 400 nodes with weights below 1,000 took 75 seconds, with `max_nodes` raised. Within the default limit, 1,000 separate chains of 100 nodes took 40 seconds, though every chance is 1. The README warns that the number of pieces isn't limited, but gives no time above 100 nodes.
3. **A caller that's built for Python can't pass on `Problem`.** `export fn count(n: Size) -> Size fails spanning.Problem` is refused by `--lib python`, as a type "in a private module". It builds if it catches the failure, and JavaScript and Wasm can pass it on. The README only offers the package to Stet programs.
4. **In JavaScript, a 1000 by 1000 maze takes 23 seconds,** with one save and restore, and 4.5 in Wasm. The README's "about a second" is for native code, and doesn't say so.
