# spanning
This Stet package connects every node of a graph with a random set of edges that has no loop, which is called a spanning tree. Use it to make a maze, or to pick a random layout for a network. It uses Wilson's algorithm, so a tree's chance is proportional to the product of its edge weights. You can require or ban edges, spread the work over a game's frames, and get the exact chance that each edge is used.

## Sampling a tree
Add the package with `stet add PATH/TO/THIS/FOLDER you/spanning`. This program builds a graph and samples a tree of it, and prints what its comments show.

```stet
import random
import you/spanning { Edge, Graph }

fn main() {
  // Nodes are numbered from 0, and an edge is known by its position in the list.
  graph = Graph.new(4, [
    Edge { a: 0, b: 1, rule: :required },
    Edge { a: 1, b: 2, weight: 3 },
    Edge { a: 2, b: 3 },
    Edge { a: 3, b: 0 },
    Edge { a: 0, b: 2, rule: :banned },
  ])

  var rng = random.new(7)
  tree = spanning.sample(graph, limit => rng.below(limit))
  Console.print("{tree.edges}")  // [0, 1, 2]
  Console.print("{spanning.edge_chances(graph)}")  // [1, 6/7, 4/7, 4/7, 0]
}
```
An edge is optional and has a weight of 1 unless you say otherwise. Weights are whole numbers of at least 1, so scale fractions up.

The random numbers come from the function that you pass, which is called `below`. `below(limit)` has to return a number from 0 to `limit - 1`, each equally likely.

A *piece* is a largest set of nodes that can reach each other without using a banned edge. Each piece gets its own tree, so the result is called a `Forest`. A tree's root is the node that you name, or else its lowest.

| Call | What it does |
|-|-|
| `Graph.new(node_count, edges, roots = [])` | Checks a graph, or fails with a `Problem`. If required edges form a loop, it lists them. |
| `spanning.sample(graph, below)` | Returns a `Forest`, however long that takes. |
| `forest.edges`, `.roots`, `.places` | Hold the edges that are used, the roots, and each node's root, depth and link to its parent. |
| `forest.path(from, to)` | Returns the edges between two nodes, or none if they're in different trees. |
| `forest.has_edge(number)`, `.is_tree()` | Say whether an edge is used, and whether there's just one tree. |
| `spanning.edge_chances(graph, max_nodes = 100)` | Returns each edge's chance as an exact fraction, which has `to_float()`. It fails if a piece has more than `max_nodes` nodes. |

To see a maze half made and then solved, run `stet build demo/main.stet -o tmp/demo` and then `tmp/demo`, with a seed if you like.

## Running in every frame
The algorithm takes random walks, erases their loops, and attaches what remains to the tree. A `Sampler` does that a few steps at a time, and pausing never changes the result. A *step* is one random move, one edge attached or one node passed over.

```stet
import random
import you/spanning { Edge, Graph, Sampler }

fn main() {
  ring = Graph.new(10, List.filled_by(10, node => Edge { a: node, b: (node + 1) % 10 }))
  var rng = random.new(7), sampler = Sampler.new(ring), frames = 0

  while not sampler.is_done() {
    _ = sampler.run(20, limit => rng.below(limit))
    frames += 1  // A game would draw here.
  }

  tree = sampler.run(0, limit => rng.below(limit)) else panic("it's finished")
  Console.print("{tree.edges.size} edges in {frames} frames")  // 9 edges in 3 frames
}
```

| Call | What it does |
|-|-|
| `Sampler.new(graph)` | Starts a sample. Any number of samplers can share a graph. |
| `sampler.run(budget, below)` | Takes up to `budget` steps, and returns the `Forest`, or none if it paused. It fails if `below` fails or gives a number out of range, and can then be resumed. |
| `sampler.is_done()` | Says whether it's finished. |
| `sampler.progress()` | Counts the `steps`, `numbers_used` and `settled_edges`, and the forest's `total_edges`. |
| `sampler.settled(after = 0)` | Returns the edges that are sure to be in the forest, leaving out the first `after`. The list only grows at its end, so a frame can draw just what's new. |
| `sampler.walk()` | Returns the present walk's edges that aren't yet erased or attached, in the order crossed. |

The call that finishes also builds the forest, in time proportional to the graph's size, and later calls return it at once.

**Giving up because of what you see can favor some trees.** If you start again whenever the walk grows long, or too few edges are settled, the trees that you keep no longer have the right chances. Finish every sample, or give up only at a number of steps that you chose beforehand.

## Choosing which node is joined next
Whatever its root is, a tree grows from its piece's *heaviest node*, which is the one whose optional edges to other nodes weigh the most in total. Nodes that required edges join count as one node, and a tie goes to the lowest. A node is *joined* if it's the heaviest, or if settled edges lead from it to the heaviest.

Walks start from the nodes in ascending order. If you request a node between calls, the next walk starts there. Once it's joined, the usual order goes on.

```stet
import random
import you/spanning { Edge, Graph, Sampler }

fn main() {
  ring = Graph.new(10, List.filled_by(10, node => Edge { a: node, b: (node + 1) % 10 }))
  var rng = random.new(7), sampler = Sampler.new(ring)

  sampler.request(8)  // A game would do this whenever the player moves.
  while not sampler.is_joined(8) { _ = sampler.run(1, limit => rng.below(limit)) }

  Console.print("{sampler.settled()}")  // [9, 8]
}
```
A new request replaces the one before it, but one for a joined node changes nothing. A node that isn't in the graph is refused with `UnknownNode`.

- **With requests, the same numbers may well give another forest.** To repeat a sample, make the same requests after the same steps. Each tree's chance stays the same, even if what you request depends on what you see.
- **A walk that's under way comes first,** until it's attached or its loops have erased all of it, since dropping it would favor some trees.
- **An early request can take most of the sample's steps,** since its walk has to find a tree that's still small. In one 1000 by 1000 maze, the far corner took 30 million.

## Stopping in one run and finishing in another
`sampler.save()` returns at most 200 bytes plus 8 for each node, which hold any request, but neither the graph nor your random numbers. `Sampler.restore(bytes, graph)` needs a graph with the same node count and an equal list of edges, and takes its roots from that graph. It fails with the `BadSave` `:damaged`, or else `:another_graph`. Later versions will read today's saves.

**Save your generator with the sampler.** If you seeded it again instead, it would repeat numbers that the walks have used, which gives another tree and can skew the chances.

Each run of this program takes 20 steps. The last one prints the tree that a single run would have made. If your package.stet limits what the program may use, `stet needs --fix` allows its file.

```stet
import bytes { Bytes }
import crc
import io
import random
import you/spanning { BadSave, Edge, Graph, Sampler }

// One file holds both, so that a crash can't leave them out of step.
data Paused is Bytes { sampler: List<u8>, rng: random.Rng }

const file: Path = "paused.bin"

// The file begins with a checksum of all the rest.
fn write_paused(paused: Paused) {
  body = bytes.encode(paused)
  io.save(file, concat([crc.crc64(0, body).le_bytes(), body]))
}

fn read_paused() -> Paused {
  contents = io.read(file)
  checksum = contents.le64(0) else fail BadSave.damaged
  body = contents[8..]
  if crc.crc64(0, body) != checksum { fail BadSave.damaged }
  bytes.try_decode<Paused>(body) else fail BadSave.damaged
}

fn main() {
  ring = Graph.new(10, List.filled_by(10, node => Edge { a: node, b: (node + 1) % 10 }))
  var rng = random.new(7), sampler = Sampler.new(ring)
  if io.exists(file) {
    paused = read_paused()
    sampler = Sampler.restore(paused.sampler, ring)
    rng = paused.rng
  }

  tree = sampler.run(20, limit => rng.below(limit))
  write_paused(Paused { sampler: sampler.save(), rng })
  if tree is some(finished) {
    Console.print("Finished with {finished.edges}")
  } else {
    Console.print("Paused after {sampler.progress().steps} steps")
  }
}
```
**Keep the file's checksum if you copy this.** `restore` only checks the sampler's own bytes, so a damaged generator would otherwise give another tree, with no warning.

**A stranger's save is safe to restore,** since it's either refused or leads to a forest that keeps every rule. But a forger can choose which forest, and what the counts say.

## Speed
All the times here are for native code, and JavaScript and Wasm are slower. A 1000 by 1000 grid takes about a second to sample, and 0.1 seconds to save and restore. The chances of a 100-node piece take from 0.02 to 5 seconds, as the weights grow (bench/main.stet). `max_nodes` doesn't limit the number of pieces or edges, and with huge weights, 100,000 edges add about 6 seconds.

**Random walks are slow on some graphs,** even if only one tree is possible, so use a budget for a graph that isn't your own. A chain or a ring of n nodes takes about n² steps, which is 3 minutes for 100,000 nodes. Requiring an edge that every tree needs saves that time, and changes no chance.

The tables below are for `random.new(1)`, and for grids whose nodes are numbered row by row, each listing its edge to the left and then its edge upward. Another seed can take several times more steps, or fewer.

**Heavy edges are paid for again and again.** Each time that a walk meets an edge that's far heavier than those around it, and isn't yet in the tree, it goes back and forth for about as many steps as the ratio of their weights. In a square maze whose other weights are 1, each very heavy door adds 2 to 10 times its weight in steps on average, and more in a large maze than in a small one. Even a chain of four nodes with weights 10^12, 1 and 10^12 takes hours.

| Grid | Weight of one door in 101 | Steps | Time |
|-|-:|-:|-:|
| 100 by 100, with 197 such doors | 1 | 96,662 | 2 ms |
| | 100 | 153,380 | 3 ms |
| | 10,000 | 5,138,610 | 50 ms |
| | 1,000,000 | 1,255,172,172 | 12 s |
| 1000 by 1000, with 19,783 | 100 | 30,620,556 | 0.6 s |
| | 10,000 | 1,088,296,350 | 10 s |

- **For a door that's nearly always open, use a modest weight, such as 100.** Among doors of weight 1, a lone one of weight w is open about w times in w + 1, so 100 already gives 99%.
- **For a door that's always open, use `rule: :required`.** Its two cells then count as one, so no walk lingers there. Required doors mustn't form a loop.

**Long, narrow mazes are far slower than square ones with as many cells.** One that's n cells long takes about 2n² steps on average, however narrow it is, since walks have to wander along its length to find the tree.

| Rows by columns | Cells | Steps | Time |
|-|-:|-:|-:|
| 316 by 316 | 99,856 | 1,486,262 | 30 ms |
| 10 by 10,000 | 100,000 | 68,848,380 | 1.5 s |
| 1000 by 1000 | 1,000,000 | 33,889,602 | 1 s |
| 10 by 100,000 | 1,000,000 | 17,004,890,608 | 5 minutes |

For a long level, sample short sections as separate graphs, and open one door between each and the next yourself. That rules out the mazes that cross those borders more than once.

## Limits
- A graph can have up to 2^30 nodes and 2^30 edges. Sampling takes about 150 bytes for each node, even one with no edges, so limit a node count that comes from outside.
- The weights of the optional edges that leave a node have to add up to less than 2^63. Here and in `max_nodes`, nodes that required edges join count as one.
- For no limit, give `Int.max_value()` as the `budget` or as `max_nodes`.
- Your call panics if `budget`, `max_nodes` or `after` is negative, if `node_count` isn't from 0 to 2^56, or if `path` is given a node that isn't in the forest.
- A `Forest` is a `Frozen<PlainForest>`, so its copies share their memory. Write `PlainForest` in a record pattern, as a constant's type, or in a call such as `PlainForest.path(maze, 0, 1)`.

## What is proved
- Each piece gets one tree, with the right root, no loop, every required edge and no banned one. It joins all of the piece's nodes, with one fewer edge than there are nodes. `path` returns the tree's way between two nodes.
- A graph whose required edges form a loop is refused, and a graph is only ever refused for a fault that it really has.
- A sampler takes just the steps of Wilson's algorithm, as proofs/wilson.stet writes them. Each way out of a node is picked by as many numbers as its weight.
- `run` takes exactly `budget` steps, unless it finishes or fails first. It only fails if `below` fails or gives a number out of range. With a budget of 0 or more, it ends and never panics, so long as that's true of `below`.
- Pausing, saving and restoring never change the result, given the same numbers, and the same requests after the same steps. A finished sampler always returns the same forest.
- The settled edges only grow, and finish as exactly the forest's. A joined node stays joined.
- Once a node is requested, no walk begins from any other until it's joined or another is requested.
- A save is never refused on the `Graph` that its sampler was given, and one with any one byte changed always is.
- No bytes can make `restore` panic, or lead to a forest that breaks the first rule in this list. That holds because a save's edges are checked on every call.

The proofs say what happens for each list of numbers, so they use a `below` that reads from a list (proved.stet). They take the claims of Stet's own libraries as given, and suppose that memory doesn't run out.

## What is only tested
- A tree's chance is proportional to the product of its weights, and neither requests nor giving up at a budget changes that. On small graphs, the tests follow every possible random number, up to a limit on steps, and compare the exact chances with a list of all the trees.
- The edge chances are exact, and `to_float` gives the nearest float. They're compared with that list, and with Cayley's formula at 100 nodes.
- A sample finishes. Some lists of numbers would keep a walk going forever.
- A tree grows from its heaviest node, `is_joined` means what's said above, and the choice of roots doesn't change the edges.
- A save keeps to its size, and is restored on a graph that's built afresh. It's refused on another graph, or if it's cut short or lengthened. Earlier versions' saves are still read.
- Looking at a sampler, requesting a node and running a finished sampler are quick on a large graph.
- The examples work as shown, and `total_edges`, `max_nodes` and the refusals' messages are right.
- The rules of thumb for slow graphs hold on small grids, and the tables' counts below 100 million are right. The larger counts and the times were measured by hand.
