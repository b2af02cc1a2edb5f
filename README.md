# spanning
A Stet package that connects every node of a weighted graph with a random loop-free set of edges, by Wilson's algorithm. A tree's chance is proportional to the product of its edge weights. You can require or ban edges, pause at a step budget, watch or save a paused sample, say which node is joined next, and get the exact chance that each edge is used.

Add it with `stet add PATH/TO/THIS/FOLDER you/spanning`.

```stet
import random
import you/spanning { Edge, Graph, Sampler }

fn main() {
  // Nodes are numbered from 0, and an edge is known by its position in the list.
  graph = Graph.new(4, [
    Edge { a: 0, b: 1, rule: :required },
    Edge { a: 1, b: 2, weight: 3 },
    Edge { a: 2, b: 3 },
    Edge { a: 3, b: 0 },
    Edge { a: 0, b: 2, rule: :banned },
  ])

  var rng = random.new(7), sampler = Sampler.new(graph)
  for _ in 0..1000 {
    // Take five steps. If they aren't enough, the next call carries on.
    tree = sampler.run(5, limit => rng.below(limit)) else continue
    Console.print("{tree.edges}")  // [0, 1, 2]
    break
  }

  Console.print("{spanning.edge_chances(graph)}")  // [1, 6/7, 4/7, 4/7, 0]
}
```
demo/main.stet draws a maze half made, with its walk marked, and then solves it. Build it with `stet build demo/main.stet -o tmp/demo`, and run `tmp/demo`, with a seed if you like.

| Call | What it does |
|-|-|
| `Graph.new(node_count, edges, roots = [])` | Checks a graph, or fails with a `Problem`. If required edges form a loop, it lists them. A piece's root is the one that you name, or else its lowest node. |
| `Sampler.new(graph)` | Starts a sample. Any number of samplers can share a graph. |
| `sampler.run(budget, below)` | Takes up to `budget` steps, and returns the `Forest`, or none if it paused. |
| `sampler.is_done()` | Whether it's finished, so that `run` returns the forest with any budget. |
| `sampler.progress()` | The counts of `steps`, `numbers_used` and `settled_edges`, and the `total_edges` that the forest will have. |
| `sampler.settled(after = 0)` | The edges that are sure to be in the forest, leaving out the first `after`. The required ones come first, in ascending order, and then the others as they were attached. |
| `sampler.walk()` | The edges that the present walk has crossed and that aren't yet erased or attached, in the order crossed. |
| `sampler.is_joined(node)` | Whether the node's tree grows from it, or settled edges lead from it to the node that its tree grows from. It's false for a node that isn't in the graph. |
| `sampler.request(node)` | Has the node joined ahead of those that are waiting for their turn. It fails with `UnknownNode` if the node isn't in the graph. |
| `sampler.save()` | The sampler as bytes, with any request, at most 200 plus 8 for each node. |
| `Sampler.restore(bytes, graph)` | A sampler that goes on as the saved one would have. It fails with the `BadSave` `:damaged`, or else `:another_graph`. |
| `spanning.sample(graph, below)` | Returns a `Forest`, however many steps that takes. |
| `forest.edges`, `.roots`, `.places` | The edges that are used, the root of each connected piece, and each node's root, depth and link to its parent. |
| `forest.path(from, to)`, `.has_edge(number)`, `.is_tree()` | The edges between two nodes, whether an edge is used, and whether there's just one tree. |
| `spanning.edge_chances(graph, max_nodes = 100)` | Each edge's chance as an exact fraction, with `to_float()`. It fails if a piece has more than `max_nodes` nodes. |

For no limit, give `Int.max_value()` as the `budget` or as `max_nodes`.

**Random numbers** come from you. `below(limit)` has to return a number from 0 to `limit - 1`, each equally likely. If it fails, or gives a number out of range, `run` fails and the sampler can still be resumed.

**Weights** are whole numbers of at least 1, so scale fractions up. Those of the optional edges that leave a node have to add up to less than 2^63, and nodes that required edges join count as one. A graph can have up to 2^30 nodes and 2^30 edges.

**A step** is one random move, one edge attached or one node passed over. The call that finishes also builds the forest, in time proportional to the graph's size. Giving up at a budget and starting again favors no tree.

**A forest** never changes, so it's a `Frozen<PlainForest>`, and its copies share their memory. Read it as you would any record. Write `PlainForest` where Stet allows no `Frozen`: in a record pattern, as a constant's type, or in a call such as `PlainForest.path(maze, 0, 1)`.

**Looking** takes no step and no number, and its time depends only on how much it returns. The settled edges only grow at their end, so a frame can draw just `sampler.settled(after: drawn)`.

**Giving up because of what you see can favor some trees.** If you start again whenever the walk grows long, or too few edges are settled, the trees that you keep no longer have the right chances. To keep them right, finish every sample, or give up only at a number of steps that you chose beforehand.

**A save** holds neither the graph nor your random numbers. To restore it, give a graph with the same node count and an equal list of edges. Its roots may differ, and the forest then has the new ones. Saving and restoring take time in proportion to the graph's size, however many steps were taken, which is about 0.1 seconds for a 1000 by 1000 grid. Later versions will read today's saves.

**A stranger's save** is safe to restore: it's either refused, or leads to a forest that keeps every rule. But a forger can choose which forest, and what the counts say.

**Speed.** A 1000 by 1000 grid takes about a second, but heavy edges or a long, narrow shape can take far longer (see below). The chances of a 100-node piece take from 0.02 to 5 seconds, as the weights grow (bench/main.stet). `max_nodes` doesn't limit the number of pieces or edges, and with huge weights, 100,000 edges add about 6 seconds. Sampling takes about 150 bytes for each node, even one with no edges, so limit a node count that comes from outside.

## Graphs that are slow
Random walks are slow on some graphs, even if only one tree is possible, so use a budget for a graph that isn't your own. A chain or a ring of n nodes takes about n² steps, which is 3 minutes for 100,000 nodes. Requiring an edge that every tree needs saves that time, and changes no chance.

The tables below are for `random.new(1)`, and for grids whose nodes are numbered row by row, each listing its edge to the left and then its edge upward. Another seed can take several times more steps, or fewer.

**Heavy edges are paid for again and again.** Whenever a walk meets an edge that's far heavier than those around it, and isn't yet in the tree, it goes back and forth for about as many steps as the ratio of their weights. That happens at every such edge, and each time that a walk comes back to it. In a square maze whose other weights are 1, each very heavy door adds 2 to 10 times its weight in steps on average, and more in a large maze than in a small one. Even a chain of four nodes with weights 10^12, 1 and 10^12 takes hours.

| Grid | Weight of one door in 101 | Steps | Time |
|-|-:|-:|-:|
| 100 by 100, with 197 such doors | 1 | 96,662 | 2 ms |
| | 100 | 153,380 | 3 ms |
| | 10,000 | 5,138,610 | 50 ms |
| | 1,000,000 | 1,255,172,172 | 12 s |
| 1000 by 1000, with 19,783 | 100 | 30,620,556 | 0.6 s |
| | 10,000 | 1,088,296,350 | 10 s |

- **For a door that's nearly always open, use a modest weight, such as 100.** Among doors of weight 1, a lone one of weight w is open about w times in w + 1, so 100 already gives 99%.
- **For a door that's always open, use `rule: :required`.** Its two cells then count as one, so no walk lingers there. Required doors mustn't form a loop.

**Long, narrow mazes are far slower than square ones with as many cells.** One that's n cells long takes about 2n² steps on average, however narrow it is, since walks have to wander along its length to find the tree.

| Rows by columns | Cells | Steps | Time |
|-|-:|-:|-:|
| 316 by 316 | 99,856 | 1,486,262 | 30 ms |
| 10 by 10,000 | 100,000 | 68,848,380 | 1.5 s |
| 1000 by 1000 | 1,000,000 | 33,889,602 | 1 s |
| 10 by 100,000 | 1,000,000 | 17,004,890,608 | 5 minutes |

For a long level, sample short sections as separate graphs, and open one door between each and the next yourself. That rules out the mazes that cross those borders more than once.

## Running in every frame
Ask `is_done()` to find out whether a sampler is finished. It's also fine to go on calling `run`. The sampler keeps its forest, and each later call returns it in a time that doesn't depend on the graph's size. One that's restored as finished builds the forest in its first call.

```stet
import random
import you/spanning { Edge, Graph, Sampler }

fn main() {
  ring = Graph.new(10, List.filled_by(10, node => Edge { a: node, b: (node + 1) % 10 }))
  var rng = random.new(7), sampler = Sampler.new(ring), frames = 0

  while not sampler.is_done() {
    _ = sampler.run(20, limit => rng.below(limit))
    frames += 1  // A game would draw here.
  }

  tree = sampler.run(0, limit => rng.below(limit)) else panic("it's finished")
  Console.print("{tree.edges.size} edges in {frames} frames")  // 9 edges in 3 frames
}
```

## Choosing which node is joined next
Walks start from the nodes in ascending order. Between calls, you can request a node, and the next walk starts there. After that node is joined, the usual order goes on.

```stet
import random
import you/spanning { Edge, Graph, Sampler }

fn main() {
  ring = Graph.new(10, List.filled_by(10, node => Edge { a: node, b: (node + 1) % 10 }))
  var rng = random.new(7), sampler = Sampler.new(ring)

  sampler.request(8)  // A game would do this whenever the player moves.
  while not sampler.is_joined(8) { _ = sampler.run(1, limit => rng.below(limit)) }

  Console.print("{sampler.settled()}")  // [9, 8]
}
```
- **With requests, the same numbers may well give another forest.** To repeat a sample, make the same requests after the same steps. Each tree's chance stays the same, even if what you request depends on what you see.
- **A walk that's under way comes first,** until it's attached or its loops have erased all of it, since dropping it would favor some trees.
- A new request replaces the one before it, but one for a joined node changes nothing, and nor does one that's refused. Nodes that required edges join count as one.
- Checking and requesting take no step and no number, and their time doesn't depend on the graph's size. Nor is it a step to turn to the requested node, or back.
- A tree grows from its piece's heaviest node, or the lowest of those that tie, whatever its root is. A walk has to reach that tree, so an early request can take most of the sample's steps. In one 1000 by 1000 maze, the far corner took 30 million.

## Stopping in one run and finishing in another
Save your generator with the sampler. If you seeded it again instead, it would repeat numbers that the walks have used, which gives another tree and can skew the chances.

Each run of this program takes 20 steps. The last one prints the tree that a single run would have made. If your package.stet limits what the program may use, `stet needs --fix` allows its file.

```stet
import bytes { Bytes }
import crc
import io
import random
import you/spanning { BadSave, Edge, Graph, Sampler }

// One file holds both, so that a crash can't leave them out of step.
data Paused is Bytes { sampler: List<u8>, rng: random.Rng }

const file: Path = "paused.bin"

// The file begins with a checksum of all the rest.
fn write_paused(paused: Paused) {
  body = bytes.encode(paused)
  io.save(file, concat([crc.crc64(0, body).le_bytes(), body]))
}

fn read_paused() -> Paused {
  contents = io.read(file)
  checksum = contents.le64(0) else fail BadSave.damaged
  body = contents[8..]
  if crc.crc64(0, body) != checksum { fail BadSave.damaged }
  bytes.try_decode<Paused>(body) else fail BadSave.damaged
}

fn main() {
  ring = Graph.new(10, List.filled_by(10, node => Edge { a: node, b: (node + 1) % 10 }))
  var rng = random.new(7), sampler = Sampler.new(ring)
  if io.exists(file) {
    paused = read_paused()
    sampler = Sampler.restore(paused.sampler, ring)
    rng = paused.rng
  }

  tree = sampler.run(20, limit => rng.below(limit))
  write_paused(Paused { sampler: sampler.save(), rng })
  if tree is some(finished) {
    Console.print("Finished with {finished.edges}")
  } else {
    Console.print("Paused after {sampler.progress().steps} steps")
  }
}
```
Keep the file's checksum if you copy this. `restore` only checks the sampler's own bytes, so a damaged generator would otherwise give another tree, with no warning.

## How sure it is
**Proved about graphs and forests**
- Each connected piece gets one tree, which joins all of its nodes, has no loop, and has one fewer edge than it has nodes. Its root is the one that you named, or else its lowest node.
- A forest has every required edge, and no banned one.
- A graph whose required edges form a loop is refused. A graph is only ever refused for a fault that it really has, and the `Problem` names that fault.
- `path` returns the forest's edges from one node to the other, in order and passing no node twice. It returns none just when they're in different trees.

**Proved about sampling and pausing**
- A sampler takes just the steps of Wilson's algorithm, as proofs/wilson.stet writes them. Each move asks for a number below the total weight of the ways out, and each way is picked by as many numbers as its weight. Each loop is erased, and the forest is the required edges plus what the walks left.
- `run` takes exactly `budget` steps, unless it finishes or fails first. It uses each of your numbers once and in order, apart from one that's out of range. With any budget from 0 to 2^63 - 1, it always ends and never panics, so long as that's true of `below`.
- `run` and `sample` only fail if `below` fails or gives a number out of range.
- Pausing never changes the result. With the same graph and numbers and no requests, every new sampler finishes with the same forest, and so does `sample`. With requests, that holds of samplers that get the same ones after the same steps.
- Once `run` has returned a forest, every later call returns the same one, takes no step and no number, and changes nothing.
- The settled edges only grow at their end, hold no edge twice, and finish as exactly the forest's. The walk has no loop, and no required or banned edge. The counts of steps and numbers go up by just those that are taken and accepted.

**Proved about requests**
- A request is refused just when its node isn't in the graph. If it's refused or its node is joined, it changes nothing. It never changes the counts, the settled edges or the walk.
- Once a node is requested, no walk begins from any other until it's joined or another is requested. If no walk is under way, its own begins at the next step. Nothing limits how many steps it takes to be joined.
- A node that's joined stays joined, and every node of a finished sampler is joined.

**Proved about saves**
- A save is never refused on the `Graph` that its sampler was given, and the restored sampler shows all that the saved one did. Restoring it on a graph that you build again, as a later run has to, is only tested.
- Saving and restoring at every pause gives the same forest as never doing so, with or without requests.
- A save with any one byte changed is refused as damaged, on any graph.
- `restore` ends and never panics, whatever the bytes. If it accepts them, even forged ones, `run` keeps to all that's said above about trees, required and banned edges, budgets and panics.

**Where the proofs stop.** They don't show that a sample finishes, or that any chance is right. They say what happens for each list of numbers, so they use a `below` that reads from a list (proved.stet) in place of yours. They take the claims of Stet's own libraries as given, and suppose that memory doesn't run out.

**Checked on every call**
- `run` fails if a number is out of range.
- `restore` refuses a save whose edges don't make trees and a loop-free walk, or whose request is for a node that's joined or isn't there.
- Your call panics if `budget`, `max_nodes` or `after` is negative, if `node_count` isn't from 0 to 2^56, or if `path` is given a node that isn't in the forest.
- `edge_chances` would panic if one of its divisions weren't exact, or a chance came out below 0 or above 1.

**Only tested**
- A tree's chance is proportional to the product of its edge weights, which is Wilson's theorem, and giving up at a budget favors no tree. On small graphs, the tests follow every possible random number and compare the exact chances with a list of all the trees, for each number of steps up to a limit. On a graph of 100 nodes, they compare samples with Cayley's formula.
- Requests change neither of those, even if they depend on what's seen. That's tested in the same exact way on small graphs.
- `is_joined` is true just when the node's tree grows from it, or settled edges lead from it to the node that its tree grows from. Checking and requesting are quick on a large graph (test/large_maze.stet).
- A sample finishes. Some lists of numbers would keep a walk going forever.
- Running a finished sampler again is quick on a large graph, even if it was restored or you store each result (test/large_maze.stet).
- `sample` asks for no more numbers once its forest is finished.
- `total_edges` is the size of the finished forest, and looking is quick on a large graph (test/large_maze.stet).
- A save keeps to its size, and the same steps and requests give the same bytes. One that's cut short or has extra bytes is refused as damaged. Saves from the first version are still read, and a sampler with no requests still writes the same bytes.
- A save is restored on a graph that's built afresh, with any roots, and is refused on another graph. Graphs are told apart by a SHA-256 hash of their node count and edges.
- The saving example refuses its file if any one byte is changed, removed or added, or if it's cut short, and leaves the file as it was (test/readme_saving.sh).
- The rules of thumb for slow graphs, on small grids, and the tables' counts that are below 100 million (test/slow_mazes.stet). The larger counts and the times were measured by hand.
- The wording of each refusal's message.
- The edge chances are exact. That's tested against the list of all the trees, with weights right up to the limit, and against Cayley's formula at 100 nodes. `to_float` gives the nearest float, and `max_nodes` holds for every piece, and can be anything from 0 to 2^63 - 1.
- Each tree grows from its piece's heaviest node, and the choice of roots doesn't change the edges.
