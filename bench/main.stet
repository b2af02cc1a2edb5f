// Times the package on large graphs.

import random
import spanning { Edge, Graph }
import ../tests/helpers { complete, grid, reweighted }

const million = 1_000_000

fn main() {
  var rng = random.new(1)
  sparse = List.filled_by(3 * million, _ => Edge { a: rng.below(million), b: rng.below(million) })
  time_sample("a square grid", million, grid(1000, 1000))
  time_sample("a sparse network", million, reweighted(sparse, 1000, seed: 3))
  time_sample("a complete graph", 2000, complete(List.filled(2000, 1)))
  time_sample("a line", 10_000, grid(1, 10_000))
  time_sample("no edges", million, [])

  time_chances("a square grid", 100, grid(10, 10))
  time_chances("a square grid", 400, grid(20, 20))
  huge = reweighted(complete(List.filled(100, 1)), 1 << 56, seed: 3)
  time_chances("a complete graph with huge weights", 100, huge)
}

fn time_sample(name: Str, node_count: Size, edges: [Edge]) {
  start = Clock.monotonic()
  var rng = random.new(2)
  forest = spanning.sample(Graph.new(node_count, edges), limit => rng.below(limit))
  time = Clock.monotonic() - start
  Console.print("{name}, {node_count} nodes: {forest.edges.size} edges sampled in {time}")
}

fn time_chances(name: Str, node_count: Size, edges: [Edge]) {
  start = Clock.monotonic()
  chances = spanning.edge_chances(Graph.new(node_count, edges), max_nodes: node_count)
  time = Clock.monotonic() - start
  total = chances.map(chance => chance.to_float()).sum().to_fixed(6)
  Console.print("{name}, {node_count} nodes: chances that add up to {total} in {time}")
}
