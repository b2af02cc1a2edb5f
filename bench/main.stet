// Times the package on large graphs.

import random
import spanning { Edge, Graph }

const million = 1_000_000

fn main() {
  var rng = random.new(1)
  sparse = List.filled_by(3 * million, _ => Edge { a: rng.below(million), b: rng.below(million) })
  time_sample("a square grid", million, grid(1000, 1000))
  time_sample("a sparse network", million, with_weights(sparse, 1000))
  time_sample("a complete graph", 2000, complete(2000))
  time_sample("a line", 10_000, grid(10_000, 1))
  time_sample("no edges", million, [])

  time_chances("a square grid", 100, grid(10, 10))
  time_chances("a square grid", 400, grid(20, 20))
  time_chances("a complete graph with huge weights", 100, with_weights(complete(100), 1 << 56))
}

fn time_sample(name: Str, node_count: Size, edges: [Edge]) {
  start = Clock.monotonic()
  var rng = random.new(2)
  forest = spanning.sample(Graph.new(node_count, edges), limit => rng.below(limit))
  time = Clock.monotonic() - start
  Console.print("{name}, {node_count} nodes: {forest.edges.size} edges sampled in {time}")
}

fn time_chances(name: Str, node_count: Size, edges: [Edge]) {
  start = Clock.monotonic()
  chances = spanning.edge_chances(Graph.new(node_count, edges), max_nodes: node_count)
  time = Clock.monotonic() - start
  total = chances.map(chance => chance.to_float()).sum().to_fixed(6)
  Console.print("{name}, {node_count} nodes: chances that add up to {total} in {time}")
}

fn with_weights(edges: [Edge], heaviest: Int) -> List<Edge> {
  var rng = random.new(3)
  edges.map(edge => Edge { ..edge, weight: rng.between(1, heaviest) })
}

fn grid(width: Size, height: Size) -> List<Edge> {
  var edges = List<Edge>()
  for node in 0..width * height {
    if node % width > 0 { edges.push(Edge { a: node - 1, b: node }) }
    if node >= width { edges.push(Edge { a: node - width, b: node }) }
  }

  edges
}

fn complete(node_count: Size) -> List<Edge> {
  var edges = List<Edge>()
  for a in 0..node_count {
    for b in 0..a { edges.push(Edge { a, b }) }
  }

  edges
}
