// What the tests share with the scripts in test/ and the benchmark, which can't import a .tests
// file.

import random
import spanning { Edge }

// Nodes are numbered row by row, and each lists its edge to the left and then its edge upward.
pub fn grid(rows: Size, columns: Size) -> List<Edge> {
  var edges = List<Edge>()
  for node in 0..rows * columns {
    if node % columns > 0 { edges.push(Edge { a: node - 1, b: node }) }
    if node >= columns { edges.push(Edge { a: node - columns, b: node }) }
  }

  edges
}

// A complete graph in which an edge's weight is the product of its ends' sizes. By the weighted
// form of Cayley's formula, an edge's chance is then its ends' share of all the sizes.
pub fn complete(sizes: [Int]) -> List<Edge> {
  var edges = List<Edge>()
  for a, size in sizes {
    for b in 0..a { edges.push(Edge { a, b, weight: size * sizes[b] }) }
  }

  edges
}

pub fn reweighted(edges: [Edge], heaviest: Int, seed: Int) -> List<Edge> {
  var rng = random.new(seed)
  edges.map(edge => Edge { ..edge, weight: rng.between(1, heaviest) })
}

// A `below` fails with this when it's asked for a number that it doesn't have.
pub data Asked { limit: Int }
