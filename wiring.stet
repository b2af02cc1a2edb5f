// A graph's edges as the user gave them, with an index of the edges that meet at each node.

import graph { Network }

pub type Rule = optional | required | banned

// An edge has no direction. It's known by its number, which is its position in the list of edges.
pub data Edge { a: Int, b: Int, weight: Int = 1, rule: Rule = :optional }

internal type Wiring {
  internal readonly node_count: Size,
  internal readonly edges: List<Edge>,
  internal readonly network: Network,
}

// Returns none if an edge names a node that isn't there, or there are over 2^30 nodes or edges.
internal fn Wiring.of(node_count: Size, edges: [Edge]) -> Wiring? {
  network = try Network.undirected(node_count, edges.map(edge => (edge.a, edge.b)))
  Wiring { node_count, edges: copy edges, network }
}
