// A graph's edges as the user gave them, with an index of the edges that meet at each node.

import graph { Network }

pub type Rule = optional | required | banned

// An edge has no direction. It's known by its number, which is its position in the list of edges.
pub data Edge { a: Int, b: Int, weight: Int = 1, rule: Rule = :optional }

internal type Wiring {
  internal readonly node_count: Size,
  internal readonly edges: List<Edge>,
  internal readonly network: Network,
}
  claim @node_count <= 1 << 30 and @edges.size <= 1 << 30
  claim @network.graph.node_count == @node_count and @network.edge_count == @edges.size
  claim every edge in @edges { 0 <= edge.a < @node_count and 0 <= edge.b < @node_count }
  claim every node in 0..@node_count { is_indexed(@edges, @network, node) }

internal spec fn Edge.joins(self, one: Int, other: Int) -> Bool {
  (@a == one and @b == other) or (@a == other and @b == one)
}

// The network lists just the edges that meet at this node, each beside the node at its other end.
internal spec fn is_indexed(edges: [Edge], network: Network, node: Size) -> Bool {
  numbers = network.out_edges(node)
  neighbors = network.successors(node)
  numbers.size == neighbors.size
    and (every at, number in numbers {
      number < edges.size and edges[number].joins(node, neighbors[at])
    })
    and every number, edge in edges {
      if edge.a == node or edge.b == node {
        any listed in numbers { listed == number }
      }
    }
}

// Returns none if an edge names a node that isn't there, or there are over 2^30 nodes or edges.
internal fn Wiring.of(node_count: Size, edges: [Edge]) -> Wiring? {
  claim if result is some(wiring) { wiring.node_count == node_count and wiring.edges == edges }
  claim (result is not none)
    == (node_count <= 1 << 30
      and edges.size <= 1 << 30
      and every edge in edges { 0 <= edge.a < node_count and 0 <= edge.b < node_count })

  network = try Network.undirected(node_count, edges.map(edge => (edge.a, edge.b)))
  Wiring { node_count, edges: copy edges, network }
}
