// Small generated graphs, and slow answers about them that follow the spec's words.

import spanning { Edge, Rule }

pub type SmallNode = Int where 0 <= it < 6
pub type SmallWeight = Int where 1 <= it <= 3
pub type RuleDie = Int where 0 <= it < 6
pub data SmallEdge { a: SmallNode, b: SmallNode, weight: SmallWeight, die: RuleDie }
pub type SmallEdges = List<SmallEdge> where it.size <= 10
pub data Small { last_node: SmallNode, drawn: SmallEdges }

pub fn Small.node_count(self) -> Size { @last_node + 1 }

// Most edges are optional, or few graphs would leave anything to chance.
pub fn Small.edges(self) -> List<Edge> {
  @drawn.map(edge => Edge {
    a: edge.a % @node_count(),
    b: edge.b % @node_count(),
    weight: edge.weight,
    rule: match edge.die {
      3 => :required
      4 => :banned
      else => :optional
    },
  })
}

// Labels each node with the lowest node that it's connected to.
pub fn labels(node_count: Size, edges: [Edge]) -> List<Int> {
  var result = List.filled_by(node_count, node => node)
  for edge in edges {
    low = min(result[edge.a], result[edge.b])
    high = max(result[edge.a], result[edge.b])
    for edit label in result {
      if label == high { label = low }
    }
  }

  result
}

pub fn piece_labels(node_count: Size, edges: [Edge]) -> List<Int> {
  labels(node_count, edges.filter(edge => edge.rule != :banned))
}

pub fn has_loop(node_count: Size, edges: [Edge]) -> Bool {
  for at, edge in edges {
    before = labels(node_count, edges[..at])
    if before[edge.a] == before[edge.b] { return true }
  }

  false
}

pub fn has_required_loop(node_count: Size, edges: [Edge]) -> Bool {
  has_loop(node_count, edges.filter(edge => edge.rule == :required))
}
