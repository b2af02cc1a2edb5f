// A graph whose edges, rules and roots have been checked.

import ./forest { Forest, Loop, has_no_loop }
import ./merged { Merged }
import ./wiring { Edge, Wiring }

// Why a graph was refused. `unknown_node` and `weight_too_low` hold an edge's number.
// `weights_too_high` holds a node, and counts those that required edges join to it as the same
// node.
pub type Problem =
  | too_large
  | unknown_node(Size)
  | weight_too_low(Size)
  | weights_too_high(Size)
  | required_loop(List<Size>)
  | unknown_root(Int)
  | roots_connected(Size, Size)

pub Problem is Shown {
  fn text(self) -> Text {
    match self {
      :too_large => "a graph can have at most 2^30 nodes and 2^30 edges"
      :unknown_node(edge) => "edge {edge} names a node that isn't in the graph"
      :weight_too_low(edge) => "edge {edge} has a weight below 1"
      :weights_too_high(node) => "the weights around node {node} add up to 2^63 or more"
      :required_loop(edges) => "the required edges {edges} form a loop"
      :unknown_root(root) => "root {root} isn't a node of the graph"
      :roots_connected(first, second) => "roots {first} and {second} are in the same piece"
    }
  }
}

// A graph never changes, so its copies share their memory.
pub type Graph {
  internal readonly wiring: Frozen<Wiring>,
  // A tree for each connected piece. Every sampled forest has the same roots as this one.
  internal readonly pieces: Frozen<Forest>,
  internal readonly merged: Frozen<Merged>,
}
  claim @merged.edges == @wiring.edges

// Checks a graph whose nodes are numbered from 0. A piece's root is the one of `roots` that it
// holds, or else its lowest node. The choice of roots has no effect on which edges are picked.
pub fn Graph.new(node_count: Size, edges: [Edge], roots: [Int] = []) -> Graph fails Problem {
  claim if succeeds {
    result.node_count() == node_count and result.edges() == edges
  }

  claim if succeeds { has_no_required_loop(edges) }

  for number, edge in edges {
    if not (0 <= edge.a < node_count and 0 <= edge.b < node_count) { fail :unknown_node(number) }
    if edge.weight < 1 { fail :weight_too_low(number) }
  }

  wiring = Wiring.of(node_count, edges) else fail :too_large
  required = join_required(wiring)
  pieces = find_pieces(wiring, roots)
  merged = Merged.of(wiring, required, pieces) catch e { fail :weights_too_high(e.node) }
  Graph { wiring: Frozen.of(wiring), pieces: Frozen.of(pieces), merged: Frozen.of(merged) }
}

pub fn Graph.node_count(self) -> Size { @wiring.node_count }

pub fn Graph.edges(self) -> [Edge] { @wiring.edges }

// The root of each connected piece, in ascending order.
pub fn Graph.roots(self) -> [Size] { @pieces.roots }

// Returns the forest that the required edges make by themselves.
fn join_required(wiring: Wiring) -> Forest fails Problem {
  claim if succeeds { has_no_required_loop(wiring.edges) }
  claim if succeeds {
    result.places.size == wiring.node_count and result.is_forest_of(wiring.edges)
  }

  forest = Forest.grow(wiring, wiring.edges.map(edge => edge.rule == :required), [])
  for number, edge in wiring.edges {
    if edge.rule == :required and not forest.has_edge(number) {
      others = forest.path(edge.a, edge.b) else panic("an edge is only left out to avoid a loop")
      fail :required_loop(others + [number])
    }
  }

  prove every ring: Loop {
    if ring.is_in(wiring.edges) {
      any number in ring.edges { wiring.edges[number].rule != :required }
    }
  } by {
    has_no_loop(forest, wiring.edges, ring)
  }

  forest
}

fn find_pieces(wiring: Wiring, roots: [Int]) -> Forest fails Problem {
  for root in roots {
    if not 0 <= root < wiring.node_count { fail :unknown_root(root) }
  }

  pieces = Forest.grow(wiring, wiring.edges.map(edge => edge.rule != :banned), roots)
  for root in roots {
    first = pieces.places[root].root
    if first != root { fail :roots_connected(first, root) }
  }

  pieces
}

// Every loop has an edge that isn't required.
pub spec fn has_no_required_loop(edges: [Edge]) -> Bool {
  every ring: Loop {
    if ring.is_in(edges) {
      any number in ring.edges { edges[number].rule != :required }
    }
  }
}

// The forest has every required edge and no banned one, and no other edge could join two of its
// trees. proofs/laws.stet says what follows from being a forest.
pub spec fn Graph.is_spanned_by(self, forest: Forest) -> Bool {
  forest.places.size == @node_count()
    and forest.is_forest_of(@edges())
    and forest.roots == @roots()
    and every number, edge in @edges() {
      (if edge.rule == :required { forest.edges.has(number) })
        and if edge.rule == :banned {
          not forest.edges.has(number)
        } else {
          forest.connects(edge.a, edge.b)
        }
    }
}
