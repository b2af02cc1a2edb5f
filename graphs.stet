// A graph whose edges, rules and roots have been checked.

part proofs/joining

import ./exits { leaves, weight_out }
import ./forest {
  Forest, Loop, PlainForest, are_joined, has_no_loop, is_connected, keeps_roots, path_closes,
  route_is_path, roots_are_sound, trees_are_pieces, trees_nest,
}
import ./merged { Merged, weight_around }
import ./wiring { Edge, Wiring }

// Why a graph was refused. `unknown_node` and `weight_too_low` hold an edge's number.
// `weights_too_high` holds a node, and counts those that required edges join to it as the same
// node.
pub type Problem =
  | too_large
  | unknown_node(Size)
  | weight_too_low(Size)
  | weights_too_high(Size)
  | required_loop(List<Size>)
  | unknown_root(Int)
  | roots_connected(Size, Size)

pub Problem is Shown {
  fn text(self) -> Text {
    match self {
      :too_large => "a graph can have at most 2^30 nodes and 2^30 edges"
      :unknown_node(edge) => "edge {edge} names a node that isn't in the graph"
      :weight_too_low(edge) => "edge {edge} has a weight below 1"
      :weights_too_high(node) =>
        "the weights around node {node} and nodes joined to it by required edges reach 2^63"
      :required_loop(edges) => "the required edges {edges} form a loop"
      :unknown_root(root) => "root {root} isn't a node of the graph"
      :roots_connected(first, second) => "roots {first} and {second} are in the same piece"
    }
  }
}

// A graph never changes, so its copies share their memory.
pub type Graph {
  internal readonly wiring: Frozen<Wiring>,
  // A tree for each connected piece. Every sampled forest has the same roots as this one.
  internal readonly pieces: Forest,
  internal readonly merged: Frozen<Merged>,
  // The numbers of the required edges, in ascending order.
  internal readonly required_edges: Frozen<List<Size>>,
  // The forest that the required edges make by themselves.
  required: ProofOnly<PlainForest>,
}
  claim @required.places.size == @wiring.node_count
    and is_made_of_required(@required, @wiring.edges)
  claim @required_edges == @required.edges
  claim @merged.has_groups(@required) and @merged.has_anchors(@pieces)
  claim @merged.edges == @wiring.edges
  claim @pieces.places.size == @wiring.node_count
    and @pieces.spans(@wiring.edges, allowed(@wiring.edges))

// Checks a graph whose nodes are numbered from 0. A piece's root is the one of `roots` that it
// holds, or else its lowest node. The choice of roots has no effect on which edges are picked.
pub fn Graph.new(node_count: Size, edges: [Edge], roots: [Int] = []) -> Graph fails Problem {
  claim if succeeds {
    result.node_count() == node_count and result.edges() == edges
  }

  claim if succeeds { has_no_required_loop(edges) }
  claim if succeeds {
    result.pieces.is_rooted_at(roots) and every root in roots { result.roots().has(root) }
  }

  // A graph is only refused for a fault that it really has, so any other is accepted.
  claim never panics
  claim terminates
  claim if fails problem { problem.is_true_of(node_count, edges, roots) }

  for number, edge in edges {
    if not (0 <= edge.a < node_count and 0 <= edge.b < node_count) { fail :unknown_node(number) }
    if edge.weight < 1 { fail :weight_too_low(number) }
  }

  wiring = Wiring.of(node_count, edges) else fail :too_large
  required = join_required(wiring)
  pieces = find_pieces(wiring, roots)
  proof trees_nest(required, pieces, edges)
  merged = Merged.of(wiring, required, pieces) catch e {
    proof weight_is_of_group(edges, required, e.node)
    fail :weights_too_high(e.node)
  }

  Graph {
    wiring: Frozen.of(wiring),
    pieces: Frozen.of(pieces),
    merged: Frozen.of(merged),
    required_edges: Frozen.of(copy required.edges),
    required: proof_only(required),
  }
}

pub fn Graph.node_count(self) -> Size { @wiring.node_count }

pub fn Graph.edges(self) -> [Edge] { @wiring.edges }

// The root of each connected piece, in ascending order.
pub fn Graph.roots(self) -> [Size] { @pieces.roots }

// Returns the forest of the required edges and the chosen ones, once the walks have ended.
internal fn forest_of(graph: Graph, chosen: [u32]) -> PlainForest {
  proved require graph.is_joined_by(chosen)

  claim never panics
  claim terminates
  claim graph.is_spanned_by(result)

  // The forest is the one that the walks made, so building it favors no edge.
  claim every number, edge in graph.wiring.edges {
    result.edges.has(number) == (edge.rule == :required or any other in chosen { other == number })
  }

  var is_kept = graph.edges().map(edge => edge.rule == :required)
  for at, edge in chosen {
    invariant are_kept(is_kept, graph.wiring.edges, chosen[..at])

    is_kept[edge] = true
  }

  forest = PlainForest.grow(graph.wiring, is_kept, graph.roots())
  proof keeps_roots(forest, graph.pieces, graph.wiring.edges)
  proof walks_span(graph, chosen, is_kept, forest)
  forest
}

// Returns the forest that the required edges make by themselves.
fn join_required(wiring: Wiring) -> PlainForest fails Problem {
  claim never panics
  claim if succeeds { has_no_required_loop(wiring.edges) }
  claim if succeeds {
    result.places.size == wiring.node_count and is_made_of_required(result, wiring.edges)
  }

  claim if fails problem {
    problem is :required_loop(numbers) and is_required_loop(wiring.edges, numbers)
  }

  forest = PlainForest.grow(wiring, wiring.edges.map(edge => edge.rule == :required), [])
  for number, edge in wiring.edges {
    if edge.rule == :required and not forest.has_edge(number) {
      others = forest.path(edge.a, edge.b) else panic("an edge is only left out to avoid a loop")
      proof route_is_path(forest, wiring.edges, edge.a, edge.b)
      proof path_closes(forest.route(edge.a, edge.b), wiring.edges, number)
      fail :required_loop(others + [number])
    }
  }

  prove every ring: Loop {
    if ring.is_in(wiring.edges) {
      any number in ring.edges { wiring.edges[number].rule != :required }
    }
  } by {
    has_no_loop(forest, wiring.edges, ring)
  }

  forest
}

fn find_pieces(wiring: Wiring, roots: [Int]) -> PlainForest fails Problem {
  claim never panics
  claim if succeeds {
    result.places.size == wiring.node_count and result.spans(wiring.edges, allowed(wiring.edges))
  }

  claim if succeeds {
    result.is_rooted_at(roots) and every root in roots { result.roots.has(root) }
  }

  claim if fails problem { problem.is_true_of(wiring.node_count, wiring.edges, roots) }

  for root in roots {
    if not 0 <= root < wiring.node_count { fail :unknown_root(root) }
  }

  pieces = PlainForest.grow(wiring, wiring.edges.map(edge => edge.rule != :banned), roots)
  proof roots_are_sound(pieces, wiring.edges)
  for root in roots {
    first = pieces.places[root].root
    proof trees_are_pieces(pieces, wiring.edges, allowed(wiring.edges), first, root)
    if first != root { fail :roots_connected(first, root) }
  }

  pieces
}

proof fn weight_is_of_group(edges: [Edge], required: PlainForest, node: Size) {
  require required.spans(edges, required_only(edges)), node < required.places.size

  claim weight_around(edges, required, node) == weight_of_group(edges, node)

  prove every other in 0..required.places.size {
    required.connects(other, node) == are_joined(edges, required_only(edges), other, node)
  } by {
    trees_are_pieces(required, edges, required_only(edges), other, node)
  }
}

// The claims are written in terms of these definitions, which are never compiled.

pub spec fn Problem.is_true_of(self, node_count: Size, edges: [Edge], roots: [Int]) -> Bool {
  match self {
    :too_large => node_count > 1 << 30 or edges.size > 1 << 30
    :unknown_node(at) =>
      at < edges.size and not (0 <= edges[at].a < node_count and 0 <= edges[at].b < node_count)
    :weight_too_low(at) => at < edges.size and edges[at].weight < 1
    :weights_too_high(node) => node < node_count and weight_of_group(edges, node) >= 1 << 63
    :required_loop(numbers) => is_required_loop(edges, numbers)
    :unknown_root(root) => roots.has(root) and not 0 <= root < node_count
    :roots_connected(one, other) => one != other
      and roots.has(one)
      and roots.has(other)
      and are_joined(edges, allowed(edges), one, other)
  }
}

// These edges are all required, and form a loop in this order.
pub spec fn is_required_loop(edges: [Edge], numbers: [Size]) -> Bool {
  any ring: Loop {
    ring.edges == numbers
      and ring.is_in(edges)
      and every number in ring.edges { edges[number].rule == :required }
  }
}

// The total weight of the optional edges that leave this node and those that required edges join
// to it.
pub spec fn weight_of_group(edges: [Edge], node: Int) -> Int {
  edges.sum(edge => {
    has_a = are_joined(edges, required_only(edges), edge.a, node)
    has_b = are_joined(edges, required_only(edges), edge.b, node)
    if edge.rule == :optional and has_a != has_b { edge.weight } else { 0 }
  })
}

spec fn is_made_of_required(forest: PlainForest, edges: [Edge]) -> Bool {
  forest.spans(edges, required_only(edges)) and every number, edge in edges {
    if edge.rule == :required { forest.edges.has(number) }
  }
}

pub spec fn required_only(edges: [Edge]) -> [Bool] { edges.map(edge => edge.rule == :required) }

pub spec fn allowed(edges: [Edge]) -> [Bool] { edges.map(edge => edge.rule != :banned) }

// Every loop has an edge that isn't required.
pub spec fn has_no_required_loop(edges: [Edge]) -> Bool {
  every ring: Loop {
    if ring.is_in(edges) {
      any number in ring.edges { edges[number].rule != :required }
    }
  }
}

// The forest has every required edge and no banned one, and no other edge could join two of its
// trees. proofs/laws.stet says what follows from being a forest.
pub spec fn Graph.is_spanned_by(self, forest: PlainForest) -> Bool {
  forest.places.size == @node_count()
    and forest.is_forest_of(@edges())
    and forest.roots == @roots()
    and every number, edge in @edges() {
      (if edge.rule == :required { forest.edges.has(number) })
        and if edge.rule == :banned {
          not forest.edges.has(number)
        } else {
          forest.connects(edge.a, edge.b)
        }
    }
}
