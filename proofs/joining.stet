// Why the required edges and the chosen ones make one tree of each piece.

part of graphs

// The walks have ended, with these edges.
internal spec fn Graph.is_joined_by(self, chosen: [u32]) -> Bool {
  @merged.grows_trees(chosen)
    and every group in 0..@merged.table.size() { @merged.is_reached(chosen, group) }
}

// Whether each edge is required or chosen.
spec fn are_kept(is_kept: [Bool], edges: [Edge], chosen: [u32]) -> Bool {
  is_kept.size == edges.size and every number, edge in edges {
    is_kept[number] == (edge.rule == :required or any other in chosen { other == number })
  }
}

// A forest that's grown from the required and chosen edges has them all, and spans the graph.
proof fn walks_span(graph: Graph, chosen: [u32], is_kept: [Bool], forest: PlainForest) {
  spec edges = graph.wiring.edges

  require graph.is_joined_by(chosen), are_kept(is_kept, edges, chosen)
  require forest.places.size == graph.wiring.node_count, forest.spans(edges, is_kept)
  require every root in graph.pieces.roots { forest.places[root].root == root }

  claim graph.is_spanned_by(forest)
  claim every number in 0..edges.size { forest.edges.has(number) == is_kept[number] }

  prove every number in 0..edges.size {
    if is_kept[number] { forest.edges.has(number) }
  } by {
    is_needed(graph, chosen, is_kept, forest, number)
  }

  trees_nest(graph.required, forest, edges)
  trees_nest(graph.required, graph.pieces, edges)
  trees_nest(forest, graph.pieces, edges)
  prove every edge in edges {
    if edge.rule != :banned { forest.connects(edge.a, edge.b) }
  } by {
    reaches_anchor(graph, chosen, forest, chosen.size, edge.a)
    reaches_anchor(graph, chosen, forest, chosen.size, edge.b)
  }

  trees_nest(graph.pieces, forest, edges)
  roots_are_sound(forest, edges)
  roots_are_sound(graph.pieces, edges)
  prove every root in forest.roots { graph.pieces.roots.has(root) }
  prove every root in graph.pieces.roots { forest.roots.has(root) }
  same_members_sorted(forest.roots, graph.pieces.roots, (a, b) => a < b)
}

// The forest connects each node that the first `count` chosen edges reach to an anchor.
proof fn reaches_anchor(graph: Graph, chosen: [u32], forest: PlainForest, count: Int, node: Int) {
  spec merged = graph.merged

  require merged.grows_trees(chosen), graph.required.is_inside(forest)
  require every number in chosen {
    forest.connects(merged.edges[number].a, merged.edges[number].b)
  }

  require 0 <= count <= chosen.size, 0 <= node < graph.wiring.node_count
  decreases count

  claim if merged.is_reached(chosen[..count], merged.group_of[node]) {
    any other, group in merged.group_of {
      merged.anchors.has(group) and forest.connects(node, other)
    }
  }

  if count > 0 {
    spec edge = merged.edges[chosen[count - 1]]
    reaches_anchor(graph, chosen, forest, count - 1, node)
    reaches_anchor(graph, chosen, forest, count - 1, edge.a)
    reaches_anchor(graph, chosen, forest, count - 1, edge.b)
  }
}

// The nodes can be put on two sides so that just this kept edge crosses, so a forest needs it.
proof fn is_needed(graph: Graph, chosen: [u32], is_kept: [Bool], forest: PlainForest, cut: Int) {
  spec edges = graph.wiring.edges

  require graph.merged.grows_trees(chosen), are_kept(is_kept, edges, chosen)
  require forest.places.size == graph.wiring.node_count, forest.spans(edges, is_kept)
  require 0 <= cut < edges.size, is_kept[cut]

  claim forest.edges.has(cut)

  spec sides = range_list(0, forest.places.size).map(node => side(graph, chosen, cut, node))
  prove every number, edge in edges {
    if is_kept[number] { (sides[edge.a] != sides[edge.b]) == (number == cut) }
  } by {
    only_cut_crosses(graph, chosen, cut, number)
  }

  is_connected(forest, edges, sides, edges[cut].a, edges[cut].b)
}

// A chosen edge brings in a new group, whose nodes can all change sides without disturbing any edge
// before it.
spec fn side(graph: Graph, chosen: [u32], cut: Int, node: Int) -> Bool {
  last = chosen.last() else return is_below(graph.required, cut, node)
  earlier = chosen[..chosen.size - 1]
  edge = graph.wiring.edges.get(last) else return false
  is_wrong =
    (side(graph, earlier, cut, edge.a) != side(graph, earlier, cut, edge.b)) != (last == cut)
  is_new = 0 <= node < graph.merged.group_of.size
    and not graph.merged.is_reached(earlier, graph.merged.group_of[node])
  side(graph, earlier, cut, node) != (is_wrong and is_new)
}

// Whether the way from the node to its root crosses this edge.
spec fn is_below(forest: PlainForest, cut: Int, node: Int) -> Bool {
  decreases if 0 <= node < forest.places.size { forest.places[node].depth } else { 0 }

  if not 0 <= node < forest.places.size { return false }
  link = forest.places[node].link else return false
  is_below(forest, cut, link.parent) != (link.edge == cut)
}

proof fn only_cut_crosses(graph: Graph, chosen: [u32], cut: Int, number: Int) {
  require graph.merged.grows_trees(chosen), 0 <= number < graph.wiring.edges.size

  spec edge = graph.wiring.edges[number]

  require edge.rule == :required or any other in chosen { other == number }
  decreases chosen.size

  claim (side(graph, chosen, cut, edge.a) != side(graph, chosen, cut, edge.b)) == (number == cut)

  if chosen.size > 0 and chosen[chosen.size - 1] != number {
    spec earlier = chosen[..chosen.size - 1]
    only_cut_crosses(graph, earlier, cut, number)
    prove graph.merged.is_reached(earlier, graph.merged.group_of[edge.a])
      == graph.merged.is_reached(earlier, graph.merged.group_of[edge.b])
  }
}

// A group that isn't an anchor has a way out, so there's always a number to ask for.
internal proof fn has_a_way_out(graph: Graph, group: Int) {
  spec merged = graph.merged

  require 0 <= group < merged.table.size(), not any anchor in merged.anchors { anchor == group }

  claim weight_out(merged.edges, merged.group_of, group) >= 1

  spec node = graph.required.roots[group]
  spec sides = merged.group_of.map(other => other == group)
  roots_are_sound(graph.required, merged.edges)
  prove every other, anchor in merged.group_of {
    if merged.anchors.has(anchor) and graph.pieces.connects(node, other) {
      any edge in merged.edges { leaves(edge, merged.group_of, group) }
    }
  } by {
    is_connected(graph.pieces, merged.edges, sides, node, other)
  }
}
