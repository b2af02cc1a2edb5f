// The graph that's left to chance. Nodes that required edges join are merged into one *group*, and
// only the optional edges between different groups remain. Its spanning forests correspond one to
// one with the allowed forests of the whole graph, and have proportional weights.

import ./exits { Exit, ExitTable, are_grouped, leaves, total_weight }
import ./forest { PlainForest, roots_are_sound }
import ./wiring { Edge, Wiring }

internal type Merged {
  // Each node's group.
  internal readonly group_of: List<Size>,
  // One group of each connected piece, which its tree grows from.
  internal readonly anchors: List<Size>,
  internal readonly table: ExitTable,
  // The edges of the whole graph.
  internal readonly edges: ProofOnly<List<Edge>>,
}
  claim are_grouped(@edges, @group_of, @table.size()) and @table.lists(@edges, @group_of)
  claim every anchor in @anchors { anchor < @table.size() }

// The weights of the edges that leave this node's group add up to more than an Int holds.
internal data TooHeavy { node: Size }

// `required` is the forest of the required edges, and `pieces` that of all but the banned ones.
internal fn Merged.of(wiring: Wiring, required: PlainForest, pieces: PlainForest) -> Merged
    fails TooHeavy {
  proved require every edge in wiring.edges { edge.weight >= 1 }
  proved require required.places.size == wiring.node_count and required.is_forest_of(wiring.edges)
  proved require required.is_inside(pieces)

  claim never panics
  claim if succeeds { result.has_groups(required) and result.has_anchors(pieces) }
  claim if succeeds { result.edges == wiring.edges }
  claim if fails heavy {
    heavy.node < wiring.node_count
      and weight_around(wiring.edges, required, heavy.node) > Int.max_value()
  }

  group_of = number_groups(required, proof_only(wiring.edges))
  table = ExitTable.of(wiring.edges, group_of, required.roots.size) catch e {
    fail TooHeavy { node: required.roots[e.group] }
  }

  anchors = heaviest_groups(pieces, group_of, table)
  Merged { group_of, anchors, table, edges: proof_only(wiring.edges) }
}

// A node's group is the position of its root among the roots.
fn number_groups(required: PlainForest, edges: ProofOnly<List<Edge>>) -> List<Size> {
  proved require required.is_forest_of(edges)

  claim never panics
  claim result.size == required.places.size and required.roots.size <= result.size
  claim every node, group in result {
    group < required.roots.size and required.roots[group] == required.places[node].root
  }

  proof roots_are_sound(required, edges)
  var group_of = List<Size>.filled(required.places.size, 0)
  for group, root in required.roots { group_of[root] = group }

  for node, place in required.places { group_of[node] = group_of[place.root] }

  group_of
}

// Any anchors would give the same chances. Walks spend most of their time at heavy groups, so those
// are found soonest.
fn heaviest_groups(pieces: PlainForest, group_of: [Size], table: ExitTable) -> List<Size> {
  proved require group_of.size == pieces.places.size and group_of.size <= 1 << 30
  proved require every group in group_of { group < table.size() }
  proved require every one, group in group_of {
    every other in 0..group_of.size {
      if group_of[other] == group { pieces.connects(one, other) }
    }
  }

  claim never panics
  claim every anchor in result { anchor < table.size() }
  claim is_one_per_piece(result, group_of, pieces)

  // A tie goes to the lowest node, so that the choice of roots can't change a walk.
  var heaviest_by_root = Map<Size, Size>()
  for node, place in pieces.places {
    invariant heaviest_by_root.size <= node
    invariant every done in 0..node { heaviest_by_root.has(pieces.places[done].root) }
    invariant every root, best in heaviest_by_root {
      any member in 0..node {
        group_of[member] == best and pieces.places[member].root == root
      }
    }

    group = group_of[node]
    edit heaviest = heaviest_by_root.get_or_insert(place.root, group)
    if total_weight(table.exits_of(group)) > total_weight(table.exits_of(heaviest)) {
      heaviest = group
    }
  }

  heaviest_by_root.values()
}

internal fn Merged.group_count(self) -> Size { @table.group_count() }

internal fn Merged.exits_of(self, group: Size) -> [Exit] { @table.exits_of(group) }

// Returns the groups at an edge's ends, or none unless it's an optional edge between two groups.
internal fn Merged.groups_joined_by(self, edges: [Edge], number: u32) -> (Size, Size)? {
  edge = try edges.get(number)
  (a, b) = (@group_of[edge.a], @group_of[edge.b])
  if edge.rule == :optional and a != b { (a, b) } else { none }
}

// Whether the group is an anchor, or is at an end of one of the chosen edges.
internal spec fn Merged.is_reached(self, chosen: [u32], group: Int) -> Bool {
  (any anchor in @anchors { anchor == group }) or any number in chosen {
    number < @edges.size and leaves(@edges[number], @group_of, group)
  }
}

// Each chosen edge is optional, and joins one more group to those that were reached before it.
internal spec fn Merged.grows_trees(self, chosen: [u32]) -> Bool {
  every at, number in chosen {
    number < @edges.size
      and @edges[number].rule == :optional
      and @is_reached(chosen[..at], @group_of[@edges[number].a])
        != @is_reached(chosen[..at], @group_of[@edges[number].b])
  }
}

// The total weight of the optional edges that have just one end in the node's tree.
internal spec fn weight_around(edges: [Edge], required: PlainForest, node: Int) -> Int {
  edges.sum(edge => {
    is_exit = required.connects(edge.a, node) != required.connects(edge.b, node)
    if edge.rule == :optional and is_exit { edge.weight } else { 0 }
  })
}

// The groups are the trees of the required edges.
internal spec fn Merged.has_groups(self, required: PlainForest) -> Bool {
  @group_of.size == required.places.size
    and @table.size() == required.roots.size
    and every node, group in @group_of { required.roots[group] == required.places[node].root }
}

internal spec fn Merged.has_anchors(self, pieces: PlainForest) -> Bool {
  is_one_per_piece(@anchors, @group_of, pieces)
}

spec fn is_one_per_piece(anchors: [Size], group_of: [Size], pieces: PlainForest) -> Bool {
  group_of.size == pieces.places.size
    and (every node in 0..group_of.size {
      any other, group in group_of { anchors.has(group) and pieces.connects(node, other) }
    })
    and every one, first in group_of {
      every other, second in group_of {
        if anchors.has(first) and anchors.has(second) and pieces.connects(one, other) {
          first == second
        }
      }
    }
}
