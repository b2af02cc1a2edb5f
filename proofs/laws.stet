// What it means for a result to be a forest, in the spec's words.

part of forest

// A round trip. The edge at each position joins the node at that position to the next node.
pub spec data Loop { nodes: List<Int>, edges: List<Int> }

pub spec fn Loop.is_in(self, edges: [Edge]) -> Bool {
  @edges.size >= 1
    and @nodes.size == @edges.size
    and @edges.all_distinct(number => number)
    and every at, number in @edges {
      0 <= number < edges.size
        and edges[number].joins(@nodes[at], @nodes[if at + 1 == @nodes.size { 0 } else { at + 1 }])
    }
}

pub spec fn PlainForest.holds(self, number: Int) -> Bool {
  any used in @edges { used == number }
}

// No loop is made of a forest's edges alone.
pub proof fn has_no_loop(forest: PlainForest, edges: [Edge], ring: Loop) {
  require forest.is_forest_of(edges), ring.is_in(edges)

  claim any number in ring.edges { not forest.holds(number) }

  // Both of the edges at the loop's deepest node would have to be that node's one link.
  prove every number in ring.edges { 0 <= number < edges.size }

  spec size = ring.nodes.size
  spec depths = ring.nodes.map(node => Int(forest.places[node].depth))
  spec at = position_of_largest(depths)
  spec before = if at == 0 { size - 1 } else { at - 1 }
  spec after = if at + 1 == size { 0 } else { at + 1 }

  // If the edge that leaves that node is used, it's the link, since the next node is no deeper.
  prove if forest.holds(ring.edges[at]) {
    links_by(forest.places, ring.nodes[at], ring.edges[at]) and at != after
  }

  // The edge that arrives there is a different one, so the two can't both be used.
  prove if forest.holds(ring.edges[before]) {
    links_by(forest.places, ring.nodes[at], ring.edges[before])
  }
}

spec fn position_of_largest(numbers: [Int]) -> Int {
  claim if numbers.size > 0 {
    0 <= result < numbers.size and every number in numbers { number <= numbers[result] }
  }

  if numbers.size <= 1 { return 0 }
  best = position_of_largest(numbers[..numbers.size - 1])
  if numbers[numbers.size - 1] > numbers[best] { numbers.size - 1 } else { best }
}

// A tree is connected. However the nodes are put on two sides, if a tree has a node on each side
// then one of the forest's edges crosses over.
pub proof fn is_connected(
  forest: PlainForest,
  edges: [Edge],
  sides: [Bool],
  one: Size,
  other: Size,
) {
  require forest.is_forest_of(edges), sides.size == forest.places.size
  require forest.connects(one, other), sides[one] != sides[other]

  claim any number in forest.edges { sides[edges[number].a] != sides[edges[number].b] }

  is_on_side_of_root(forest, edges, sides, one)
  is_on_side_of_root(forest, edges, sides, other)
}

proof fn is_on_side_of_root(forest: PlainForest, edges: [Edge], sides: [Bool], node: Size) {
  require forest.is_forest_of(edges), sides.size == forest.places.size, node < sides.size
  decreases forest.places[node].depth

  claim forest.places[node].root < sides.size
  claim sides[node] == sides[forest.places[node].root]
    or any number in forest.edges { sides[edges[number].a] != sides[edges[number].b] }

  if forest.places[node].link is some(link) {
    is_on_side_of_root(forest, edges, sides, link.parent)
  }
}

// Each node's root is listed as a root, and is its own root.
internal proof fn roots_are_sound(forest: PlainForest, edges: [Edge]) {
  require forest.is_forest_of(edges)

  claim forest.roots.size <= forest.places.size
  claim every root in forest.roots { forest.places[root].root == root }
  claim every place in forest.places { forest.roots.has(place.root) }

  pigeonhole_in_range(forest.roots, root => Int(root), 0, forest.places.size)
  prove every node, place in forest.places { forest.roots.has(place.root) } by {
    root_is_listed(forest, edges, node)
  }
}

proof fn root_is_listed(forest: PlainForest, edges: [Edge], node: Size) {
  require forest.is_forest_of(edges), node < forest.places.size
  decreases forest.places[node].depth

  claim forest.roots.has(forest.places[node].root)

  if forest.places[node].link is some(link) { root_is_listed(forest, edges, link.parent) }
}

// If one forest connects the ends of each of another's edges, it connects all that the other does.
internal proof fn trees_nest(inner: PlainForest, outer: PlainForest, edges: [Edge]) {
  require inner.is_forest_of(edges), inner.places.size == outer.places.size
  require every number in inner.edges { outer.connects(edges[number].a, edges[number].b) }

  claim inner.is_inside(outer)

  prove every node, place in inner.places { outer.connects(node, place.root) } by {
    reaches_root(inner, outer, edges, node)
  }
}

internal spec fn PlainForest.is_inside(self, outer: PlainForest) -> Bool {
  @places.size == outer.places.size
    and every node, place in @places { outer.connects(node, place.root) }
}

proof fn reaches_root(inner: PlainForest, outer: PlainForest, edges: [Edge], node: Size) {
  require inner.is_forest_of(edges),
    inner.places.size == outer.places.size,
    node < inner.places.size
  require every number in inner.edges { outer.connects(edges[number].a, edges[number].b) }
  decreases inner.places[node].depth

  claim outer.connects(node, inner.places[node].root)

  if inner.places[node].link is some(link) { reaches_root(inner, outer, edges, link.parent) }
}

// A forest that's given the roots of one that it lies inside has each of them as a root.
internal proof fn keeps_roots(inner: PlainForest, outer: PlainForest, edges: [Edge]) {
  require inner.is_forest_of(edges),
    outer.is_forest_of(edges),
    inner.places.size == outer.places.size
  require every number in inner.edges { outer.connects(edges[number].a, edges[number].b) }
  require inner.is_rooted_at(outer.roots)

  claim every root in outer.roots { inner.places[root].root == root }

  trees_nest(inner, outer, edges)
}

// Each tree has one fewer edge than it has nodes.
pub proof fn has_one_fewer_edge(forest: PlainForest, edges: [Edge], root: Size) {
  require forest.is_forest_of(edges), forest.roots.has(root)

  claim edges_of_tree(forest, edges, root).size == nodes_of_tree(forest, root).size - 1

  // Links pair the tree's edges with its nodes other than the root, which is paired with -1.
  spec nodes = nodes_of_tree(forest, root)
  spec numbers = edges_of_tree(forest, edges, root) + [-1]
  prove nodes.all_distinct(node => node)
  prove numbers.all_distinct(number => number)

  prove every number in numbers {
    nodes.has(node_below(forest, edges, root, number))
      and edge_above(forest, node_below(forest, edges, root, number)) == number
  } by {
    edge_has_its_node(forest, edges, root, number)
  }

  pigeonhole(nodes, node => edge_above(forest, node), numbers)
  pigeonhole(numbers, number => node_below(forest, edges, root, number), nodes)
}

proof fn edge_has_its_node(forest: PlainForest, edges: [Edge], root: Size, number: Int) {
  require forest.is_forest_of(edges), forest.roots.has(root)
  require number == -1 or is_edge_of_tree(forest, edges, root, number)

  spec node = node_below(forest, edges, root, number)
  claim forest.connects(node, root) and edge_above(forest, node) == number
}

pub spec fn nodes_of_tree(forest: PlainForest, root: Int) -> [Int] {
  claim every node in result { forest.connects(node, root) }
  claim every node in 0..forest.places.size {
    if forest.connects(node, root) { result.has(node) }
  }

  range_list(0, forest.places.size).filter(node => forest.connects(node, root))
}

pub spec fn edges_of_tree(forest: PlainForest, edges: [Edge], root: Int) -> [Int] {
  claim every number in result { is_edge_of_tree(forest, edges, root, number) }
  claim every number in 0..edges.size {
    if is_edge_of_tree(forest, edges, root, number) { result.has(number) }
  }

  range_list(0, edges.size).filter(number => is_edge_of_tree(forest, edges, root, number))
}

pub spec fn is_edge_of_tree(forest: PlainForest, edges: [Edge], root: Int, number: Int) -> Bool {
  0 <= number < edges.size and forest.edges.has(number) and forest.connects(edges[number].a, root)
}

spec fn edge_above(forest: PlainForest, node: Int) -> Int {
  if 0 <= node < forest.places.size and forest.places[node].link is some(link) {
    link.edge
  } else {
    -1
  }
}

spec fn node_below(forest: PlainForest, edges: [Edge], root: Int, number: Int) -> Int {
  if not 0 <= number < edges.size { return root }
  if links_by(forest.places, edges[number].a, number) { edges[number].a } else { edges[number].b }
}
