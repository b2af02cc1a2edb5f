import ../forest { Link, Place, PlainForest }
import ../wiring { Edge, Wiring }

fn grown(node_count: Size, ends: [(Int, Int)], roots: [Int] = []) -> PlainForest {
  wiring = Wiring.of(node_count, ends.map(((a, b)) => Edge { a, b })) else panic("a bad test graph")
  PlainForest.grow(wiring, List.filled(ends.size, true), roots)
}

test "an edge that would close a loop is left out" {
  forest = grown(3, [(1, 2), (0, 1), (0, 0), (2, 0), (1, 0)])
  expect forest.edges == [1, 3] and forest.is_tree()
  expect [-1, 0, 1, 2, 3, 4, 5].filter(edge => forest.has_edge(edge)) == [1, 3]
  expect forest.places[2] == Place { root: 0, depth: 1, link: Link { parent: 0, edge: 3 } }
}

test "a tree's root is the one that was asked for, or else its lowest node" {
  forest = grown(6, [(0, 1), (1, 2), (4, 3)], roots: [2, 1])
  expect forest.roots == [2, 3, 5] and not forest.is_tree()
  expect forest.places.map(place => place.root) == [2, 2, 2, 3, 3, 5]
  expect forest.places.map(place => place.depth) == [2, 1, 0, 0, 1, 0]
}

test "a path lists its edges in the order that they're crossed" {
  forest = grown(8, [(0, 1), (1, 2), (2, 3), (1, 4), (4, 5), (6, 7)])
  expect forest.path(3, 5) == [2, 1, 3, 4]
  expect forest.path(0, 3) == [0, 1, 2]
  expect forest.path(3, 0) == [2, 1, 0]
  expect forest.path(3, 3) == []
  expect forest.path(3, 7) is none
}
