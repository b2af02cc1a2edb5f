// A rooted forest, and the breadth-first search that makes one from a set of edges.

import ./wiring { Wiring }

// The way from a node toward its root: the next node, and the number of the edge that leads there.
pub data Link { parent: Size, edge: Size }

// Where a node is in a forest. A root has no link, and its depth is 0.
pub data Place { root: Size, depth: Size, link: Link? }

pub type Forest {
  // The numbers of the edges that are used, in ascending order.
  pub readonly edges: List<Size>,
  // The root of each tree, in ascending order.
  pub readonly roots: List<Size>,
  // The place of each node.
  pub readonly places: List<Place>,
}

// Joins all that the included edges can join, and leaves out any of them that would close a loop.
// A tree's root is the first of `roots` that it holds, or else its lowest node.
internal fn Forest.grow(wiring: Wiring, is_included: [Bool], roots: [Int]) -> Forest {
  var search = Search {
    places: List.filled_by(wiring.node_count, node => Place { root: node, depth: 0, link: none }),
    is_reached: List.filled(wiring.node_count, false),
    is_used: List.filled(wiring.edges.size, false),
    queue: Deque(),
  }

  for root in roots { search.add_tree(wiring, is_included, root) }
  for root in 0..wiring.node_count { search.add_tree(wiring, is_included, root) }

  Forest {
    edges: positions_where(wiring.edges.size, edge => search.is_used[edge]),
    roots: positions_where(wiring.node_count, node => search.places[node].link is none),
    places: take search.places,
  }
}

// Whether the forest is a single tree.
pub fn Forest.is_tree(self) -> Bool { @roots.size == 1 }

// Whether the edge with this number is used.
pub fn Forest.has_edge(self, edge: Int) -> Bool {
  @edges.get(@edges.partition_point(used => used < edge)) == edge
}

// Returns the numbers of the edges that lead from one node to another, in the order that they're
// crossed, or none if the two are in different trees.
pub fn Forest.path(self, from: Size, to: Size) -> List<Size>? {
  require from < @places.size, to < @places.size

  var up = List<Size>(), down = List<Size>(), near = from, far = to
  while near != far {
    if @places[near].depth >= @places[far].depth {
      link = try @places[near].link
      up.push(link.edge)
      near = link.parent
    } else {
      link = try @places[far].link
      down.push(link.edge)
      far = link.parent
    }
  }

  up + down.reversed()
}

// The queue is only kept here so that all the trees can share its memory.
type Search { places: List<Place>, is_reached: List<Bool>, is_used: List<Bool>, queue: Deque<Size> }

// Adds the tree of all that can be reached from root, unless root is in a tree already.
fn Search.add_tree(edit self, wiring: Wiring, is_included: [Bool], root: Size) {
  if @is_reached[root] { return }
  @is_reached[root] = true
  @queue.push_back(root)
  while @queue.pop_front() is some(parent) {
    neighbors = wiring.network.successors(parent)
    for at, edge in wiring.network.out_edges(parent) {
      child = neighbors[at]
      if is_included[edge] and not @is_reached[child] {
        @places[child] = Place {
          root,
          depth: @places[parent].depth + 1,
          link: Link { parent, edge },
        }

        @is_reached[child] = true
        @is_used[edge] = true
        @queue.push_back(child)
      }
    }
  }
}

fn positions_where(count: Size, passes: fn(Size) -> Bool) -> List<Size> {
  var positions = List<Size>()
  for position in 0..count {
    if passes(position) { positions.push(position) }
  }

  positions
}
