// A rooted forest, and the breadth-first search that makes one from a set of edges.

part proofs/laws, proofs/routes, proofs/search

import ./wiring { Edge, Wiring }

// The way from a node toward its root: the next node, and the number of the edge that leads there.
pub data Link { parent: Size, edge: Size }

// Where a node is in a forest. A root has no link, and its depth is 0.
pub data Place { root: Size, depth: Size, link: Link? }

// A forest never changes, so its copies share their memory.
pub type Forest = Frozen<PlainForest>

// What a Forest holds. Name this one where Stet allows no Frozen, as in a pattern or a constant.
pub type PlainForest {
  // The numbers of the edges that are used, in ascending order.
  pub readonly edges: List<Size>,
  // The root of each tree, in ascending order.
  pub readonly roots: List<Size>,
  // The place of each node.
  pub readonly places: List<Place>,
}
  claim every node in 0..@places.size { leads_up(@places, node) }

// Joins all that the included edges can join, and leaves out any of them that would close a loop.
// A tree's root is the first of `roots` that it holds, or else its lowest node.
internal fn PlainForest.grow(wiring: Wiring, is_included: [Bool], roots: [Int]) -> PlainForest {
  require is_included.size == wiring.edges.size
  proved require every root in roots { 0 <= root < wiring.node_count }

  claim never panics
  claim terminates
  claim result.places.size == wiring.node_count and result.spans(wiring.edges, is_included)
  claim result.is_rooted_at(roots)

  var search = Search {
    places: List.filled_by(wiring.node_count, node => Place { root: node, depth: 0, link: none }),
    is_reached: List.filled(wiring.node_count, false),
    is_used: List.filled(wiring.edges.size, false),
    queue: Deque(),
  }

  for at, root in roots {
    invariant search.is_sound(wiring, is_included) and search.is_closed(wiring, is_included)
    invariant every node, place in search.places { place.root <= node or roots.has(place.root) }
    invariant every node, place in search.places {
      if search.is_reached[node] { roots[..at].has(place.root) }
    }

    invariant every done in 0..at {
      search.is_reached[roots[done]] and roots[..done + 1].has(search.places[roots[done]].root)
    }

    spec before = search
    search.add_tree(wiring, is_included, root)
    prove every done in 0..at {
      search.is_reached[roots[done]] and search.places[roots[done]] == before.places[roots[done]]
    }

    prove roots[..at + 1].has(search.places[root].root)
  }

  for root in 0..wiring.node_count {
    invariant every node in 0..root { search.is_reached[node] }
    invariant every at, named in roots {
      search.is_reached[named] and roots[..at + 1].has(search.places[named].root)
    }

    invariant every node, place in search.places { place.root <= node or roots.has(place.root) }

    search.add_tree(wiring, is_included, root)
  }

  PlainForest {
    edges: positions_where(wiring.edges.size, edge => search.is_used[edge]),
    roots: positions_where(wiring.node_count, node => search.places[node].link is none),
    places: take search.places,
  }
}

// Whether the forest is a single tree.
pub fn PlainForest.is_tree(self) -> Bool { @roots.size == 1 }

// Whether the edge with this number is used.
pub fn PlainForest.has_edge(self, edge: Int) -> Bool {
  claim if is_ascending(@edges) {
    result == any used in @edges { used == edge }
  }

  @edges.get(@edges.partition_point(used => used < edge)) == edge
}

// Returns the numbers of the edges that lead from one node to another, in the order that they're
// crossed, or none if the two are in different trees.
pub fn PlainForest.path(self, from: Size, to: Size) -> List<Size>? {
  require from < @places.size, to < @places.size

  claim never panics
  claim terminates
  claim (result is not none) == @connects(from, to)

  // path_is_sound says that this route is a real path.
  claim if result is some(numbers) { numbers == @route(from, to).edges }

  var up = List<Size>(), down = List<Size>(), near = from, far = to
  while near != far {
    invariant @connects(near, from) and @connects(far, to)
    invariant @route(from, to).edges == up + @route(near, far).edges + down.reversed()
    decreases @places[near].depth + @places[far].depth

    if @places[near].depth >= @places[far].depth {
      link = try @places[near].link
      up.push(link.edge)
      near = link.parent
    } else {
      link = try @places[far].link
      down.push(link.edge)
      far = link.parent
    }
  }

  up + down.reversed()
}

// The queue is only kept here so that all the trees can share its memory.
type Search { places: List<Place>, is_reached: List<Bool>, is_used: List<Bool>, queue: Deque<Size> }

// Adds the tree of all that can be reached from root, unless root is in a tree already.
fn Search.add_tree(edit self, wiring: Wiring, is_included: [Bool], root: Size) {
  proved require @is_sound(wiring, is_included) and @is_closed(wiring, is_included)
  proved require root < wiring.node_count

  claim never panics
  claim terminates
  claim @is_sound(wiring, is_included) and @is_closed(wiring, is_included)
  claim @is_reached[root] and @only_adds_tree(old self, root)

  if @is_reached[root] { return }
  @is_reached[root] = true
  @queue.push_back(root)
  while @queue.pop_front() is some(parent) {
    invariant @is_sound(wiring, is_included) and @is_growing(wiring, is_included, root, none)
    invariant @is_reached[root] and @only_adds_tree(old self, root)
    decreases @queue.size + @is_reached.count(is_reached => not is_reached)

    spec left = @queue.size + @is_reached.count(is_reached => not is_reached)
    neighbors = wiring.network.successors(parent)
    for at, edge in wiring.network.out_edges(parent) {
      invariant @is_sound(wiring, is_included) and @is_growing(wiring, is_included, root, parent)
      invariant @queue.size + @is_reached.count(is_reached => not is_reached) == left
      invariant every done in 0..at {
        if is_included[wiring.network.out_edges(parent)[done]] { @is_reached[neighbors[done]] }
      }

      child = neighbors[at]
      if is_included[edge] and not @is_reached[child] { @add_child(child, Link { parent, edge }) }
    }
  }
}

fn Search.add_child(edit self, child: Size, link: Link) {
  above = @places[link.parent]
  @places[child] = Place { root: above.root, depth: above.depth + 1, link }
  @is_reached[child] = true
  @is_used[link.edge] = true
  @queue.push_back(child)
}

fn positions_where(count: Size, passes: fn(Size) -> Bool) -> List<Size> {
  claim is_ascending(result) and every position in result { position < count and passes(position) }
  claim every position in 0..count {
    if passes(position) { result.has(position) }
  }

  var positions = List<Size>()
  for position in 0..count {
    if passes(position) { positions.push(position) }
  }

  positions
}

// The claims are written in terms of these definitions, which are never compiled.

// Each node's link is one of these edges and leads one level up its tree, and the forest's lists
// hold just its links and its roots.
pub spec fn PlainForest.is_forest_of(self, edges: [Edge]) -> Bool {
  (every edge in edges { 0 <= edge.a < @places.size and 0 <= edge.b < @places.size })
    and (every node in 0..@places.size { is_placed(edges, @places, node) })
    and is_ascending(@edges)
    and (every number in @edges { is_link(edges, @places, number) })
    and (every place in @places {
      if place.link is some(link) { @edges.has(link.edge) }
    })
    and is_ascending(@roots)
    and (every root in @roots { root < @places.size and @places[root].link is none })
    and (every node, place in @places {
      if place.link is none { @roots.has(node) }
    })
}

// It's a forest of included edges, and no included edge could join two of its trees.
internal spec fn PlainForest.spans(self, edges: [Edge], is_included: [Bool]) -> Bool {
  is_included.size == edges.size
    and @is_forest_of(edges)
    and (every number in @edges { is_included[number] })
    and every number, edge in edges {
      if is_included[number] { @connects(edge.a, edge.b) }
    }
}

// A tree's root is the first of `named` that it holds, or else its lowest node.
pub spec fn PlainForest.is_rooted_at(self, named: [Int]) -> Bool {
  (every at, node in named {
    0 <= node < @places.size and named[..at + 1].has(@places[node].root)
  }) and every node, place in @places { place.root <= node or named.has(place.root) }
}

// Whether a path of included edges leads from one node to the other.
pub spec fn are_joined(edges: [Edge], is_included: [Bool], one: Int, other: Int) -> Bool {
  is_included.size == edges.size and any route: Route {
    route.is_path(edges, one, other) and every number in route.edges { is_included[number] }
  }
}

// Whether two nodes are in the same tree.
pub spec fn PlainForest.connects(self, one: Int, other: Int) -> Bool {
  0 <= one < @places.size and 0 <= other < @places.size and @places[one].root == @places[other].root
}

// The nodes in the order that they're visited, and the edge that's crossed after each but the last.
pub spec data Route { nodes: List<Int>, edges: List<Int> }

// The route leads from one node to the other along these edges, and repeats no node or edge.
pub spec fn Route.is_path(self, edges: [Edge], from: Int, to: Int) -> Bool {
  @nodes.size == @edges.size + 1
    and @nodes[0] == from
    and @nodes[@edges.size] == to
    and @nodes.all_distinct(node => node)
    and @edges.all_distinct(number => number)
    and every at, number in @edges {
      0 <= number < edges.size and edges[number].joins(@nodes[at], @nodes[at + 1])
    }
}

spec fn leads_up(places: [Place], node: Int) -> Bool {
  place = places[node]
  link = place.link else return place.root == node and place.depth == 0
  link.parent < places.size
    and place.root == places[link.parent].root
    and place.depth == places[link.parent].depth + 1
}

internal spec fn is_placed(edges: [Edge], places: [Place], node: Int) -> Bool {
  place = places[node]
  link = place.link else return place.root == node and place.depth == 0
  link.parent < places.size
    and link.edge < edges.size
    and edges[link.edge].joins(node, link.parent)
    and place.root == places[link.parent].root
    and place.depth == places[link.parent].depth + 1
}

internal spec fn is_link(edges: [Edge], places: [Place], number: Int) -> Bool {
  0 <= number < edges.size
    and (links_by(places, edges[number].a, number) or links_by(places, edges[number].b, number))
}

internal spec fn links_by(places: [Place], node: Int, number: Int) -> Bool {
  0 <= node < places.size and places[node].link is some(link) and link.edge == number
}

internal spec fn is_ascending(numbers: [Size]) -> Bool {
  every later in 0..numbers.size {
    every earlier in 0..later { numbers[earlier] < numbers[later] }
  }
}
