// Why the edges that `PlainForest.path` returns are a path.

part of forest

// Between two nodes of a tree, `path` returns edges of the forest that lead from one to the other
// in that order, and that pass no node twice.
pub proof fn path_is_sound(forest: PlainForest, edges: [Edge], from: Size, to: Size) {
  require forest.is_forest_of(edges), forest.connects(from, to)

  spec route = forest.route(from, to)
  claim if forest.path(from, to) returns found { found is some(numbers) and numbers == route.edges }
  claim route.is_path(edges, from, to) and every number in route.edges { forest.edges.has(number) }

  route_is_path(forest, edges, from, to)
}

// Climbs from whichever end is deeper until the two meet.
pub spec fn PlainForest.route(self, from: Size, to: Size) -> Route {
  decreases (@places.get(from)?.depth else 0) + (@places.get(to)?.depth else 0)

  claim result.nodes.size == result.edges.size + 1

  stays = Route { nodes: [from], edges: [] }
  if from == to or from >= @places.size or to >= @places.size { return stays }
  if @places[from].depth >= @places[to].depth {
    link = @places[from].link else return stays
    rest = @route(link.parent, to)
    Route { nodes: [from] + rest.nodes, edges: [link.edge] + rest.edges }
  } else {
    link = @places[to].link else return stays
    rest = @route(from, link.parent)
    Route { nodes: rest.nodes + [to], edges: rest.edges + [link.edge] }
  }
}

internal proof fn route_is_path(forest: PlainForest, edges: [Edge], from: Size, to: Size) {
  require forest.is_forest_of(edges), forest.connects(from, to)
  decreases forest.places[from].depth + forest.places[to].depth

  spec route = forest.route(from, to)
  claim route.is_path(edges, from, to)
  claim every number in route.edges { forest.edges.has(number) }

  // So the deeper end can't be on the rest of the route.
  claim every node in route.nodes {
    0 <= node < forest.places.size
      and (node == from
        or node == to
        or forest.places[node].depth < max(forest.places[from].depth, forest.places[to].depth))
  }

  if from != to {
    if forest.places[from].depth >= forest.places[to].depth {
      if forest.places[from].link is some(link) {
        route_is_path(forest, edges, link.parent, to)
        can_start_with(forest.route(link.parent, to), edges, link.parent, to, from, link.edge)
      }
    } else if forest.places[to].link is some(link) {
      route_is_path(forest, edges, from, link.parent)
      can_end_with(forest.route(from, link.parent), edges, from, link.parent, to, link.edge)
    }
  }
}

proof fn can_start_with(rest: Route, edges: [Edge], from: Int, to: Int, node: Int, number: Int) {
  require rest.is_path(edges, from, to), not rest.nodes.has(node)
  require 0 <= number < edges.size, edges[number].joins(node, from)

  claim Route { nodes: [node] + rest.nodes, edges: [number] + rest.edges }.is_path(edges, node, to)
}

proof fn can_end_with(rest: Route, edges: [Edge], from: Int, to: Int, node: Int, number: Int) {
  require rest.is_path(edges, from, to), not rest.nodes.has(node)
  require 0 <= number < edges.size, edges[number].joins(node, to)

  claim Route { nodes: rest.nodes + [node], edges: rest.edges + [number] }.is_path(
    edges, from, node,
  )
}

// The trees of a grown forest are just the pieces that its edges were chosen from.
internal proof fn trees_are_pieces(
  forest: PlainForest,
  edges: [Edge],
  is_included: [Bool],
  one: Size,
  other: Size,
) {
  require forest.spans(edges, is_included), one < forest.places.size, other < forest.places.size

  claim forest.connects(one, other) == are_joined(edges, is_included, one, other)

  if forest.connects(one, other) {
    route_is_path(forest, edges, one, other)
  } else {
    prove every route: Route {
      if route.is_path(edges, one, other) {
        any number in route.edges { not is_included[number] }
      }
    } by {
      stays_in_tree(forest, edges, is_included, route, one, other, route.edges.size)
    }
  }
}

proof fn stays_in_tree(
  forest: PlainForest,
  edges: [Edge],
  is_included: [Bool],
  route: Route,
  from: Size,
  to: Size,
  steps: Int,
) {
  require forest.spans(edges, is_included), route.is_path(edges, from, to)
  require from < forest.places.size, 0 <= steps <= route.edges.size

  claim forest.connects(from, route.nodes[steps])
    or any number in route.edges { not is_included[number] }

  if steps > 0 {
    stays_in_tree(forest, edges, is_included, route, from, to, steps - 1)
  }
}

// A path and one more edge between its ends are a loop.
internal proof fn path_closes(route: Route, edges: [Edge], number: Size) {
  require number < edges.size, route.is_path(edges, edges[number].a, edges[number].b)
  require not route.edges.has(number)

  claim Loop { nodes: route.nodes, edges: route.edges + [number] }.is_in(edges)
}
