// What holds while a forest is being grown.

part of forest

// The links made so far are a forest of included edges, among the nodes that have been reached.
spec fn Search.is_sound(self, wiring: Wiring, is_included: [Bool]) -> Bool {
  @places.size == wiring.node_count
    and @is_reached.size == wiring.node_count
    and @is_used.size == wiring.edges.size
    and is_included.size == wiring.edges.size
    and (every place in @places { place.depth <= @is_reached.count(is_reached => is_reached) })
    and (every node in 0..@places.size { is_placed(wiring.edges, @places, node) })
    and (every node, place in @places {
      if place.link is some(link) {
        @is_reached[node] and @is_reached[link.parent] and @is_used[link.edge]
      }
    })
    and every number in 0..@is_used.size {
      if @is_used[number] {
        is_included[number] and is_link(wiring.edges, @places, number)
      }
    }
}

// No included edge leads out of a tree.
spec fn Search.is_closed(self, wiring: Wiring, is_included: [Bool]) -> Bool {
  @queue.size == 0 and every number, edge in wiring.edges {
    if is_included[number] and (@is_reached[edge.a] or @is_reached[edge.b]) { @has_joined(edge) }
  }
}

// An included edge can only lead out of root's tree, from the current node or one that's queued.
spec fn Search.is_growing(
  self,
  wiring: Wiring,
  is_included: [Bool],
  root: Int,
  current: Size?,
) -> Bool {
  (every node in @queue.items() { @is_in_tree(node, root) })
    and (if current is some(node) { @is_in_tree(node, root) })
    and every number, edge in wiring.edges {
      if is_included[number] and not @has_joined(edge) {
        not (@is_reached[edge.a] and @is_reached[edge.b])
          and (if @is_reached[edge.a] { current == edge.a or @queue.items().has(edge.a) })
          and (if @is_reached[edge.b] { current == edge.b or @queue.items().has(edge.b) })
      }
    }
}

spec fn Search.has_joined(self, edge: Edge) -> Bool {
  @is_reached[edge.a] and @is_reached[edge.b] and @places[edge.a].root == @places[edge.b].root
}

spec fn Search.is_in_tree(self, node: Int, root: Int) -> Bool {
  0 <= node < @places.size and @is_reached[node] and @places[node].root == root
}

// Each node has either stayed as it was, or been reached for the first time by root's tree.
spec fn Search.only_adds_tree(self, before: Search, root: Int) -> Bool {
  before.is_reached.size == @is_reached.size
    and before.places.size == @is_reached.size
    and @places.size == @is_reached.size
    and every node, place in @places {
      if before.is_reached[node] == @is_reached[node] {
        place == before.places[node]
      } else {
        @is_in_tree(node, root)
      }
    }
}
