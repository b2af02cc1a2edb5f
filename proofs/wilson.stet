// Wilson's algorithm in plain terms. The walker is proved to take exactly these steps. They read
// the graph's own edges and weights, and use no table of exits and no marks.

part of walker

internal spec data Stage {
  at: Int,
  path: List<Move>,
  chosen: List<u32>,
  turn: Int = 0,
  requested: Int? = none,
}

internal spec fn Walker.stage(self) -> Stage {
  Stage { at: @at, path: @path, chosen: @chosen, turn: @turn, requested: @requested }
}

// The walker moves at random until it's in a tree.
internal spec fn Stage.needs_number(self, merged: Merged) -> Bool {
  not merged.is_reached(@chosen, @at)
}

internal spec fn Stage.limit(self, merged: Merged) -> Int {
  weight_out(merged.edges, merged.group_of, @at)
}

internal spec fn Stage.moved(self, merged: Merged, number: Int) -> Stage {
  picked = picked_edge(merged.edges, merged.group_of, @at, number)
  if not (0 <= picked < merged.edges.size and 0 <= @at < 1 << 30) { return self }
  edge = merged.edges[picked]
  target = merged.group_of[if merged.group_of[edge.a] == @at { edge.b } else { edge.a }]
  path = @path + [Move { from: u32(@at), edge: u32(picked) }]
  Stage { ..self, at: target, path: without_loop(path, target) }.turned()
}

internal spec fn Stage.attached(self) -> Stage {
  last = @path.last() else return Stage { ..self, at: @turn + 1, turn: @turn + 1 }
  Stage {
    at: last.from,
    path: @path[..@path.size - 1],
    chosen: @chosen + [last.edge],
    turn: @turn,
    requested: if @requested == Int(last.from) { none } else { @requested },
  }.turned()
}

internal spec fn Stage.with_request(self, group: Int) -> Stage {
  Stage { ..self, requested: group }.turned()
}

// With no walk under way, the next one is from the requested group, or else in the usual order.
spec fn Stage.turned(self) -> Stage {
  if @path.size == 0 { Stage { ..self, at: @requested else @turn } } else { self }
}

// The path up to where it first came to this group.
spec fn without_loop(path: [Move], group: Int) -> [Move] {
  path[..path.find_where(move => move.from == group) else path.size]
}

spec fn picked_edge(edges: [Edge], group_of: [Size], group: Int, number: Int) -> Int {
  claim if 0 <= number < weight_out(edges, group_of, group) {
    0 <= result < edges.size and leaves(edges[result], group_of, group)
  }

  if edges.size == 0 { return -1 }
  earlier = edges[..edges.size - 1]
  if number >= weight_out(earlier, group_of, group) { return edges.size - 1 }
  picked_edge(earlier, group_of, group, number)
}

// Of the numbers below the limit, an edge that leaves the group is picked by a run that's as long
// as its weight. The runs follow each other without a gap, so no number is left for any other edge.
internal proof fn weight_is_share(
  edges: [Edge],
  group_of: [Size],
  group: Int,
  picked: Int,
  number: Int,
) {
  require every edge in edges { edge.weight >= 1 }
  require 0 <= picked < edges.size, leaves(edges[picked], group_of, group)

  spec first = weight_out(edges[..picked], group_of, group)

  require first <= number < first + edges[picked].weight
  decreases edges.size

  claim picked_edge(edges, group_of, group, number) == picked
  claim 0 <= number < weight_out(edges, group_of, group)

  spec earlier = edges[..edges.size - 1]
  if picked < earlier.size { weight_is_share(earlier, group_of, group, picked, number) }
}

internal spec fn Walker.is_sound(self, merged: Merged) -> Bool {
  @has_true_marks(merged) and if @path.size == 0 { @at == (@requested else @turn) }
}

// What the walker keeps true, so that its marks can stand in for searches.
spec fn Walker.has_true_marks(self, merged: Merged) -> Bool {
  @marks.size == merged.table.size()
    and @at <= @marks.size
    and merged.grows_trees(@chosen)
    and (every group, mark in @marks { mark.is_attached == merged.is_reached(@chosen, group) })
    and (every index in 0..@path.size { @is_on_path(merged, index) })
    and @turn <= @marks.size
    and (every group in 0..@turn { @marks[group].is_attached })
    and if @requested is some(group) { group < @marks.size and not @marks[group].is_attached }
}

internal spec fn Walker.is_saved_as(self, merged: Merged, saved: SavedWalker) -> Bool {
  @is_sound(merged)
    and @chosen == saved.chosen
    and @turn == saved.turn
    and @requested == saved.requested
    and @group_at(0) == saved.start
    and @path.size == saved.walk.size
    and every index, move in @path { move.edge == saved.walk[index] }
}

// The move leads from a group that's outside the trees, and is on the path once, to the next one.
spec fn Walker.is_on_path(self, merged: Merged, index: Int) -> Bool {
  move = @path[index]
  move.from < @marks.size
    and move.from != @at
    and not @marks[move.from].is_attached
    and @marks[move.from].path_index == index
    and crosses(merged.edges, merged.group_of, move.edge, move.from, @group_at(index + 1))
}

spec fn Walker.group_at(self, index: Int) -> Int {
  if 0 <= index < @path.size { @path[index].from } else { @at }
}
