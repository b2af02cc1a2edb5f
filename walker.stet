// Wilson's algorithm, one small step at a time.
//
// A walk starts at the requested group, or else at the lowest that isn't attached to a tree. It
// moves at random, erasing each loop as it closes, until it meets a tree. Its path is then attached
// from the far end back.
//
// Walks may start in any order without changing a chance, but dropping a path would favor some
// forests. So the walker only turns to another group when it has no path.
//
// Every forest takes the same number of steps apart from its erased loops, and the loops are
// independent of the forest. That's why giving up at a budget favors no forest, so don't add a step
// that depends on how many walks there were.

part proofs/wilson

import ./exits { crosses, leaves, pick, total_weight, weight_out }
import ./merged { Merged }
import ./wiring { Edge }

internal type Walker {
  // The group that the walker is at, or the number of groups when it's done.
  internal readonly at: Size,
  // The loop-free path from the start of this walk to `at`.
  internal readonly path: List<Move>,
  // The edges that have been attached.
  internal readonly chosen: List<u32>,
  // The first group that hasn't been passed over.
  internal readonly turn: Size,
  // A group that goes ahead of its turn. It's forgotten as soon as it's attached.
  internal readonly requested: Size?,
  marks: List<Mark>,
}

internal data Move { from: u32, edge: u32 }

// `path_index` is where the group last was on the path. Erasing a loop doesn't clear it, so it only
// counts if the path's move at that index is from this group.
data Mark { is_attached: Bool = false, path_index: u32 = 0 }

// What's saved of a walker. The rest is worked out again from this and the graph.
internal data SavedWalker {
  chosen: List<u32>,
  turn: Size,
  requested: Size?,
  // The group that the present walk began at, and the edges that it has crossed.
  start: Size,
  walk: List<u32>,
}

internal fn Walker.new(merged: Merged) -> Walker {
  claim never panics
  claim result.is_sound(merged) and result.stage() == Stage { at: 0, path: [], chosen: [] }

  var marks = List.filled(merged.group_count(), Mark {})
  for anchor in merged.anchors { marks[anchor].is_attached = true }

  Walker { at: 0, path: [], chosen: [], turn: 0, requested: none, marks }
}

internal fn Walker.save(self) -> SavedWalker {
  SavedWalker {
    chosen: copy @chosen,
    turn: @turn,
    requested: @requested,
    start: if @path.first() is some(first) { first.from } else { @at },
    walk: @path.map(move => move.edge),
  }
}

// What's saved may be forged, so this returns none unless it makes trees and a loop-free walk that
// the algorithm can go on from.
internal fn Walker.restore(merged: Merged, edges: [Edge], saved: SavedWalker) -> Walker? {
  proved require edges == merged.edges

  claim never panics
  claim terminates
  claim if result is some(walker) { walker.is_sound(merged) }

  // A real walker's state is never refused, and comes back as it was.
  claim every real: Walker {
    if real.is_saved_as(merged, saved) { result is some(walker) and walker.stage() == real.stage() }
  }

  attached = try Walker.with_chosen(merged, edges, saved.chosen)
  ready = try attached.with_order(saved)
  ready.with_walk(merged, edges, saved)
}

// Attaches the edges to a new walker's trees. Each has to bring in one more group.
fn Walker.with_chosen(merged: Merged, edges: [Edge], chosen: [u32]) -> Walker? {
  proved require edges == merged.edges

  claim never panics
  claim terminates
  claim (result is not none) == merged.grows_trees(chosen)
  claim if result is some(walker) {
    walker.is_sound(merged) and walker.stage() == Stage { at: 0, path: [], chosen }
  }

  var walker = Walker.new(merged)
  for index, number in chosen {
    invariant walker.is_sound(merged)
      and walker.stage() == Stage { at: 0, path: [], chosen: chosen[..index] }

    (a, b) = try merged.groups_joined_by(edges, number)
    if walker.marks[a].is_attached == walker.marks[b].is_attached { return none }
    walker.marks[a].is_attached = true
    walker.marks[b].is_attached = true
    walker.chosen.push(number)
  }

  walker
}

// Takes up the turn and the request, and goes to the walk's start. The groups before the turn have
// to be attached, the requested one mustn't be, and only a walk that's under way can be from a
// group that isn't next.
fn Walker.with_order(take self, saved: SavedWalker) -> Walker? {
  if max(saved.start, saved.turn) > @marks.size { return none }
  if not @marks[..saved.turn].all(mark => mark.is_attached) { return none }
  if saved.requested is some(group) and (try @marks.get(group)).is_attached { return none }

  @turn = saved.turn
  @requested = saved.requested
  @at = saved.start
  if saved.walk.is_empty() and @at != @next_start() { return none }
  self
}

// Crosses the walk's edges again. Each has to lead on from outside the trees, and close no loop.
fn Walker.with_walk(take self, merged: Merged, edges: [Edge], saved: SavedWalker) -> Walker? {
  proved require edges == merged.edges
  proved require @has_true_marks(merged) and @path.size == 0 and @at == saved.start
  proved require @chosen == saved.chosen

  for index, number in saved.walk {
    invariant @has_true_marks(merged) and @path.size == index
    invariant if index == 0 { @at == saved.start }
    invariant every real: Walker {
      if real.is_saved_as(merged, saved) {
        @path == real.path[..index] and @at == real.group_at(index)
      }
    }

    (a, b) = try merged.groups_joined_by(edges, number)
    if (@at != a and @at != b) or @marks[@at].is_attached { return none }
    proof pigeonhole_in_range(@path, move => Int(move.from), 0, @marks.size)
    @cross(number, u32(if @at == a { b } else { a }))
    if @path.size <= index { return none }  // That closed a loop.
  }

  self
}

internal fn Walker.is_done(self) -> Bool { @at == @marks.size }

internal fn Walker.is_attached(self, group: Size) -> Bool { @marks[group].is_attached }

// The group that the walker goes to whenever it has no path.
fn Walker.next_start(self) -> Size { @requested else @turn }

internal fn Walker.request(edit self, group: Size, merged: ProofOnly<Merged>) {
  proved require @is_sound(merged) and group < @marks.size and not @is_attached(group)

  claim never panics
  claim @is_sound(merged) and @stage() == (old self).stage().with_request(group)

  @requested = group
  if @path.is_empty() { @at = group }
}

// How many steps have needed no number. Each of them attached an edge or passed a group.
internal fn Walker.plain_steps(self) -> Size { @chosen.size + @turn }

// If the next step is a random move, returns the limit that its number has to be below.
internal fn Walker.limit(self, merged: Merged) -> Int? {
  proved require @is_sound(merged) and @at < @marks.size

  claim never panics
  claim (result is not none) == @stage().needs_number(merged)
  claim if result is some(limit) { limit == @stage().limit(merged) }

  if @marks[@at].is_attached { none } else { total_weight(merged.exits_of(@at)) }
}

// Leaves by the exit that the number picks, and erases the loop if that returns to the path.
internal inline fn Walker.move(edit self, merged: Merged, number: Int) {
  proved require @is_sound(merged) and @at < @marks.size and @stage().needs_number(merged)
  proved require 0 <= number < @stage().limit(merged)

  claim never panics
  claim @is_sound(merged) and @stage() == (old self).stage().moved(merged, number)

  spec before = self
  proof pigeonhole_in_range(@path, move => Int(move.from), 0, @marks.size)
  exit = pick(merged.exits_of(@at), number)
  @cross(exit.edge, exit.target)
  spec taken = Move { from: u32(before.at), edge: exit.edge }
  proof weight_is_share(merged.edges, merged.group_of, before.at, exit.edge, number)
  prove @path == without_loop(before.path + [taken], exit.target)
}

inline fn Walker.cross(edit self, edge: u32, target: u32) {
  @marks[@at].path_index = u32(@path.size)
  @path.push(Move { from: u32(@at), edge })
  @at = target

  index = @marks[@at].path_index
  if @path.get(index)?.from == target {
    @path.truncate(index)
    if index == 0 { @at = @next_start() }
  }
}

// Attaches the path's last move, or with no path left, goes on to the next group.
internal fn Walker.attach(edit self, merged: ProofOnly<Merged>) {
  proved require @is_sound(merged) and @at < @marks.size and not @stage().needs_number(merged)

  claim never panics
  claim @is_sound(merged) and @stage() == (old self).stage().attached()

  if @path.pop() is some(last) {
    @marks[last.from].is_attached = true
    @chosen.push(last.edge)
    if @requested == last.from { @requested = none }
    @at = if @path.is_empty() { @next_start() } else { last.from }
  } else {
    @turn += 1
    @at = @turn
  }
}
