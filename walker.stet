// Wilson's algorithm, one small step at a time.
//
// A walk starts at the requested group, or else at the lowest that isn't attached to a tree. It
// moves at random, erasing each loop as it closes, until it meets a tree. Its path is then attached
// from the far end back.
//
// Walks may start in any order without changing a chance, but dropping a path would favor some
// forests. So the walker only turns to another group when it has no path.
//
// Every forest takes the same number of steps apart from its erased loops, and the loops are
// independent of the forest. That's why giving up at a budget favors no forest, so don't add a step
// that depends on how many walks there were.

part proofs/wilson

import ./exits { crosses, leaves, pick, total_weight, weight_out }
import ./merged { Merged }
import ./saves { Detour }
import ./wiring { Edge }

internal type Walker {
  // The group that the walker is at, or the number of groups when it's done.
  internal readonly at: Size,
  // The loop-free path from the start of this walk to `at`.
  internal readonly path: List<Move>,
  // The edges that have been attached.
  internal readonly chosen: List<u32>,
  // The first group that hasn't been passed over.
  internal readonly turn: Size,
  // A group that goes ahead of its turn. It's forgotten as soon as it's attached.
  internal readonly requested: Size?,
  marks: List<Mark>,
}

internal data Move { from: u32, edge: u32 }

// `path_index` is where the group last was on the path. Erasing a loop doesn't clear it, so it only
// counts if the path's move at that index is from this group.
data Mark { is_attached: Bool = false, path_index: u32 = 0 }

internal fn Walker.new(merged: Merged) -> Walker {
  claim never panics
  claim result.is_sound(merged) and result.stage() == Stage { at: 0, path: [], chosen: [] }

  var marks = List.filled(merged.group_count(), Mark {})
  for anchor in merged.anchors { marks[anchor].is_attached = true }

  Walker { at: 0, path: [], chosen: [], turn: 0, requested: none, marks }
}

// Attaches the chosen edges, and then walks from `start`. These may be forged, so it returns none
// unless they make trees and a loop-free walk that the algorithm can go on from.
internal fn Walker.restore(
  merged: Merged,
  edges: [Edge],
  chosen: [u32],
  start: Size,
  walk: [u32],
  detour: Detour?,
) -> Walker? {
  proved require edges == merged.edges

  claim never panics
  claim terminates
  claim if result is some(walker) { walker.is_sound(merged) }

  // A real walker's state is never refused, and comes back as it was.
  claim every saved: Walker {
    if saved.is_saved_as(merged, chosen, start, walk, detour) {
      result is some(walker) and walker.stage() == saved.stage()
    }
  }

  var walker = Walker.new(merged)
  for index, number in chosen {
    invariant walker.is_sound(merged)
      and walker.stage() == Stage { at: 0, path: [], chosen: chosen[..index] }

    (a, b) = try merged.groups_joined_by(edges, number)
    if walker.marks[a].is_attached == walker.marks[b].is_attached { return none }
    walker.marks[a].is_attached = true
    walker.marks[b].is_attached = true
    walker.chosen.push(number)
  }

  walker.turn = detour?.turn else start
  if max(start, walker.turn) > walker.marks.size { return none }
  if not walker.marks[..walker.turn].all(mark => mark.is_attached) { return none }

  walker.requested = detour?.requested
  if walker.requested is some(group) and (try walker.marks.get(group)).is_attached { return none }

  if walk.is_empty() and start != walker.next_start() { return none }
  walker.at = start
  for index, number in walk {
    invariant walker.has_true_marks(merged) and walker.path.size == index
    invariant if index == 0 { walker.at == start }
    invariant every saved: Walker {
      if saved.is_saved_as(merged, chosen, start, walk, detour) {
        walker.path == saved.path[..index] and walker.at == saved.group_at(index)
      }
    }

    (a, b) = try merged.groups_joined_by(edges, number)
    if (walker.at != a and walker.at != b) or walker.marks[walker.at].is_attached { return none }
    proof pigeonhole_in_range(walker.path, move => Int(move.from), 0, walker.marks.size)
    walker.cross(number, u32(if walker.at == a { b } else { a }))
    if walker.path.size <= index { return none }  // That closed a loop.
  }

  walker
}

internal fn Walker.is_done(self) -> Bool { @at == @marks.size }

internal fn Walker.is_attached(self, group: Size) -> Bool { @marks[group].is_attached }

// The group that the present walk began at.
internal fn Walker.start(self) -> Size {
  if @path.first() is some(first) { first.from } else { @at }
}

internal fn Walker.detour(self) -> Detour? {
  if @requested is none and @start() == @turn { return none }
  Detour { turn: @turn, requested: @requested }
}

// The group that the walker goes to whenever it has no path.
fn Walker.next_start(self) -> Size { @requested else @turn }

internal fn Walker.request(edit self, group: Size, merged: ProofOnly<Merged>) {
  proved require @is_sound(merged) and group < @marks.size and not @is_attached(group)

  claim never panics
  claim @is_sound(merged) and @stage() == (old self).stage().with_request(group)

  @requested = group
  if @path.is_empty() { @at = group }
}

// How many steps have needed no number. Each of them attached an edge or passed a group.
internal fn Walker.plain_steps(self) -> Size { @chosen.size + @turn }

// If the next step is a random move, returns the limit that its number has to be below.
internal fn Walker.limit(self, merged: Merged) -> Int? {
  proved require @is_sound(merged) and @at < @marks.size

  claim never panics
  claim (result is not none) == @stage().needs_number(merged)
  claim if result is some(limit) { limit == @stage().limit(merged) }

  if @marks[@at].is_attached { none } else { total_weight(merged.exits_of(@at)) }
}

// Leaves by the exit that the number picks, and erases the loop if that returns to the path.
internal inline fn Walker.move(edit self, merged: Merged, number: Int) {
  proved require @is_sound(merged) and @at < @marks.size and @stage().needs_number(merged)
  proved require 0 <= number < @stage().limit(merged)

  claim never panics
  claim @is_sound(merged) and @stage() == (old self).stage().moved(merged, number)

  spec before = self
  proof pigeonhole_in_range(@path, move => Int(move.from), 0, @marks.size)
  exit = pick(merged.exits_of(@at), number)
  @cross(exit.edge, exit.target)
  spec taken = Move { from: u32(before.at), edge: exit.edge }
  proof weight_is_share(merged.edges, merged.group_of, before.at, exit.edge, number)
  prove @path == without_loop(before.path + [taken], exit.target)
}

inline fn Walker.cross(edit self, edge: u32, target: u32) {
  @marks[@at].path_index = u32(@path.size)
  @path.push(Move { from: u32(@at), edge })
  @at = target

  index = @marks[@at].path_index
  if @path.get(index)?.from == target {
    @path.truncate(index)
    if index == 0 { @at = @next_start() }
  }
}

// Attaches the path's last move, or with no path left, goes on to the next group.
internal fn Walker.attach(edit self, merged: ProofOnly<Merged>) {
  proved require @is_sound(merged) and @at < @marks.size and not @stage().needs_number(merged)

  claim never panics
  claim @is_sound(merged) and @stage() == (old self).stage().attached()

  if @path.pop() is some(last) {
    @marks[last.from].is_attached = true
    @chosen.push(last.edge)
    if @requested == last.from { @requested = none }
    @at = if @path.is_empty() { @next_start() } else { last.from }
  } else {
    @turn += 1
    @at = @turn
  }
}
