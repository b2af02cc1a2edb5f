// These saves are forged, with a checksum and a fingerprint that are right.

import crc
import random
import ../graphs { Graph }
import ../sampler { Sampler }
import ../saves { Detour, Save, fingerprint }
import ./model { Small }

const checksum_size = 8

fn forged(graph: Graph, chosen: List<u32>, start: Size, walk: List<u32>) -> Save {
  fingerprint = fingerprint(graph.node_count(), graph.edges())
  Save { fingerprint, steps: 0, numbers_used: 0, start, walk, chosen }
}

fn with_checksum(body: [u8]) -> List<u8> { concat([crc.crc64(0, body).le_bytes(), body]) }

// Returns whether the bytes were accepted. If so, they have to lead to an allowed forest.
fn expect_harmless(encoded: [u8], graph: Graph) -> Bool {
  var sampler = Sampler.restore(encoded, graph) catch _ { return false }
  var rng = random.new(1)
  loop {
    before = model.view(sampler)
    joined = model.joined_nodes(sampler)
    expect Set.of(before.settled + before.walk).size == before.settled.size + before.walk.size
    expect before.walk.all(number => graph.edges()[number].rule == :optional)
    sampler = Sampler.restore(sampler.save(), graph)
    expect model.view(sampler) == before

    result = sampler.run(1, limit => rng.below(limit))
    expect sampler.settled()[..before.settled.size] == before.settled
    expect joined.all(node => sampler.is_joined(node))
    forest = result else continue
    expect model.is_allowed(graph.node_count(), graph.edges(), forest.edges)
    expect sampler.settled().sorted() == forest.edges and sampler.walk() == []
    expect model.joined_nodes(sampler).size == graph.node_count()
    return true
  }
}

// Every list of up to `size` numbers below `limit`.
fn all_lists(size: Size, limit: u32) -> List<List<u32>> {
  var lists: List<List<u32>> = [[]]
  if size == 0 { return lists }
  for shorter in all_lists(size - 1, limit) {
    for number in 0..limit { lists.push(shorter + [number]) }
  }

  lists
}

test "no short lists of edges lead to a bad forest" {
  edges = model.mixed_edges()
  graph = Graph.new(model.mixed_node_count, edges)
  var accepted = 0
  for numbers in all_lists(4, u32(edges.size + 1)) {
    for cut in 0..=numbers.size {
      var save = forged(graph, numbers[..cut], 0, numbers[cut..])
      for start in 0..=8 {
        save.start = start
        if expect_harmless(save.encode(), graph) { accepted += 1 }
      }
    }
  }

  expect accepted > 100
}

test "a forged save that breaks the graph's rules is damaged" {
  // The groups are nodes 0 and 1, which is the anchor, then node 2, and then node 3.
  ring = model.ring()
  expect expect_harmless(forged(ring, [], 1, [2, 3]).encode(), ring)
  for save in [
    forged(ring, [0], 0, []),                // A required edge is chosen.
    forged(ring, [4], 0, []),                // So is a banned one.
    forged(ring, [u32.max_value()], 0, []),  // So is one that isn't there.
    forged(ring, [1, 1], 0, []),             // An edge is chosen twice.
    forged(ring, [1, 2, 3], 3, []),          // The chosen edges form a loop.
    forged(ring, [2], 0, []),                // They don't reach the anchor.
    forged(ring, [1], 3, []),                // It has finished without node 3.
    forged(ring, [1, 2], 4, []),             // It's past the end.
    forged(ring, [1, 2], 3, [3]),            // It walks on after the end.
    forged(ring, [], 1, [4]),                // The walk crosses a banned edge.
    forged(ring, [], 1, [3]),                // It jumps.
    forged(ring, [], 1, [2, 2]),             // It has a loop.
    forged(ring, [], 1, [1, 3]),             // It goes through the tree.
  ] {
    expect Sampler.restore(save.encode(), ring) fails :damaged
  }
}

test "no detour leads to a bad forest" {
  graph = model.ring()
  var accepted = 0
  for numbers in all_lists(3, 4) {
    for cut in 0..=numbers.size {
      for start in 0..=4 {
        save = forged(graph, numbers[..cut], start, numbers[cut..])
        for turn in 0..=4 {
          for group in -1..=4 {
            detour = Detour { turn, requested: Size.of(group) }
            if expect_harmless(save.encode(detour), graph) { accepted += 1 }
          }
        }
      }
    }
  }

  expect accepted > 50
}

test "a forged detour that the algorithm can't go on from is damaged" {
  ring = model.ring()
  expect expect_harmless(forged(ring, [], 2, []).encode(Detour { turn: 1, requested: 2 }), ring)
  for (start, detour) in [
    (0, Detour { turn: 0, requested: 0 }),        // The requested group is joined.
    (3, Detour { turn: 0, requested: 3 }),        // It isn't there.
    (1, Detour { turn: 1, requested: 2 }),        // A walk is about to begin from another.
    (2, Detour { turn: 1, requested: none }),     // One is about to begin out of turn.
    (2, Detour { turn: 2, requested: 2 }),        // Node 2 was passed over before it was joined.
    (2, Detour { turn: 1 << 40, requested: 2 }),  // The turn is past the end.
  ] {
    expect Sampler.restore(forged(ring, [], start, []).encode(detour), ring) fails :damaged
  }
}

test "forged counts stop at the largest Int" {
  ring = model.ring()
  count = Int.max_value() - each(0, 1, 2)
  save = Save { ..forged(ring, [], 0, []), steps: count, numbers_used: count }
  expect expect_harmless(save.encode(), ring)

  var sampler = Sampler.restore(save.encode(), ring)
  expect sampler.run(100, _ => 0) is not none
  expect sampler.progress().steps == Int.max_value()
  expect sampler.progress().numbers_used == Int.max_value()
}

// Lengthens the sampler's save, cuts it and changes its bytes, and mends the checksum each time.
fn expect_changes_harmless(sampler: Sampler, edit rng: random.Rng) {
  saved = sampler.save()
  body = saved[checksum_size..]
  expect expect_harmless(with_checksum(body), sampler.graph)
  expect Save.decode(with_checksum(body + [0])) is none

  // Cutting off just a detour leaves the bytes of another save.
  (save, _) = Save.decode(saved) else panic("it's a real save")
  for at in 0..body.size {
    cut = with_checksum(body[..at])
    expect (Save.decode(cut) is not none) == (cut == save.encode())
    _ = expect_harmless(cut, sampler.graph)

    var changed = copy body
    for byte in [u8(rng.below(10)), u8(rng.below(256))] {
      changed[at] = byte
      _ = expect_harmless(with_checksum(changed), sampler.graph)
    }
  }
}

test "no change to a real save does harm, even with its checksum mended" (
  small: Small,
  seed: Int,
  steps: u8,
) {
  graph = small.graph() else return
  var rng = random.new(seed), sampler = Sampler.new(graph)
  _ = sampler.run(steps % 16, limit => rng.below(limit))
  expect Save.decode(sampler.save()) is some((_, none))
  expect_changes_harmless(sampler, edit rng)
}

test "no change to a real save that holds a request does harm" (
  small: Small,
  seed: Int,
  steps: u8,
) {
  graph = small.graph() else return
  var rng = random.new(seed), sampler = Sampler.new(graph)
  sampler.request(small.last_node)
  _ = sampler.run(steps % 8, limit => rng.below(limit))
  sampler.request(rng.below(small.node_count()))
  expect_changes_harmless(sampler, edit rng)
}
