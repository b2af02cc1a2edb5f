import codec
import random
import spanning { BadNumber, BadSave, Edge, Graph, Sampler }
import ./helpers { grid }
import ./model { Request, Small, ring, ring_with, run_on, view }

const ring_numbers: List<Int> = [3, 0, 3, 1]

fn ring_after(steps: Size) -> Sampler {
  var sampler = Sampler.new(ring())
  _ = run_on(edit sampler, steps, ring_numbers)
  sampler
}

test "a restored sampler shows what the saved one did, and goes on from there" {
  root = each(0, 3)
  graph = Graph.new(4, model.ring_edges(), roots: [root])
  var sampler = Sampler.restore(ring_after(4).save(), graph)
  expect sampler.progress().steps == 4 and sampler.progress().numbers_used == 3
  expect sampler.settled() == [0] and sampler.walk() == [2]

  forest = run_on(edit sampler, 100, ring_numbers)
  expect forest?.edges == [0, 2, 3] and forest?.roots == [root]
  expect sampler.progress().steps == 9
}

test "the same steps give the same bytes, after pauses, a failure or restoring" {
  saved = ring_after(4).save()
  var sampler = Sampler.new(ring())
  for _ in 0..4 { _ = run_on(edit sampler, 1, ring_numbers) }

  expect sampler.run(1, _ => 2) fails BadNumber { number: 2, limit: 2 }
  expect sampler.save() == saved
  expect Sampler.restore(saved, ring()).save() == saved
}

test "a sampler that's saved after a bad number goes on from the step that failed" {
  var sampler = ring_with([3])
  expect run_on(edit sampler, 100, [1, 4]) fails BadNumber { number: 4, limit: 4 }
  expect sampler.progress().steps == 3 and sampler.progress().numbers_used == 1
  expect sampler.settled() == [0, 3] and sampler.walk() == []

  var restored = Sampler.restore(sampler.save(), ring())
  expect run_on(edit restored, 100, [1, 3]) is not none
  expect restored.progress().steps == 7 and restored.progress().numbers_used == 2
  expect restored.settled() == [0, 3, 2]
}

test "a finished sampler is restored as finished, and asks for no number" {
  var sampler = Sampler.new(Graph.new(5, model.scattered_edges()))
  _ = run_on(edit sampler, 6, [0])
  var restored = Sampler.restore(sampler.save(), Graph.new(5, model.scattered_edges()))
  expect restored.is_done() and view(restored) == view(sampler)

  forest = run_on(edit restored, 100, [])
  expect forest?.edges == [0, 2] and forest?.roots == [0, 2, 4]
  expect Sampler.restore(Sampler.new(Graph.new(0, [])).save(), Graph.new(0, [])).is_done()
}

test "a finished sampler that's restored with another root keeps it, and so does the first" {
  var sampler = Sampler.new(ring())
  expect run_on(edit sampler, 100, [1, 0])?.edges == [0, 1, 2] and sampler.progress().steps == 7

  var restored = Sampler.restore(sampler.save(), Graph.new(4, model.ring_edges(), roots: [3]))
  for _ in 0..3 {
    forest = run_on(edit restored, 0, [])
    expect forest?.edges == [0, 1, 2] and forest?.roots == [3]
  }

  expect run_on(edit sampler, 0, [])?.roots == [0]
}

// One sampler is restored after every step, and the other never is.
fn expect_unaffected(graph: Graph, rerooted: Graph, seed: Int, requests: [Request] = []) {
  var rng = random.new(seed), plain = Sampler.new(graph)
  var other_rng = random.new(seed), other = Sampler.new(graph)
  loop {
    model.make_due_requests(edit plain, requests)
    model.make_due_requests(edit other, requests)
    saved = other.save()
    expect saved == plain.save() and saved.size <= 200 + 8 * graph.node_count()
    other = Sampler.restore(saved, rerooted)
    expect view(other) == view(plain) and other.is_done() == plain.is_done()
    expect model.joined_nodes(other) == model.joined_nodes(plain)

    forest = other.run(1, limit => other_rng.below(limit))
    expect forest?.edges == plain.run(1, limit => rng.below(limit))?.edges
    if forest is some(finished) {
      expect finished.roots == rerooted.roots() and rng.next() == other_rng.next()
      return
    }
  }
}

test "restoring after every step changes nothing but the roots" (small: Small, seed: Int) {
  graph = small.graph() else return
  expect_unaffected(graph, Graph.new(small.node_count(), small.edges(), [small.last_node]), seed)
}

test "restoring a maze after every step changes nothing but its root" {
  edges = grid(12, 12)
  expect_unaffected(Graph.new(144, edges), Graph.new(144, edges, roots: [143]), 1)
}

test "restoring loses no request, and no place in the usual order" (small: Small, seed: Int) {
  graph = small.graph() else return
  rerooted = Graph.new(small.node_count(), small.edges(), [small.last_node])
  expect_unaffected(graph, rerooted, seed, model.drawn_requests(small.node_count(), 6, 3, ~seed))
}

test "restoring a maze after every step loses no request" {
  graph = Graph.new(144, grid(12, 12))
  expect_unaffected(graph, graph, 1, model.drawn_requests(144, 100, each(5, 40), 2))
}

test "a request that's been replaced, or that changed nothing, leaves no trace in a save" {
  saved = ring_with([3]).save()
  expect ring_with([each(2, 3), 3, 1]).save() == saved
  expect ring_with([1]).save() == ring_after(0).save() and saved != ring_after(0).save()
}

// Each of these differs from the ring in one way.
fn other_graphs() -> List<Graph> {
  edges = model.ring_edges()
  var graphs: List<Graph> = [
    Graph.new(5, edges),
    Graph.new(4, edges[..4]),
    Graph.new(4, edges + [Edge { a: 0, b: 0, rule: :banned }]),
    Graph.new(4, [edges[0], edges[1], edges[3], edges[2], edges[4]]),
  ]

  for (number, edge) in [
    (1, Edge { ..edges[1], weight: 4 }),
    (1, Edge { ..edges[1], weight: 3 + (1 << 56) }),
    (1, Edge { ..edges[1], a: 0 }),
    (1, Edge { ..edges[1], b: 3 }),
    (1, Edge { ..edges[1], a: 2, b: 1 }),
    (0, Edge { ..edges[0], rule: :optional }),
    (4, Edge { ..edges[4], rule: :optional }),
    (4, Edge { ..edges[4], rule: :required }),
    (4, Edge { ..edges[4], weight: 2 }),
  ] {
    var changed = copy edges
    changed[number] = edge
    graphs.push(Graph.new(4, changed))
  }

  graphs
}

test "a save is refused on another graph" {
  saved = ring_after(4).save()
  for graph in other_graphs() { expect Sampler.restore(saved, graph) fails :another_graph }
}

test "a save that's cut short, lengthened or changed is damaged, whatever the graph" {
  saved = each(ring_after(4).save(), ring_with([3]).save())
  for graph in [ring()] + other_graphs() {
    expect Sampler.restore(saved + [0], graph) fails :damaged
    for at, byte in saved {
      expect Sampler.restore(saved[..at], graph) fails :damaged

      var changed = copy saved
      for flipped in 1..=255 {
        changed[at] = byte ^ u8(flipped)
        expect Sampler.restore(changed, graph) fails :damaged
      }
    }
  }
}

test "bytes that aren't a save are damaged" (noise: List<u8>) {
  expect Sampler.restore(noise, ring()) fails :damaged
}

expect "{BadSave.damaged}" == "the bytes aren't a whole, undamaged save of a sampler"
expect "{BadSave.another_graph}" == "the save is of a graph with other nodes or edges"

test "a save doesn't grow with the steps" {
  heavy = 1_000_000_000_000
  graph = Graph.new(4, [
    Edge { a: 0, b: 1, weight: heavy },
    Edge { a: 2, b: 3, weight: heavy },
    Edge { a: 1, b: 2 },
  ])

  var sampler = Sampler.new(graph)
  expect sampler.run(10_000_000, _ => 0) is none
  expect sampler.save().size <= 232
  expect Sampler.restore(sampler.save(), graph).progress().steps == 10_000_000
}

// The first version wrote these bytes, and users have others like them. Never change them.
test "the first version's save of a ring is read" {
  saved = codec.from_hex(
    "f79151f4d56ce2cd862c4b434bf4613682019df7fe4103040141020658207f214bb7f5357cc05dce452c871bbd"
      + "747b9a543da813083019c29411d2027a12"
  ) else panic("it's hex")
  expect view(Sampler.restore(saved, ring())) == view(ring_after(6))
  expect ring_after(6).save() == saved
}

test "the first version's save of a maze is read" {
  saved = codec.from_hex(
    "26717e226e3749dc862c4b434bf4613682019df7fe521618406766653d3b3a13001902031a1c1d0519db0107e9"
      + "1829210048006f007000980099009a007400760078007900530054002e00560057007f008000a800cf00f600"
      + "1d011c011a01400167018e01b501dc01db010102280227024d02740275027602500252027a02790219f40158"
      + "20dc2e5b2019094f14a4107ebb868d5e25d6e42c90a22f17b6e9faed938b5fa252"
  ) else panic("it's hex")
  graph = Graph.new(400, grid(20, 20))
  var rng = random.new(7), sampler = Sampler.new(graph)
  _ = sampler.run(500, limit => rng.below(limit))
  expect view(Sampler.restore(saved, graph)) == view(sampler)
  expect sampler.save() == saved
}

test "a finished sampler's save keeps its bytes, and is restored as finished" {
  saved = codec.from_hex(
    "3e1509c072a29f08862c4b434bf4613682019df7fe4201020203400758207f214bb7f5357cc05dce452c871bbd"
      + "747b9a543da813083019c29411d2027a12"
  ) else panic("it's hex")
  var sampler = Sampler.new(ring())
  expect run_on(edit sampler, 100, [1, 0]) is not none and sampler.progress().steps == 7
  expect sampler.save() == saved and saved.size == 62

  var restored = Sampler.restore(saved, ring())
  expect restored.is_done()
  expect restored.progress().steps == 7 and restored.progress().numbers_used == 2
  expect run_on(edit restored, 0, [])?.edges == [0, 1, 2]
}

test "the save of a walk that's being attached out of its turn keeps its bytes, and is read" {
  saved = codec.from_hex(
    "91deb97c0256b40c862c4b434bf4613682019df7fe4101020241020358207f214bb7f5357cc05dce452c871bbd"
      + "747b9a543da813083019c29411d2027a12823143d8b700e0"
  ) else panic("it's hex")
  var sampler = ring_with([3])
  _ = run_on(edit sampler, 1, [0])
  sampler.request(2)
  _ = run_on(edit sampler, 2, [0, 0])
  expect sampler.progress().numbers_used == 2
  expect sampler.settled() == [0, 1] and sampler.walk() == [2]
  expect model.joined_nodes(sampler) == [0, 1, 2]
  expect sampler.save() == saved and saved.size == 69

  var restored = Sampler.restore(saved, ring())
  expect run_on(edit restored, 100, [])?.edges == [0, 1, 2] and restored.progress().steps == 7
}

// The first version with requests wrote these. Never change them either.
test "an earlier version's save in which a request waits for another's walk is read" {
  var sampler = ring_with([3])
  _ = run_on(edit sampler, 1, [1])
  sampler.request(2)
  saved = codec.from_hex(
    "c988bc375ea88379862c4b434bf4613682019df7fe40010241030158207f214bb7f5357cc05dce452c871bbd74"
      + "7b9a543da813083019c29411d2027a12823143d8b70001"
  ) else panic("it's hex")
  var restored = Sampler.restore(saved, ring())
  expect view(restored) == view(sampler)
  expect run_on(edit restored, 3, [1, 0]) is none and restored.settled() == [0, 3, 1]
}
