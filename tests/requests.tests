import random
import spanning { BadNumber, Edge, Graph, Sampler, UnknownNode }
import ./model { Small, joined_nodes, ring_with, run_on, view }

test "a node is joined once settled edges lead to it, wherever the root is" {
  var sampler = Sampler.new(Graph.new(4, model.ring_edges(), roots: [each(0, 3)]))
  for step in 0..=9 {
    expect joined_nodes(sampler)
      == if step < 6 { [0, 1] } else if step == 6 { [0, 1, 3] } else { [0, 1, 2, 3] }
    expect not [-1, 4, Int.min_value(), Int.max_value()].any(node => sampler.is_joined(node))
    _ = run_on(edit sampler, 1, [3, 0, 3, 1])
  }
}

test "each piece starts with one node joined, and the settled edges join the rest" (
  small: Small,
  seed: Int,
) {
  graph = small.graph() else return
  var rng = random.new(seed), sampler = Sampler.new(graph)
  first = joined_nodes(sampler)
  pieces = model.piece_labels(small.node_count(), small.edges())
  groups = model.group_labels(small.node_count(), small.edges())
  expect Set.of(first.map(node => groups[node])).keys().map(group => pieces[group]).sorted()
    == graph.roots()

  loop {
    trees = model.labels(small.node_count(), sampler.settled().map(number => graph.edges()[number]))
    for node, tree in trees {
      expect sampler.is_joined(node) == first.any(anchor => trees[anchor] == tree)
    }

    if sampler.is_done() { break }
    _ = sampler.run(1, limit => rng.below(limit))
  }

  expect joined_nodes(sampler).size == small.node_count()
}

test "the heaviest node counts only the optional edges that leave it and those required to join it" {
  graph = Graph.new(5, [
    Edge { a: 0, b: 1, weight: 2 },
    Edge { a: 1, b: 2 },
    Edge { a: 2, b: 3, rule: :required },
    Edge { a: 3, b: 4, weight: 3 },
    Edge { a: 0, b: 0, weight: 9 },
    Edge { a: 0, b: 4, weight: 9, rule: :banned },
  ])

  expect joined_nodes(Sampler.new(graph)) == [2, 3]
}

// Checks that the sampler finishes at this step and not before.
fn expect_end(take sampler: Sampler, numbers: [Int], steps: Size, settled: [Int]) {
  expect run_on(edit sampler, steps - sampler.progress().steps - 1, numbers) is none
  expect run_on(edit sampler, 1, numbers)?.edges == settled.sorted()
  expect sampler.settled() == settled and sampler.progress().numbers_used == numbers.size
  expect joined_nodes(sampler).size == sampler.graph.node_count()
  expect not sampler.is_joined(sampler.graph.node_count())
}

fn expect_node_3_first(take sampler: Sampler) {
  expect view(sampler) == view(ring_with([])) and joined_nodes(sampler) == [0, 1]
  expect sampler.run(1, limit => if limit == 2 { 1 } else { -1 }) is none
  expect sampler.walk() == [3] and joined_nodes(sampler) == [0, 1]
  expect run_on(edit sampler, 1, []) is none and joined_nodes(sampler) == [0, 1, 3]

  var probe = copy sampler
  expect probe.run(9, _ => -1) fails BadNumber { number: -1, limit: 4 }
  expect_end(sampler, [1, 0], 7, [0, 3, 1])
}

test "a requested node is joined first, and the same numbers give another forest" {
  expect_node_3_first(ring_with([3]))
  expect_end(ring_with([]), [1, 0], 7, [0, 1, 2])
}

test "a request outlasts an erased loop" {
  numbers = [0, 3, 0, 2]
  var sampler = ring_with([3])
  walks: List<List<Int>> = [[2], [], [2], [2, 1]]
  for walk in walks {
    _ = run_on(edit sampler, 1, numbers)
    expect sampler.walk() == walk and joined_nodes(sampler) == [0, 1]
  }

  expect run_on(edit sampler, 1, numbers) is none and joined_nodes(sampler) == [0, 1, 2]
  expect run_on(edit sampler, 1, numbers) is none and joined_nodes(sampler) == [0, 1, 2, 3]
  expect_end(sampler, numbers, 9, [0, 1, 2])
}

test "a request replaces the one before it, unless its node is joined" {
  expect_node_3_first(ring_with([2, 3]))
  expect_node_3_first(ring_with([3, 3]))
  expect_node_3_first(ring_with([3, 1]))
}

test "a request for a node that isn't in the graph is refused, and changes nothing" {
  node = each(4, -1, Int.min_value(), Int.max_value())
  var sampler = ring_with([3]), empty = Sampler.new(Graph.new(0, []))
  expect sampler.request(node) fails UnknownNode { node }
  expect_node_3_first(sampler)
  expect empty.request(0) fails UnknownNode { node: 0 }
}

expect "{UnknownNode { node: 4 }}" == "node 4 isn't in the graph"

test "nodes that a required edge joins are requested and joined as one" {
  edges = List.filled_by(5, at => Edge {
    a: at,
    b: at + 1,
    rule: if at == 4 { :required } else { :optional },
  })

  zeros = [0, 0, 0, 0]
  var sampler = Sampler.new(Graph.new(7, edges))
  expect joined_nodes(sampler) == [1, 6]
  _ = run_on(edit sampler, 3, zeros)
  expect sampler.settled() == [4, 0] and sampler.walk() == []

  sampler.request(5)
  for step in 4..=9 {
    _ = run_on(edit sampler, 1, zeros)
    if step == 6 { expect sampler.walk() == [3, 2, 1] }
    expect sampler.is_joined(4) == (step == 9) and sampler.is_joined(5) == (step == 9)
  }

  expect_end(sampler, zeros, 14, [4, 0, 1, 2, 3])
}

test "a request leaves a finished sampler as it was" {
  var sampler = ring_with([3])
  forest = run_on(edit sampler, 7, [1, 0])
  sampler.request(each(0..4))
  expect sampler.is_done() and run_on(edit sampler, 9, []) == forest
  expect sampler.progress().steps == 7
}

// Node 0 is in the middle, and three arms of two nodes lead from it. The walk from node 1 has just
// gone out to node 2.
fn star_in_mid_walk() -> Sampler {
  ends = [(0, 1), (1, 2), (0, 3), (3, 4), (0, 5), (5, 6)]
  edges = ends.map(((a, b)) => Edge { a, b }) + [Edge { a: 2, b: 0 }]
  var sampler = Sampler.new(Graph.new(7, edges))
  _ = run_on(edit sampler, 2, [1])
  expect sampler.walk() == [1]
  sampler
}

test "a request waits for the walk that's under way to be attached" {
  var sampler = star_in_mid_walk()
  sampler.request(6)
  expect sampler.walk() == [1]
  expect_end(sampler, [1, 1, 0, 0, 0, 0], 19, [6, 1, 4, 5, 2, 3])
}

test "a request waits for a walk to be erased, and then the usual order goes on where it left off" {
  var sampler = star_in_mid_walk()
  sampler.request(6)
  expect_end(sampler, [1, 0, 0, 0, 0, 0, 0, 0], 21, [4, 5, 0, 1, 2, 3])
}

test "a request is met if the walk that's under way joins its node" {
  var sampler = star_in_mid_walk()
  sampler.request(2)
  expect_end(sampler, [1, 1, 0, 0, 0, 0], 19, [6, 1, 2, 3, 4, 5])
}
