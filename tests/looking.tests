import random
import spanning { BadNumber, Edge, Graph, Progress, Sampler }
import ./helpers { Asked }
import ./model { Small, View, run_on, view }

fn ring_view(steps: Size, numbers_used: Size, settled: List<Int>, walk: List<Int>) -> View {
  progress = Progress { steps, numbers_used, settled_edges: settled.size, total_edges: 3 }
  View { progress, settled, walk }
}

test "a sampler shows its counts, its settled edges and its walk after each step" {
  views = [
    ring_view(0, 0, [0], []),
    ring_view(1, 0, [0], []),
    ring_view(2, 1, [0], [2]),
    ring_view(3, 2, [0], []),
    ring_view(4, 3, [0], [2]),
    ring_view(5, 4, [0], [2, 3]),
    ring_view(6, 4, [0, 3], [2]),
    ring_view(7, 4, [0, 3, 2], []),
    ring_view(8, 4, [0, 3, 2], []),
  ]

  var sampler = Sampler.new(model.ring())
  for step, expected in views {
    expect view(sampler) == expected
    expect (run_on(edit sampler, 1, [3, 0, 3, 1]) is none) == (step < 8)
  }

  expect run_on(edit sampler, 100, [])?.edges == [0, 2, 3]
  expect view(sampler) == ring_view(9, 4, [0, 3, 2], [])
  expect sampler.settled(after: 1) == [3, 2]
  expect sampler.settled(after: each(3, 10, Int.max_value())) == []
}

test "a step that fails isn't counted, and nor is its number" {
  var sampler = Sampler.new(model.ring())
  expect run_on(edit sampler, 9, [3, 0, 3, 2]) fails BadNumber { number: 2, limit: 2 }
  expect view(sampler) == ring_view(4, 3, [0], [2])
  expect sampler.run(9, limit => fail Asked { limit }) fails Asked { limit: 2 }
  expect view(sampler) == ring_view(4, 3, [0], [2])
}

test "a required edge is settled from the start, and each piece has one fewer edge than nodes" {
  var sampler = Sampler.new(Graph.new(5, model.scattered_edges()))
  expect sampler.settled() == [2]
  expect sampler.progress()
    == Progress { steps: 0, numbers_used: 0, settled_edges: 1, total_edges: 2 }
  expect run_on(edit sampler, 5, [0]) is none
  expect run_on(edit sampler, 1, [0]) is not none
  expect sampler.settled() == [2, 0] and sampler.progress().steps == 6
}

test "a graph with no nodes shows nothing" {
  progress = Progress { steps: 0, numbers_used: 0, settled_edges: 0, total_edges: 0 }
  expect view(Sampler.new(Graph.new(0, []))) == View { progress, settled: [], walk: [] }
}

test "the new edges of each frame add up to the forest" (small: Small, seed: Int) {
  graph = small.graph() else return
  var rng = random.new(seed), sampler = Sampler.new(graph), drawn = List<Int>()
  loop {
    drawn.extend(sampler.settled(after: drawn.size))
    for after in 0..=drawn.size { expect sampler.settled(after) == drawn[after..] }
    if sampler.is_done() { break }
    _ = sampler.run(1, limit => rng.below(limit))
  }

  var whole_rng = random.new(seed)
  expect drawn.sorted() == spanning.sample(graph, limit => whole_rng.below(limit)).edges
  expect drawn.size == sampler.progress().total_edges
}

test "giving up because of the walk can rule a tree out" {
  triangle = Graph.new(3, [Edge { a: 0, b: 1 }, Edge { a: 1, b: 2 }, Edge { a: 2, b: 0 }])
  var rng = random.new(1), trees = Set<List<Int>>()
  for _ in 0..200 {
    var sampler = Sampler.new(triangle)
    while sampler.walk().size < 2 {
      tree = sampler.run(1, limit => rng.below(limit)) else continue
      trees.add(tree.edges)
      break
    }
  }

  expect trees.keys().sorted() == [[0, 1], [0, 2]]
}
