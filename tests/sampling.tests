import parallel
import random
import spanning { BadNumber, Edge, Forest, Graph, PlainForest, Sampler }
import ./helpers { Asked, complete, grid }
import ./model { Limit, Small }

fn seeded(graph: Graph, seed: Int) -> Forest {
  var rng = random.new(seed)
  spanning.sample(graph, limit => rng.below(limit))
}

test "each piece gets a tree with every required edge and no banned one" (small: Small, seed: Int) {
  graph = small.graph() else return
  forest = seeded(graph, seed)
  expect model.is_allowed(small.node_count(), small.edges(), forest.edges)
  expect forest.edges.is_sorted()
}

test "each link is an edge of the forest that leads toward the root" (small: Small, seed: Int) {
  graph = small.graph() else return
  forest = seeded(graph, seed)
  expect forest.roots == graph.roots()
  expect forest.places.map(place => place.root)
    == model.piece_labels(small.node_count(), small.edges())
  expect forest.places.filter_map(place => place.link?.edge).sorted() == forest.edges
  for node, place in forest.places {
    expect (place.link is none) == (place.root == node)
      and (place.depth == 0) == (place.root == node)
    link = place.link else continue
    edge = small.edges()[link.edge]
    expect [edge.a, edge.b].sorted() == [node, link.parent].sorted()
    expect place.depth == forest.places[link.parent].depth + 1
  }
}

// A tree has only one way between two nodes that repeats no edge.
fn expect_path(graph: Graph, forest: Forest, from: Size, to: Size) {
  pieces = model.piece_labels(graph.node_count(), graph.edges())
  found = forest.path(from, to)
  expect (found is not none) == (pieces[from] == pieces[to])
  numbers = found else return
  var at: Int = from
  for number in numbers {
    edge = graph.edges()[number]
    expect forest.edges.has(number) and (edge.a == at or edge.b == at)
    at = edge.a + edge.b - at
  }

  expect at == to and Set.of(numbers).size == numbers.size
}

test "a path leads along the forest between any two nodes of a piece" (small: Small, seed: Int) {
  graph = small.graph() else return
  forest = seeded(graph, seed)
  for from in 0..small.node_count() {
    for to in 0..small.node_count() { expect_path(graph, forest, from, to) }
  }
}

test "a path leads along a maze between any two cells" (seed: Int, from: u8, to: u8) {
  graph = Graph.new(256, grid(16, 16))
  expect_path(graph, seeded(graph, seed), from, to)
}

test "the choice of root doesn't change the edges" (small: Small, seed: Int) {
  graph = small.graph() else return
  rerooted = seeded(Graph.new(small.node_count(), small.edges(), roots: [small.last_node]), seed)
  expect rerooted.edges == seeded(graph, seed).edges and rerooted.roots.has(small.last_node)
}

test "a graph that leaves nothing to chance needs no random numbers" {
  edges = [Edge { a: 0, b: 1, rule: :required }, Edge { a: 1, b: 2, rule: :banned }]
  forest = spanning.sample(Graph.new(3, edges), _ => panic("asked for a number"))
  expect forest.edges == [0] and forest.roots == [0, 2]

  empty = spanning.sample(Graph.new(0, []), _ => panic("asked for a number"))
  expect empty.edges == [] and empty.roots == [] and not empty.is_tree()
}

test "a walk's loop is erased" {
  // Node 0 is the anchor. The walk goes 1, 2, 3, 1, 3, 0, and the next one from 2 to 1.
  ends = [(1, 2), (2, 3), (3, 1), (3, 0), (0, 4)]
  graph = Graph.new(5, ends.map(((a, b)) => Edge { a, b, weight: if b == 4 { 3 } else { 1 } }))
  var numbers: List<Int> = [0, 1, 1, 1, 2, 0, 2].reversed()
  forest = spanning.sample(graph, _ => numbers.pop() else panic("too few numbers"))
  expect forest.edges == [0, 2, 3, 4] and numbers.is_empty()
}

test "the heaviest weights can be sampled" {
  half = 1 << 62
  graph = Graph.new(2, [Edge { a: 0, b: 1, weight: half }, Edge { a: 1, b: 0, weight: half - 1 }])
  expect spanning.sample(graph, _ => half - 1).edges == [0]
  expect spanning.sample(graph, _ => half).edges == [1]
  expect spanning.sample(graph, limit => limit - 1).edges == [1]
}

test "pausing never changes the result" (small: Small, seed: Int, budgets: List<u8>) {
  graph = small.graph() else return
  var whole_rng = random.new(seed), rng = random.new(seed), sampler = Sampler.new(graph)
  whole = spanning.sample(graph, limit => whole_rng.below(limit))

  for drawn in budgets {
    budget = Int(drawn) % 5
    var calls = 0
    result = sampler.run(budget, limit => {
      calls += 1
      rng.below(limit)
    })

    expect calls <= budget and (result is not none) == sampler.is_done()
  }

  expect sampler.run(1_000_000, limit => rng.below(limit)) == whole
  expect rng.next() == whole_rng.next()
}

test "a maze made one step at a time is the same maze, and so is a paused copy's" {
  graph = Graph.new(400, grid(20, 20))
  var rng = random.new(7), sampler = Sampler.new(graph)
  expect sampler.run(500, limit => rng.below(limit)) is none

  var other = copy sampler, other_rng = copy rng
  while sampler.run(1, limit => rng.below(limit)) is none {}
  whole = seeded(graph, 7)
  expect whole.edges.size == 399
  expect sampler.run(0, _ => panic("asked for a number")) == whole
  expect other.run(1_000_000, limit => other_rng.below(limit)) == whole
}

test "a finished sampler gives the same forest again, whatever is requested" (
  small: Small,
  seed: Int,
  limits: List<Limit>,
) {
  graph = small.graph() else return
  var rng = random.new(seed), sampler = Sampler.new(graph)
  while sampler.run(3, limit => rng.below(limit)) is none {}

  saved = sampler.save()
  if each(false, true) { sampler = Sampler.restore(saved, graph) }
  for budget in limits.map(limit => limit.value()) {
    sampler.request(budget % small.node_count())
    expect sampler.run(budget, _ => panic("asked for a number")) == seeded(graph, seed)
    expect sampler.is_done() and sampler.save() == saved
  }
}

const built_in: PlainForest = spanning.sample(Graph.new(2, [Edge { a: 0, b: 1 }]), _ => 0)

test "a plain forest can be a constant or a pattern, and can name a method" {
  PlainForest { edges, .. } = seeded(Graph.new(2, [Edge { a: 0, b: 1 }]), 1)
  expect edges == [0] and built_in.edges == [0]
  expect PlainForest.path(seeded(Graph.new(2, [Edge { a: 0, b: 1 }]), 1), 0, 1) == [0]
}

test "samplers that share a graph at the same time don't disturb each other" {
  graph = Graph.new(400, grid(20, 20))
  seeds = List.filled_by(32, seed => seed)
  expect parallel.map(seeds, seed => seeded(graph, seed)) == seeds.map(seed => seeded(graph, seed))
}

test "copies of a finished sampler share its forest at the same time without disturbing each other" {
  var rng = random.new(1), sampler = Sampler.new(Graph.new(400, grid(20, 20)))
  whole = sampler.run(1_000_000, limit => rng.below(limit)) else panic("it should have finished")
  forests = parallel.map(List.filled_by(32, budget => budget), budget => {
    var own = copy sampler
    own.run(budget, _ => panic("asked for a number"))
  })

  expect forests.all(forest => forest == whole)
}

test "a huge budget is as good as no limit" {
  budgets: List<Int> = each([Int.max_value()], [(1 << 56) + 1], [3, Int.max_value()])
  var sampler = Sampler.new(model.ring())
  forests = budgets.filter_map(budget => model.run_on(edit sampler, budget, [1, 0]))
  expect forests.map(forest => forest.edges) == [[0, 1, 2]]
  expect sampler.progress().steps == 7 and sampler.progress().numbers_used == 2
}

test "a budget of any size takes that many steps, or all that are left" (
  small: Small,
  seed: Int,
  limits: List<Limit>,
) {
  graph = small.graph() else return
  var whole_rng = random.new(seed), whole = Sampler.new(graph)
  while whole.run(1, limit => whole_rng.below(limit)) is none {}

  var rng = random.new(seed), sampler = Sampler.new(graph), left: Int = whole.progress().steps
  for budget in limits.map(limit => limit.value()) {
    result = sampler.run(budget, limit => rng.below(limit))
    left -= min(budget, left)
    expect sampler.progress().steps == whole.progress().steps - left
    expect result == if left == 0 { seeded(graph, seed) } else { none }
  }
}

test "the budget ends a walk that would never arrive" {
  ends = [(0, 1), (2, 3), (1, 2), (1, 4)]
  var sampler = Sampler.new(Graph.new(5, ends.map(((a, b)) => Edge { a, b })))
  expect sampler.run(1000, _ => 0) is none
}

test "a sampler resumes after a bad number, or after its numbers run out" (seed: Int) {
  graph = Graph.new(9, grid(3, 3))
  var rng = random.new(seed), sampler = Sampler.new(graph)
  expect sampler.run(9, _ => -1) fails BadNumber { number: -1, limit: 2 }
  expect sampler.run(9, limit => limit) fails BadNumber { number: 2, limit: 2 }
  while not sampler.is_done() {
    var left = 2
    _ = sampler.run(1000, limit => {
      if left == 0 { fail Asked { limit } }
      left -= 1
      rng.below(limit)
    }) catch Asked(_) {
      continue
    }
  }

  expect sampler.run(0, _ => 0) == seeded(graph, seed)
}

test "sampling in one go stops at the first bad number" {
  numbers = [3, 0, 3, 2]
  var asked = 0
  expect spanning.sample(model.ring(), _ => {
    asked += 1
    numbers[asked - 1]
  }) fails BadNumber { number: 2, limit: 2 }

  expect asked == 4
}

expect "{BadNumber { number: 2, limit: 2 }}" == "the random number 2 isn't in 0..2"
expect "{BadNumber { number: 4, limit: 4 }}" == "the random number 4 isn't in 0..4"

test "seeded samples come up about as often as their weights say" {
  graph = Graph.new(model.mixed_node_count, model.mixed_edges())
  products = model.all_forests(model.mixed_node_count, model.mixed_edges())
  samples = 20_000
  var rng = random.new(1), counts = Map<List<Int>, Int>()
  for _ in 0..samples {
    counts.increment(spanning.sample(graph, limit => rng.below(limit)).edges)
  }

  expect counts.size == products.size
  for edges, product in products {
    mean = F64(samples * product) / F64(products.values().sum())
    expect (F64(counts.get(edges) else 0) - mean).abs() < 4.0 * mean.sqrt()
  }
}

test "in a large complete graph, each node gets about as many edges as Cayley's formula says" {
  sizes = List.filled_by(100, node => 100 + 30 * node)
  edges = complete(sizes)
  graph = Graph.new(100, edges)
  samples = 1000
  var rng = random.new(1), counts = List.filled(100, 0)
  for _ in 0..samples {
    for number in spanning.sample(graph, limit => rng.below(limit)).edges {
      counts[edges[number].a] += 1
      counts[edges[number].b] += 1
    }
  }

  // A node always has one edge, and its share of the other 98 ends is its share of the sizes.
  for node, size in sizes {
    mean = F64(samples * 98 * size) / F64(sizes.sum())
    expect (F64(counts[node] - samples) - mean).abs() < 4.0 * mean.sqrt()
  }
}
