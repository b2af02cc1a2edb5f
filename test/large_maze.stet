// Watches, saves, makes requests of and goes on running a 1000 by 1000 maze.

import random
import spanning { Forest, Graph, Sampler }
import ../tests/helpers { Asked, grid }

const side = 1000

fn main() {
  graph = Graph.new(side * side, grid(side, side))
  watch_and_save(graph)
  request_last_node(graph)
  request_all_the_time(graph)
  run_when_finished(graph)
}

// Looks every 1,000 steps, and goes on from a save every 5 million.
fn watch_and_save(graph: Graph) {
  var rng = random.new(1), sampler = Sampler.new(graph), collected = List<Size>(), saves = 0
  var whole_rng = random.new(1)
  whole = spanning.sample(graph, limit => whole_rng.below(limit))

  start = Clock.monotonic()
  loop {
    result = sampler.run(1000, limit => rng.below(limit))
    progress = sampler.progress()
    collected.extend(sampler.settled(after: collected.size))
    if progress.settled_edges != collected.size or progress.total_edges != side * side - 1 {
      panic("the counts are wrong: {progress}")
    }

    if result is some(maze) {
      if maze != whole { panic("the maze isn't the one that's made with no pauses") }
      break
    }

    if progress.steps % 5_000_000 == 0 {
      saved = sampler.save()
      if saved.size > 200 + 8 * side * side { panic("a save takes {saved.size} bytes") }
      sampler = Sampler.restore(saved, graph)
      saves += 1
    }
  }

  time = Clock.monotonic() - start
  Console.print("{sampler.progress().steps} steps and {saves} saves in {time}")
  if collected.sorted() != whole.edges { panic("the settled edges aren't the maze's") }
  if saves == 0 { panic("it was never saved") }
  if time > 60s { panic("it should take seconds") }
}

fn request_last_node(graph: Graph) {
  start = Clock.monotonic()
  last = side * side - 1
  var rng = random.new(1), sampler = Sampler.new(graph)
  sampler.request(last)
  while not sampler.is_joined(last) { _ = sampler.run(1, limit => rng.below(limit)) }

  path = sampler.settled()
  steps = sampler.progress().steps
  maze =
    sampler.run(Int.max_value(), limit => rng.below(limit)) else panic("it should have finished")
  time = Clock.monotonic() - start
  Console.print("The last node was joined after {steps} steps, and the rest in {time}")
  if maze.path(1001, last) != path { panic("the first edges aren't the path from node 1001") }
  if time > 60s { panic("it should take seconds") }
}

// This would take many minutes if a request's time depended on the graph's size.
fn request_all_the_time(graph: Graph) {
  start = Clock.monotonic()
  var rng = random.new(1), player = random.new(2), sampler = Sampler.new(graph), requests = 0
  while sampler.run(100, limit => rng.below(limit)) is none {
    sampler.request(player.below(side * side))
    requests += 1
    if requests % 250_000 == 0 { sampler = Sampler.restore(sampler.save(), graph) }
  }

  time = Clock.monotonic() - start
  Console.print("{requests} requests in {time}")
  for node in 0..side * side {
    if not sampler.is_joined(node) { panic("node {node} isn't joined") }
  }

  if time > 60s { panic("it should take seconds") }
}

type Game { sampler: Sampler, maze: Forest? = none }

fn run_when_finished(graph: Graph) {
  var rng = random.new(1), sampler = Sampler.new(graph)
  first =
    sampler.run(Int.max_value(), limit => rng.below(limit)) else panic("it should have finished")
  if first.edges.size != 999_999 { panic("the maze has {first.edges.size} edges") }
  expect_quick_frames(sampler, first)

  var restored = Sampler.restore(sampler.save(), graph)
  restored.request(0)
  _ = restored.run(0, limit => fail Asked { limit })
  expect_quick_frames(restored, first)
}

// A game runs its sampler in every frame, and keeps what it returns.
fn expect_quick_frames(sampler: Sampler, first: Forest) {
  var game = Game { sampler }, time = 0s
  for budget in [1000, 0] {
    for _ in 0..600 {
      start = Clock.monotonic()
      game.maze = game.sampler.run(budget, limit => fail Asked { limit })
      time += Clock.monotonic() - start
      if time > 1s { panic("running a finished sampler should take no time") }
      if game.maze?.edges != first.edges { panic("the maze's edges changed") }
    }

    if game.maze != first { panic("the maze changed") }
  }

  Console.print("1200 runs of a finished sampler in {time}")
  if game.sampler.progress() != sampler.progress() { panic("the counts changed") }
  if game.sampler.save() != sampler.save() { panic("the save changed") }
}
