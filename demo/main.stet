// Makes a maze a little at a time, draws it half made and then solved, and rates the cables of a
// small network. Give it a whole number to get a different maze.

import random
import spanning { Edge, Graph, Rule, Sampler }

const width = 19
const height = 9
const exit = width * height - 1

fn main() -> u8 {
  seed = (Env.args().first() else "1").to_int() else {
    Log.line("the seed has to be a whole number")
    return 2
  }

  show_maze(seed)
  show_network()
  0
}

fn show_maze(seed: Int) {
  graph = Graph.new(width * height, doors())
  var rng = random.new(seed), sampler = Sampler.new(graph), pauses = 0
  while not sampler.is_done() and not is_half_made(sampler) {
    _ = sampler.run(1, limit => rng.below(limit))
  }

  Console.print("A maze, half made after {sampler.progress().steps} steps, with its walk:")
  Console.print(drawing(graph, sampler.settled(), sampler.walk(), "▒▒"))

  loop {
    if sampler.run(100, limit => rng.below(limit)) is some(maze) {
      solution = maze.path(0, exit) else panic("the maze is all one piece")
      Console.print("\nThe same maze, finished with {pauses} more pauses:")
      Console.print(drawing(graph, maze.edges, solution, "··"))
      return
    }

    pauses += 1  // A game would draw a frame here.
  }
}

// It waits for a walk, so that there's one to draw.
fn is_half_made(sampler: Sampler) -> Bool {
  progress = sampler.progress()
  2 * progress.settled_edges >= progress.total_edges and not sampler.walk().is_empty()
}

// Each cell is a node. The heavier doors between columns make for long, level corridors.
fn doors() -> List<Edge> {
  var edges = List<Edge>()
  for y in 0..height {
    for x in 0..width {
      cell = y * width + x
      if x > 0 {
        edges.push(Edge { a: cell - 1, b: cell, weight: 2, rule: rule_to_left(x, y) })
      }

      if y > 0 { edges.push(Edge { a: cell - width, b: cell }) }
    }
  }

  edges
}

// A wall runs down the middle, and the only way through it is a straight hall.
fn rule_to_left(x: Int, y: Int) -> Rule {
  if y == height / 2 and (x - width / 2).abs() <= 2 { return :required }
  if x == width / 2 { :banned } else { :optional }
}

fn drawing(graph: Graph, open: [Size], marked: [Size], mark: Str) -> Text {
  var rows = List.filled(2 * height + 1, List<Text>.filled(2 * width + 1, "██"))
  for number in open + marked {
    edge = graph.edges()[number]
    (x1, y1, x2, y2) = (edge.a % width, edge.a / width, edge.b % width, edge.b / width)
    for (x, y) in [(2 * x1, 2 * y1), (x1 + x2, y1 + y2), (2 * x2, 2 * y2)] {
      edit tile = rows[y + 1][x + 1]
      if marked.has(number) { tile = mark } else if tile == "██" { tile = "  " }
    }
  }

  rows.map(row => row.join("")).join("\n")
}

fn show_network() {
  sites = ["office", "lab", "depot", "shop"]
  cables = [
    Edge { a: 0, b: 1, rule: :required },
    Edge { a: 0, b: 2, weight: 3 },
    Edge { a: 1, b: 2 },
    Edge { a: 2, b: 3, weight: 2 },
    Edge { a: 1, b: 3 },
    Edge { a: 0, b: 3, rule: :banned },
  ]

  Console.print("\nThe chance that a random tree uses each cable:")
  for number, chance in spanning.edge_chances(Graph.new(sites.size, cables)) {
    name = "{sites[cables[number].a]} to {sites[cables[number].b]}"
    Console.print("{name.pad_end(16)} {chance.to_float().to_fixed(3)} = {chance}")
  }
}
