// Measures the mazes that README.md warns of, and checks that it gives the true figures.

import io
import random
import spanning { Graph, Sampler }
import ../tests/helpers { grid }

fn main() {
  expect_steps(maze(100, 100), 96_662)
  expect_steps(maze(100, 100, heavy: 100), 153_380)
  expect_steps(maze(100, 100, heavy: 10_000), 5_138_610)
  expect_steps(maze(1000, 1000, heavy: 100), 30_620_556)
  expect_cost_of_heavy_doors()

  expect_steps(maze(316, 316), 1_486_262)
  expect_steps(maze(10, 10_000), 68_848_380)
  expect_steps(maze(1000, 1000), 33_889_602)
  expect_cost_of_length()
}

// A door of weight 100 adds too little to measure, and may save more by moving the heaviest node.
fn expect_cost_of_heavy_doors() {
  (least, most) = (2, 10)
  for side in [20, 40] {
    plain = mean_steps(maze(side, side))
    for gap in [31, 101, 301] {
      for heavy in [1000, 4000] {
        graph = maze(side, side, heavy, gap)
        added = mean_steps(graph) - plain
        weight = heavy * graph.edges().size.ceil_div(gap)
        if not least * weight <= added <= most * weight {
          panic("in a maze {side} wide, doors of total weight {weight} added {added} steps")
        }
      }
    }
  }

  expect_in_readme("adds {least} to {most} times its weight")
}

fn expect_cost_of_length() {
  factor = 2
  for length in [200, 600] {
    expected = factor * length * length
    for width in [2, 3, 10] {
      for graph in [maze(width, length), maze(length, width)] {
        taken = mean_steps(graph)
        if not expected / 2 <= taken <= expected * 3 / 2 {
          panic("a maze of {length} by {width} took {taken} steps")
        }
      }
    }
  }

  expect_in_readme("about {factor}n² steps")
}

fn expect_steps(graph: Graph, expected: Int) {
  taken = steps(graph, 1)
  if taken != expected { panic("it took {taken} steps, and not {expected}") }
  expect_in_readme("| {expected.with_commas()} |")
}

fn expect_in_readme(words: Str) {
  if not io.read("README.md").contains(words) { panic("README.md doesn't say: {words}") }
}

fn mean_steps(graph: Graph) -> Int { List.filled_by(40, seed => steps(graph, seed)).sum() / 40 }

fn steps(graph: Graph, seed: Int) -> Int {
  var rng = random.new(seed), sampler = Sampler.new(graph)
  _ = sampler.run(Int.max_value(), limit => rng.below(limit))
  sampler.progress().steps
}

// Edges 0, `gap`, 2 * `gap` and so on have the weight `heavy`.
fn maze(rows: Size, columns: Size, heavy: Int = 1, gap: Size = 101) -> Graph {
  var edges = grid(rows, columns)
  for number in 0..edges.size by gap { edges[number].weight = heavy }

  Graph.new(rows * columns, edges)
}
