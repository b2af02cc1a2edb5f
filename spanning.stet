// Random spanning trees of a weighted graph, by Wilson's algorithm.

pub module

import ./forest
import ./graphs
import ./sampler
import ./wiring

pub type Edge = wiring.Edge
pub type Rule = wiring.Rule
pub type Graph = graphs.Graph
pub type Problem = graphs.Problem

pub type Sampler = sampler.Sampler
pub type BadNumber = sampler.BadNumber

pub type Forest = forest.Forest
pub type Place = forest.Place
pub type Link = forest.Link

// Samples a forest in one go. `below(limit)` has to return a number from 0 to `limit - 1`, each
// equally likely, as `limit => rng.below(limit)` does. No number of steps is always enough, so use
// a Sampler if the call has to end in time.
pub fn sample<E>(graph: Graph, below: fn(Int) -> Int fails E) -> Forest fails E | BadNumber {
  var walker = Sampler.new(graph)
  loop {
    if walker.run(1 << 56, below) is some(finished) { return finished }
  }
}
