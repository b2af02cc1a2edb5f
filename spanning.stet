// Random spanning trees of a weighted graph, by Wilson's algorithm.

pub module

import ./chances
import ./counts
import ./forest
import ./graphs
import ./sampler { ask }
import ./wiring

pub type Count = counts.Count

pub type Edge = wiring.Edge
pub type Rule = wiring.Rule
pub type Graph = graphs.Graph
pub type Problem = graphs.Problem

pub type Sampler = sampler.Sampler
pub type Progress = sampler.Progress
pub type BadNumber = sampler.BadNumber
pub type UnknownNode = sampler.UnknownNode
pub type BadSave = sampler.BadSave

// A forest never changes, so its copies share their memory.
pub type Forest = forest.Forest

// What a Forest holds. Name this one where Stet allows no Frozen, as in a pattern or a constant.
pub type PlainForest = forest.PlainForest
pub type Place = forest.Place
pub type Link = forest.Link
pub type Route = forest.Route  // This is only for proofs.

pub type Chance = chances.Chance
pub type PieceTooLarge = chances.PieceTooLarge

// Samples a forest in one go. `below(limit)` has to return a number from 0 to `limit - 1`, each
// equally likely, as `limit => rng.below(limit)` does. No number of steps is always enough, so use
// a Sampler if the call has to end in time.
pub fn sample<E>(graph: Graph, below: fn(Int) -> Int fails E) -> Forest fails E | BadNumber {
  claim if succeeds { graph.is_spanned_by(result) }

  // It never gives up.
  claim fails == ask failed _

  // It's the forest of a sampler that's given the same numbers.
  claim if succeeds {
    any finished: Sampler {
      finished.is_sample_of(graph, ask.calls.filter_map(call => call.result), result)
    }
  }

  var sampler = Sampler.new(graph)
  loop {
    if sampler.run(Int.max_value(), below) is some(finished) { return finished }
  }
}

// Returns the exact chance that a sampled forest uses each edge, in the order of the graph's edges.
//
// The time grows faster than the cube of a piece's size, so it fails if a piece has more than
// `max_nodes` nodes. Nodes that required edges join count as one.
pub fn edge_chances(graph: Graph, max_nodes: Count = 100) -> List<Chance> fails PieceTooLarge {
  chances.of_edges(graph, max_nodes)
}
