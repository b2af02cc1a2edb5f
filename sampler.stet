// Runs a Walker on the caller's random numbers and budget, and turns its edges into a forest.

part proofs/pausing

import ./forest { Forest, keeps_roots }
import ./graphs { Graph, are_kept, has_a_way_out, walks_span }
import ./merged { Merged }
import ./walker { Stage, Walker }

// One sample in progress. All of its state is here, so a copy goes on just as the original would.
pub type Sampler {
  pub readonly graph: Graph,
  walker: Walker,
  // The number that each step was given, or none if it needed none.
  history: ProofOnly<List<Int?>>,
}
  claim @walker.is_sound(@graph.merged)
  // The state depends on the graph and the steps, and not on how calls divided them.
  claim is_possible(@graph.merged, @history)
    and @walker.stage() == replayed(@graph.merged, @history)

// The caller was asked for a number from 0 to `limit - 1`, and gave another.
pub data BadNumber { number: Int, limit: Int }

pub BadNumber is Shown {
  fn text(self) -> Text { "the random number {@number} isn't in 0..{@limit}" }
}

pub fn Sampler.new(graph: Graph) -> Sampler {
  claim identical(result.graph, graph)

  Sampler { graph, walker: Walker.new(graph.merged), history: proof_only([]) }
}

// Takes up to `budget` steps. Returns the forest once it's finished, or none if the budget ends
// first, and then the next call carries on from there.
//
// `below(limit)` has to return a number from 0 to `limit - 1`, each equally likely. A step calls it
// at most once. If it fails, or its number is out of range, that step isn't taken, and the sampler
// can still be resumed.
pub fn Sampler.run<E>(edit self, budget: Size, below: fn(Int) -> Int fails E) -> Forest?
    fails E | BadNumber {
  claim identical(@graph, old @graph)
  claim if succeeds { (result is not none) == @is_done() }
  claim if succeeds and result is some(forest) { @graph.is_spanned_by(forest) }

  @advance(budget, below)
  if @is_done() { forest_of(@graph, @walker.chosen) } else { none }
}

pub fn Sampler.is_done(self) -> Bool { @walker.is_done() }

fn Sampler.advance<E>(edit self, budget: Size, below: fn(Int) -> Int fails E) {
  for _ in 0..budget {
    if @is_done() { return }
    @step(below)
  }
}

fn Sampler.step<E>(edit self, below: fn(Int) -> Int fails E) {
  require not @is_done()

  if @walker.limit(@graph.merged) is some(limit) {
    proof has_a_way_out(@graph, @walker.at)
    number = below(limit)
    if not 0 <= number < limit { fail BadNumber { number, limit } }
    @walker.move(@graph.merged, number)
    @history = proof_only(@history + [some(number)])
  } else {
    @walker.attach(proof_only(@graph.merged))
    @history = proof_only(@history + [none])
  }
}

fn forest_of(graph: Graph, chosen: [u32]) -> Forest {
  proved require graph.is_joined_by(chosen)

  claim never panics
  claim terminates
  claim graph.is_spanned_by(result)

  // The forest is the one that the walks made, so building it favors no edge.
  claim every number, edge in graph.wiring.edges {
    result.edges.has(number) == (edge.rule == :required or any other in chosen { other == number })
  }

  var is_kept = graph.edges().map(edge => edge.rule == :required)
  for at, edge in chosen {
    invariant are_kept(is_kept, graph.wiring.edges, chosen[..at])

    is_kept[edge] = true
  }

  forest = Forest.grow(graph.wiring, is_kept, graph.roots())
  proof keeps_roots(forest, graph.pieces, graph.wiring.edges)
  proof walks_span(graph, chosen, is_kept, forest)
  forest
}
