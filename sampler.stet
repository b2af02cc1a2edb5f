// Runs a Walker on the caller's random numbers and budget, and turns its edges into a forest.

part proofs/pausing

import ./forest { Forest }
import ./graphs { Graph }
import ./merged { Merged }
import ./walker { Stage, Walker }

// One sample in progress. All of its state is here, so a copy goes on just as the original would.
pub type Sampler {
  pub readonly graph: Graph,
  walker: Walker,
  // The number that each step was given, or none if it needed none.
  history: ProofOnly<List<Int?>>,
}
  claim @walker.is_sound(@graph.merged)
  // The state depends on the graph and the steps, and not on how calls divided them.
  claim is_possible(@graph.merged, @history)
    and @walker.stage() == replayed(@graph.merged, @history)

// The caller was asked for a number from 0 to `limit - 1`, and gave another.
pub data BadNumber { number: Int, limit: Int }

pub BadNumber is Shown {
  fn text(self) -> Text { "the random number {@number} isn't in 0..{@limit}" }
}

pub fn Sampler.new(graph: Graph) -> Sampler {
  claim identical(result.graph, graph)

  Sampler { graph, walker: Walker.new(graph.merged), history: proof_only([]) }
}

// Takes up to `budget` steps. Returns the forest once it's finished, or none if the budget ends
// first, and then the next call carries on from there.
//
// `below(limit)` has to return a number from 0 to `limit - 1`, each equally likely. A step calls it
// at most once. If it fails, or its number is out of range, that step isn't taken, and the sampler
// can still be resumed.
pub fn Sampler.run<E>(edit self, budget: Size, below: fn(Int) -> Int fails E) -> Forest?
    fails E | BadNumber {
  claim identical(@graph, old @graph)
  claim if succeeds { (result is not none) == @is_done() }
  claim if succeeds and result is some(forest) { @graph.is_spanned_by(forest) }

  @advance(budget, below)
  if @is_done() { forest_of(@graph, @walker.chosen) } else { none }
}

pub fn Sampler.is_done(self) -> Bool { @walker.is_done() }

fn Sampler.advance<E>(edit self, budget: Size, below: fn(Int) -> Int fails E) {
  for _ in 0..budget {
    if @is_done() { return }
    @step(below)
  }
}

fn Sampler.step<E>(edit self, below: fn(Int) -> Int fails E) {
  require not @is_done()

  if @walker.limit(@graph.merged) is some(limit) {
    number = below(limit)
    if not 0 <= number < limit { fail BadNumber { number, limit } }
    @walker.move(@graph.merged, number)
    @history = proof_only(@history + [some(number)])
  } else {
    @walker.attach(proof_only(@graph.merged))
    @history = proof_only(@history + [none])
  }
}

fn forest_of(graph: Graph, chosen: [u32]) -> Forest {
  proved require graph.merged.grows_trees(chosen)

  claim graph.is_spanned_by(result)

  var is_included = graph.edges().map(edge => edge.rule == :required)
  for edge in chosen { is_included[edge] = true }
  forest = Forest.grow(graph.wiring, is_included, graph.roots())

  // That the walks join each piece without a loop isn't proved, so it's checked here.
  if forest.edges.size != is_included.count(it => it) { panic("the chosen edges form a loop") }
  if forest.roots != graph.roots() { panic("a root was lost") }
  for number, edge in graph.edges() {
    if edge.rule == :required and not forest.has_edge(number) { panic("a required edge was lost") }
    if edge.rule != :banned and forest.places[edge.a].root != forest.places[edge.b].root {
      panic("a piece wasn't joined")
    }
  }

  forest
}
