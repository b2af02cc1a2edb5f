// Runs a Walker on the caller's random numbers and budget, and shows how far it has come.
//
// The claims are written in terms of the definitions in proofs/sampler_terms.stet.

part saving, proofs/pausing, proofs/requesting, proofs/sampler_terms

import ./counts { Count }
import ./exits { leaves }
import ./forest { Forest, PlainForest, roots_are_sound }
import ./graphs { Graph, forest_of, has_a_way_out }
import ./merged { Merged }
import ./saves { Snapshot, fingerprint }
import ./walker { Stage, Walker }

// One sample in progress. All of its state is here, so a copy goes on just as the original would.
pub type Sampler {
  pub readonly graph: Graph,
  internal readonly walker: Walker,
  steps: Count,
  numbers_used: Count,
  // The forest, once a call has returned it.
  forest: Forest?,
  // Where it was when it was made or restored, or last took a request.
  origin: ProofOnly<Stage>,
  // The number that each step since then was given, or none if it needed none.
  history: ProofOnly<List<Int?>>,
}
  claim @walker.is_sound(@graph.merged)
  // The state depends on the graph and the steps, and not on how calls divided them.
  claim is_possible(@graph.merged, @origin, @history)
    and @walker.stage() == replayed(@graph.merged, @origin, @history)
  // The forest that it keeps is never out of date.
  claim if @forest is some(kept) {
    @leads_to(kept)
      and @graph.is_spanned_by(kept)
      and every number: Size { kept.edges.has(number) == @settled_edges().has(number) }
  }

// How far a sample has come. A step that failed isn't counted, and nor is its number.
pub data Progress {
  steps: Count,
  numbers_used: Count,
  // How many edges are settled, and how many the finished forest will have.
  settled_edges: Size,
  total_edges: Size,
}

// The caller was asked for a number from 0 to `limit - 1`, and gave another.
pub data BadNumber { number: Int, limit: Int }

pub BadNumber is Shown {
  fn text(self) -> Text { "the random number {@number} isn't in 0..{@limit}" }
}

// The requested node isn't in the graph.
pub data UnknownNode { node: Int }

pub UnknownNode is Shown {
  fn text(self) -> Text { "node {@node} isn't in the graph" }
}

pub fn Sampler.new(graph: Graph) -> Sampler {
  claim identical(result.graph, graph) and result.history == []
  claim result.began_afresh() and result.steps == 0 and result.numbers_used == 0

  walker = Walker.new(graph.merged)
  Sampler {
    graph,
    walker,
    steps: 0,
    numbers_used: 0,
    forest: none,
    origin: proof_only(walker.stage()),
    history: proof_only([]),
  }
}

// Takes up to `budget` steps. Returns the forest once it's finished, or none if the budget ends
// first, and then the next call carries on from there. Later calls return the same forest at once.
//
// `below(limit)` has to return a number from 0 to `limit - 1`, each equally likely. A step calls it
// at most once. If it fails, or its number is out of range, that step isn't taken, and the sampler
// can still be resumed.
pub fn Sampler.run<E>(edit self, budget: Count, below: fn(Int) -> Int fails E) -> Forest?
    fails E | BadNumber {
  claim identical(@graph, old @graph) and @origin == old @origin
  claim if succeeds { (result is not none) == @is_done() }
  claim if succeeds and result is some(forest) {
    @graph.is_spanned_by(forest) and @has_made(forest)
  }

  // It only fails if a number does.
  claim fails == ask failed _

  // It takes exactly `budget` steps, unless it finishes or fails first.
  claim (old @history).is_prefix_of(@history) and @history.size <= (old @history).size + budget
  claim if succeeds and result is none { @history.size == (old @history).size + budget }

  // The history gains just the numbers that were asked for and accepted, even if the call fails.
  claim numbers_in(@history) == numbers_in(old @history) + ask.calls.filter_map(call => call.result)

  // The counts go up by those steps and numbers.
  claim @steps == min(old @steps + @history.size - (old @history).size, Int.max_value())
  claim @numbers_used
    == min(old @numbers_used + ask.calls.filter_map(call => call.result).size, Int.max_value())

  // The settled edges only grow at their end, and finish as the forest's edges.
  claim (old self).settled_edges().is_prefix_of(@settled_edges())
  claim if succeeds and result is some(forest) {
    every number: Size { forest.edges.has(number) == @settled_edges().has(number) }
  }

  // A joined node stays joined, and a request stands until its node is.
  claim every node: Int {
    (if (old self).has_joined(node) { @has_joined(node) })
      and if (old self).puts_first(node) { @puts_first(node) }
  }

  // Advancing a finished sampler does nothing. Looking for the kept forest first would work as
  // well, but the proofs of `run_on` and `sample_on` then run out of search in a user's
  // `stet prove deps`.
  @advance(budget, below)
  if not @is_done() { return none }
  if @forest is none {
    proof finished_walks_join(self)
    built = forest_of(@graph, @walker.chosen)
    prove every number: Size { built.edges.has(number) == @settled_edges().has(number) }
    @forest = Frozen.of(built)
  }

  @forest
}

pub fn Sampler.is_done(self) -> Bool {
  claim result == (@walker.at == @graph.merged.table.size())
  claim if result {
    every node in 0..@graph.node_count() { @has_joined(node) }
  }

  @walker.is_done()
}

pub fn Sampler.progress(self) -> Progress {
  claim never panics
  claim result.steps == @steps and result.numbers_used == @numbers_used
  claim result.settled_edges == @settled_edges().size

  proof roots_are_sound(@graph.pieces, @graph.edges())
  Progress {
    steps: @steps,
    numbers_used: @numbers_used,
    settled_edges: @graph.required_edges.size + @walker.chosen.size,
    total_edges: @graph.node_count() - @graph.roots().size,
  }
}

// Returns the edges that are sure to be in the forest, leaving out the first `after` of them. The
// required ones come first, in ascending order, and then the others as they were attached.
pub fn Sampler.settled(self, after: Count = 0) -> List<Size> {
  claim never panics
  claim result == @settled_edges()[min(after, @settled_edges().size)..]
  claim result.all_distinct(number => number)

  required = @graph.required_edges
  var edges = List<Size>()
  for at in after..required.size + @walker.chosen.size {
    edges.push(if at < required.size { required[at] } else { @walker.chosen[at - required.size] })
  }

  edges
}

// Returns the edges that the present walk has crossed and that aren't yet erased or attached, in
// the order that they were crossed.
pub fn Sampler.walk(self) -> List<Size> {
  claim never panics
  claim result.size == @walker.path.size
    and every at, number in result { number == @walker.path[at].edge }
  claim every number in result {
    number < @graph.edges().size and @graph.edges()[number].rule == :optional
  }

  @walker.path.map(move => Size(move.edge))
}

// Whether the node's tree grows from it, or settled edges lead from it to the node that its tree
// grows from. A node that isn't in the graph is never joined.
pub fn Sampler.is_joined(self, node: Int) -> Bool {
  claim never panics
  claim result == @has_joined(node)

  group = @graph.merged.group_of.get(node) else return false
  @walker.is_attached(group)
}

// Has the next walk begin at this node, in place of any earlier request, unless it's already
// joined. A walk that's under way comes first, since dropping it would favor some trees.
pub fn Sampler.request(edit self, node: Int) fails UnknownNode {
  claim never panics
  claim fails == not 0 <= node < @graph.node_count()
  claim if fails or (old self).has_joined(node) {
    identical(self, old self)
  } else {
    @walker.stage() == (old @walker).stage().with_request(@graph.merged.group_of[node])
  }

  claim if succeeds { @puts_first(node) }

  // It takes no step and no number, and never drops a walk or an edge.
  claim identical(@graph, old @graph)
    and @steps == old @steps
    and @numbers_used == old @numbers_used
  claim @walker.path == old @walker.path and @walker.chosen == old @walker.chosen

  group = @graph.merged.group_of.get(node) else fail UnknownNode { node }
  if @walker.is_attached(group) { return }
  @walker.request(group, proof_only(@graph.merged))
  @origin = proof_only(@walker.stage())
  @history = proof_only([])
}

fn Sampler.advance<E>(edit self, budget: Count, below: fn(Int) -> Int fails E) {
  claim identical(@graph, old @graph) and @origin == old @origin
  claim fails == ask failed _
  claim (old @history).is_prefix_of(@history) and @history.size <= (old @history).size + budget
  claim if succeeds and not @is_done() { @history.size == (old @history).size + budget }
  claim numbers_in(@history) == numbers_in(old @history) + ask.calls.filter_map(call => call.result)
  claim (old @walker.chosen).is_prefix_of(@walker.chosen)
  claim @keeps_request_of(old self)
  claim @steps == min(old @steps + @history.size - (old @history).size, Int.max_value())
  claim @numbers_used
    == min(old @numbers_used + ask.calls.filter_map(call => call.result).size, Int.max_value())

  plain_before = @walker.plain_steps()
  var taken: Count = 0
  while taken < budget and not @is_done() {
    // Each step is counted.
    invariant taken <= budget and @steps == old @steps and @numbers_used == old @numbers_used
    invariant taken
      == ask.calls.filter_map(call => call.result).size + @walker.plain_steps() - plain_before

    // Each adds one entry to the history.
    invariant (old @history).is_prefix_of(@history) and @history.size == (old @history).size + taken

    // None forgets a request before its node is joined.
    invariant @keeps_request_of(old self)

    // No number is dropped or used twice.
    invariant numbers_in(@history)
      == numbers_in(old @history) + ask.calls.filter_map(call => call.result)

    @step(below) catch e {
      @count(taken, plain_before)
      fail e
    }

    taken += 1
  }

  @count(taken, plain_before)
}

fn Sampler.step<E>(edit self, below: fn(Int) -> Int fails E) {
  require not @is_done()

  claim before ask(limit) { limit >= 1 and limit == (old self).limit() }

  claim ask.calls.size <= 1

  // A step only fails if its number does.
  claim fails == ask failed _

  if @walker.limit(@graph.merged) is some(limit) {
    proof has_a_way_out(@graph, @walker.at)
    number = ask(limit, below)
    @walker.move(@graph.merged, number)
    @history = proof_only(@history + [some(number)])
  } else {
    @walker.attach(proof_only(@graph.merged))
    @history = proof_only(@history + [none])
  }
}

// Counts a call's steps all at once, since counting each one slows a walk by 5%.
//
// Real steps would take centuries to reach the largest Int, but a forged save can start there, and
// has to go on. Refusing large counts instead would let a sampler write a save that's refused.
fn Sampler.count(edit self, taken: Count, plain_before: Size) {
  moves = taken - (@walker.plain_steps() - plain_before)
  @steps = @steps.saturating_add(taken)
  @numbers_used = @numbers_used.saturating_add(moves)
}

// Claims can't name `below`, so they name this, and proved.stet shows that no call goes round it.
internal fn ask<E>(limit: Int, below: fn(Int) -> Int fails E) -> Int fails E | BadNumber {
  number = below(limit)
  if not 0 <= number < limit { fail BadNumber { number, limit } }
  number
}

proof fn finished_walks_join(sampler: Sampler) {
  require sampler.walker.at == sampler.graph.merged.table.size()

  claim sampler.graph.is_joined_by(sampler.walker.chosen)
}
