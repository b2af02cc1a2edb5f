// These tests follow every number that could be supplied at every step, so they find each forest's
// exact chance, with no statistics.

import big { Nat }
import random
import ../graphs { Graph }
import ../sampler { Sampler }
import ../walker { Move }
import ./helpers { Asked, grid }
import ./model { Small, nat }

// The mass is proportional to the chance of being in this state, among those of the same step.
data Branch { sampler: Sampler, mass: Nat }

// Runs that agree on this have the same future, so they're followed as one.
data State { at: Size, path: List<Move>, chosen: List<u32>, turn: Size, requested: Size? }

fn ways_forward(sampler: Sampler) -> Int {
  var probe = copy sampler
  _ = probe.run(1, limit => fail Asked { limit }) catch Asked(asked) { return asked.limit }
  1
}

// A player who watches, and may request a node after any step. The seed says which node for each
// thing that there is to see.
fn react(edit sampler: Sampler, player: Int) {
  var seed = player ^ sampler.progress().steps
  for number in sampler.settled().sorted() + sampler.walk() { seed = seed *% 31 +% number }

  var rng = random.new(seed)
  node = rng.below(2 * sampler.graph.node_count())
  if node < sampler.graph.node_count() { sampler.request(node) }
}

fn after_one_step(branches: [Branch], player: Int?) -> List<Branch> {
  ways = branches.map(branch => ways_forward(branch.sampler))
  var common = 1
  for count in ways { common = common / common.gcd(count) * count }

  var next = Map<State, Branch>()
  for index, branch in branches {
    share = branch.mass.mul(nat(common / ways[index]))
    for number in 0..ways[index] {
      var sampler = copy branch.sampler
      _ = sampler.run(1, _ => number)
      if player is some(seed) { react(edit sampler, seed) }
      walker = sampler.walker
      state = State {
        at: walker.at,
        path: walker.path,
        chosen: walker.chosen.sorted(),
        turn: walker.turn,
        requested: walker.requested,
      }

      edit joined = next.get_or_insert(state, Branch { sampler, mass: Nat.zero() })
      joined.mass = joined.mass.add(share)
    }
  }

  next.values()
}

// Checks the runs that end at each step separately, which also shows that a budget favors no
// forest.
fn expect_proportional(graph: Graph, extra_steps: Size, player: Int? = none) {
  products = model.all_forests(graph.node_count(), graph.edges())
  total_product = nat(products.values().sum())
  var branches: List<Branch> = [Branch { sampler: Sampler.new(graph), mass: nat(1) }], endings = 0
  for _ in 0..3 * graph.node_count() + extra_steps {
    branches = after_one_step(branches, player)
    var masses = Map<List<Int>, Nat>(), total_mass = Nat.zero()
    for edit branch in branches {
      forest = branch.sampler.run(0, _ => 0) else continue
      edit mass = masses.get_or_insert(forest.edges, Nat.zero())
      mass = mass.add(branch.mass)
      total_mass = total_mass.add(branch.mass)
    }

    branches.retain(branch => not branch.sampler.is_done())
    if masses.is_empty() { continue }
    endings += 1
    expect masses.size == products.size
    for edges, product in products {
      expect masses.get(edges)?.mul(total_product) == total_mass.mul(nat(product))
    }
  }

  expect endings > 0
}

test "a forest's chance is exactly proportional to its weights, in a mixed graph" {
  expect_proportional(Graph.new(model.mixed_node_count, model.mixed_edges()), 10)
}

test "the 15 mazes of a 3 by 2 grid are exactly as likely as each other" {
  edges = grid(3, 2)
  expect model.all_forests(6, edges).size == 15
  expect_proportional(Graph.new(6, edges), 10)
}

test "a forest's chance is exactly proportional to its weights" (small: Small) {
  set_time_limit(120s)
  expect_proportional(small.graph() else return, 4)
}

test "requests change no chance, even if they depend on what's seen" {
  player = each(0..5)
  expect_proportional(Graph.new(model.mixed_node_count, model.mixed_edges()), 6, player)
  expect_proportional(Graph.new(6, grid(3, 2)), 6, player)
}

test "requests change no chance in any small graph" (small: Small, player: Int) {
  set_time_limit(120s)
  expect_proportional(small.graph() else return, 4, player)
}
