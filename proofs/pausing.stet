// Why pausing never changes the result.

part of sampler

// Two finished samplers of one graph that began at the same stage, and were given numbers from the
// same sequence, have the same state, whatever their budgets were.
pub proof fn pausing_changes_nothing(one: Sampler, other: Sampler, numbers: [Int]) {
  require identical(one.graph, other.graph), one.is_done(), other.is_done()
  require one.origin == other.origin
  require numbers_in(one.history).is_prefix_of(numbers),
    numbers_in(other.history).is_prefix_of(numbers)

  claim one.walker.stage() == other.walker.stage()
  claim forest_of(one.graph, one.walker.chosen) == forest_of(other.graph, other.walker.chosen)

  spec common = min(one.history.size, other.history.size)
  histories_agree(one.graph.merged, one.origin, one.history, other.history, numbers, common)
  if common < one.history.size {
    starts_are_valid(one.graph.merged, one.origin, one.history, common + 1)
  }

  if common < other.history.size {
    starts_are_valid(one.graph.merged, one.origin, other.history, common + 1)
  }
}

// So do two that have taken the same number of steps, whether or not they've finished.
internal proof fn same_steps_agree(one: Sampler, other: Sampler, numbers: [Int]) {
  require identical(one.graph, other.graph), one.origin == other.origin
  require one.history.size == other.history.size
  require numbers_in(one.history).is_prefix_of(numbers),
    numbers_in(other.history).is_prefix_of(numbers)

  claim one.walker.stage() == other.walker.stage()

  histories_agree(
    one.graph.merged, one.origin, one.history, other.history, numbers, one.history.size,
  )
}

proof fn histories_agree(
  merged: Merged,
  first: Stage,
  one: [Int?],
  other: [Int?],
  numbers: [Int],
  steps: Int,
) {
  require is_possible(merged, first, one), is_possible(merged, first, other)
  require numbers_in(one).is_prefix_of(numbers), numbers_in(other).is_prefix_of(numbers)
  require 0 <= steps <= one.size, steps <= other.size

  claim one[..steps] == other[..steps]

  if steps > 0 {
    histories_agree(merged, first, one, other, numbers, steps - 1)
    starts_are_valid(merged, first, one, steps)
    starts_are_valid(merged, first, other, steps)
  }
}

proof fn starts_are_valid(merged: Merged, first: Stage, history: [Int?], steps: Int) {
  require is_possible(merged, first, history), 0 <= steps <= history.size

  claim is_possible(merged, first, history[..steps])
  claim numbers_in(history[..steps]).is_prefix_of(numbers_in(history))

  if steps < history.size {
    starts_are_valid(merged, first, history[..history.size - 1], steps)
  }
}

spec fn numbers_in(history: [Int?]) -> [Int] {
  if history.size == 0 { return [] }
  earlier = numbers_in(history[..history.size - 1])
  if history[history.size - 1] is some(number) { earlier + [number] } else { earlier }
}

// Whether each step came before the end, and had a number in range if and only if it needed one.
spec fn is_possible(merged: Merged, first: Stage, history: [Int?]) -> Bool {
  if history.size == 0 { return true }
  earlier = history[..history.size - 1]
  before = replayed(merged, first, earlier)
  is_possible(merged, first, earlier)
    and before.at < merged.table.size()
    and if history[earlier.size] is some(number) {
      before.needs_number(merged) and 0 <= number < before.limit(merged)
    } else {
      not before.needs_number(merged)
    }
}

// Where the plain algorithm is after these steps.
spec fn replayed(merged: Merged, first: Stage, history: [Int?]) -> Stage {
  if history.size == 0 { return first }
  before = replayed(merged, first, history[..history.size - 1])
  if history[history.size - 1] is some(number) {
    before.moved(merged, number)
  } else {
    before.attached()
  }
}

internal proof fn first_move_is_from(before: Sampler, after: Sampler, node: Int) {
  spec merged = before.graph.merged

  require before.puts_first(node), not before.has_joined(node), before.walker.path.size == 0
  require identical(before.graph, after.graph), before.origin == after.origin
  require before.history.is_prefix_of(after.history), after.history.size == before.history.size + 1

  claim after.walker.path.size == 1
  claim leaves(merged.edges[after.walker.path[0].edge], merged.group_of, merged.group_of[node])
}

proof fn finished_walks_join(sampler: Sampler) {
  require sampler.walker.at == sampler.graph.merged.table.size()

  claim sampler.graph.is_joined_by(sampler.walker.chosen)
}

// Gives a restored sampler the history of the one that was saved. That only changes what proofs
// read, so it does nothing as the program runs.
internal fn Sampler.recall(edit self, saved: ProofOnly<Sampler>) {
  proved require @is_level_with(saved)

  claim identical(self, Sampler { ..old self, origin: saved.origin, history: saved.history })

  @origin = proof_only(saved.origin)
  @history = proof_only(saved.history)
}

internal spec fn Sampler.is_level_with(self, other: Sampler) -> Bool {
  identical(@graph, other.graph)
    and @walker.stage() == other.walker.stage()
    and @steps == other.steps
    and @numbers_used == other.numbers_used
}

// Its history goes back to the first step of all.
internal spec fn Sampler.began_afresh(self) -> Bool {
  @origin == Stage { at: 0, path: [], chosen: [] }
}

internal spec fn Sampler.stage(self) -> Stage { @walker.stage() }

// Where its history begins, and how many steps that has.
internal spec fn Sampler.first_stage(self) -> Stage { @origin }

internal spec fn Sampler.steps_since(self) -> Int { @history.size }

// The numbers that the sampler has used so far.
internal spec fn Sampler.numbers(self) -> [Int] { numbers_in(@history) }

// The total weight of the edges that leave the group that the walk is at.
internal spec fn Sampler.limit(self) -> Int { @walker.stage().limit(@graph.merged) }

// It has built this forest, and keeps it.
internal spec fn Sampler.has_made(self, forest: PlainForest) -> Bool {
  @forest is some(kept) and kept.value == forest and @leads_to(forest)
}

// Its walks are finished, and this is the forest of their edges.
spec fn Sampler.leads_to(self, forest: PlainForest) -> Bool {
  @walker.at == @graph.merged.table.size()
    and @graph.is_joined_by(@walker.chosen)
    and forest == forest_of(@graph, @walker.chosen)
}

// The sampler made this forest of the graph, from the first few of these numbers.
internal spec fn Sampler.is_sample_of(
  self,
  graph: Graph,
  numbers: [Int],
  forest: PlainForest,
) -> Bool {
  identical(@graph, graph)
    and @began_afresh()
    and @numbers().is_prefix_of(numbers)
    and @has_made(forest)
}
