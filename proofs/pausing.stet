// Why pausing never changes the result.

part of sampler

// Two finished samplers of one graph that began at the same stage, and were given numbers from the
// same sequence, have the same state, whatever their budgets were.
pub proof fn pausing_changes_nothing(one: Sampler, other: Sampler, numbers: [Int]) {
  require identical(one.graph, other.graph), one.is_done(), other.is_done()
  require one.origin == other.origin
  require numbers_in(one.history).is_prefix_of(numbers),
    numbers_in(other.history).is_prefix_of(numbers)

  claim one.walker.stage() == other.walker.stage()
  claim forest_of(one.graph, one.walker.chosen) == forest_of(other.graph, other.walker.chosen)

  spec common = min(one.history.size, other.history.size)
  histories_agree(one.graph.merged, one.origin, one.history, other.history, numbers, common)
  if common < one.history.size {
    starts_are_valid(one.graph.merged, one.origin, one.history, common + 1)
  }

  if common < other.history.size {
    starts_are_valid(one.graph.merged, one.origin, other.history, common + 1)
  }
}

// So do two that have taken the same number of steps, whether or not they've finished.
internal proof fn same_steps_agree(one: Sampler, other: Sampler, numbers: [Int]) {
  require identical(one.graph, other.graph), one.origin == other.origin
  require one.history.size == other.history.size
  require numbers_in(one.history).is_prefix_of(numbers),
    numbers_in(other.history).is_prefix_of(numbers)

  claim one.walker.stage() == other.walker.stage()

  histories_agree(
    one.graph.merged, one.origin, one.history, other.history, numbers, one.history.size,
  )
}

proof fn histories_agree(
  merged: Merged,
  first: Stage,
  one: [Int?],
  other: [Int?],
  numbers: [Int],
  steps: Int,
) {
  require is_possible(merged, first, one), is_possible(merged, first, other)
  require numbers_in(one).is_prefix_of(numbers), numbers_in(other).is_prefix_of(numbers)
  require 0 <= steps <= one.size, steps <= other.size

  claim one[..steps] == other[..steps]

  if steps > 0 {
    histories_agree(merged, first, one, other, numbers, steps - 1)
    starts_are_valid(merged, first, one, steps)
    starts_are_valid(merged, first, other, steps)
  }
}

proof fn starts_are_valid(merged: Merged, first: Stage, history: [Int?], steps: Int) {
  require is_possible(merged, first, history), 0 <= steps <= history.size

  claim is_possible(merged, first, history[..steps])
  claim numbers_in(history[..steps]).is_prefix_of(numbers_in(history))

  if steps < history.size {
    starts_are_valid(merged, first, history[..history.size - 1], steps)
  }
}
