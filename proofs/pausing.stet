// Why pausing never changes the result.

part of sampler

// Two finished samplers of one graph that were given numbers from the same sequence have the same
// state, whatever their budgets were.
pub proof fn pausing_changes_nothing(one: Sampler, other: Sampler, numbers: [Int]) {
  require identical(one.graph, other.graph), one.is_done(), other.is_done()
  require numbers_in(one.history).is_prefix_of(numbers),
    numbers_in(other.history).is_prefix_of(numbers)

  claim identical(one.walker, other.walker)
  claim one.forest() == other.forest()

  spec common = min(one.history.size, other.history.size)
  histories_agree(one.graph.merged, one.history, other.history, numbers, common)
  if common < one.history.size { starts_are_valid(one.graph.merged, one.history, common + 1) }
  if common < other.history.size {
    starts_are_valid(one.graph.merged, other.history, common + 1)
  }
}

proof fn histories_agree(merged: Merged, one: [Int?], other: [Int?], numbers: [Int], steps: Int) {
  require replayed(merged, one) is not none, replayed(merged, other) is not none
  require numbers_in(one).is_prefix_of(numbers), numbers_in(other).is_prefix_of(numbers)
  require 0 <= steps <= one.size, steps <= other.size

  claim one[..steps] == other[..steps]

  if steps > 0 {
    histories_agree(merged, one, other, numbers, steps - 1)
    starts_are_valid(merged, one, steps)
    starts_are_valid(merged, other, steps)
  }
}

proof fn starts_are_valid(merged: Merged, history: [Int?], steps: Int) {
  require replayed(merged, history) is not none, 0 <= steps <= history.size

  claim replayed(merged, history[..steps]) is not none
  claim numbers_in(history[..steps]).is_prefix_of(numbers_in(history))

  if steps < history.size { starts_are_valid(merged, history[..history.size - 1], steps) }
}

spec fn numbers_in(history: [Int?]) -> [Int] {
  if history.size == 0 { return [] }
  earlier = numbers_in(history[..history.size - 1])
  if history[history.size - 1] is some(number) { earlier + [number] } else { earlier }
}

// The walker after these steps, or none if it couldn't have taken them.
spec fn replayed(merged: Merged, history: [Int?]) -> Walker? {
  if history.size == 0 { return started(merged) }
  before = try replayed(merged, history[..history.size - 1])
  if before.is_done() { return none }
  stepped(merged, before, history[history.size - 1])
}

// These two are ordinary functions, so that the proof is about the real steps.
fn started(merged: Merged) -> Walker? { Walker.new(merged) }

fn stepped(merged: Merged, before: Walker, given: Int?) -> Walker? {
  if (given is none) != (before.limit(merged) is none) { return none }
  var after = copy before
  if given is some(number) { after.move(merged, number) } else { after.attach() }
  after
}
