// Rules about several calls, proved of functions that make those calls. Nothing imports this file.
//
// A list stands in for the caller's `below`. It may hold anything, and may run out. Each function
// here states a rule, and the helpers that they share are in proofs/runs.stet.

part proofs/runs

import ./exits { leaves }
import ./graphs { Graph }
import ./sampler {
  BadNumber, Sampler, ask, first_move_is_from, pausing_changes_nothing, same_steps_agree,
}
import ./saves { checksum_shows_change }
import ./spanning { Forest }

// Every budget that a caller may give. It's not `run`'s own type, so that can't narrow these rules.
pub type Budget = Int where it >= 0

// --- Steps and numbers ---

// A sampler's history gains just the numbers that `below` returned, apart from one that it refuses.
fn run_on(edit paused: Sampler, budget: Budget, numbers: [Int], edit used: Size) -> Forest?
    fails OutOfNumbers | BadNumber {
  proved require used <= numbers.size

  // These two aren't on `run` itself, since a caller's `below` is free to panic or to wait.
  claim never panics
  claim terminates

  claim identical(paused.graph, old paused.graph)
  claim paused.first_stage() == (old paused).first_stage()
  claim if succeeds and result is some(forest) { paused.has_made(forest) }
  claim old used <= used <= numbers.size
  claim if fails BadNumber(_) {
    old used < used and paused.numbers() == (old paused).numbers() + numbers[old used..used - 1]
  } else {
    paused.numbers() == (old paused).numbers() + numbers[old used..used]
  }

  // Every move asks for a number below its own limit, however late in the call it comes.
  claim if fails OutOfNumbers(out) { out.limit == paused.limit() }

  paused.run(budget, limit => next_number(limit, numbers, edit used))
}

// `sample` claims that its forest comes from the numbers that `ask` accepted. Those are just the
// ones that `below` returned, and `below` was given the limits that `ask` was.
pub fn sample_on(graph: Graph, numbers: [Int], edit used: Size) -> Forest
    fails OutOfNumbers | BadNumber {
  require used == 0

  claim never panics
  claim used <= numbers.size
  claim if succeeds { ask.calls.filter_map(call => call.result) == numbers[..used] }
  claim if fails OutOfNumbers(out) { ask(out.limit) failed _ }
  claim if fails BadNumber(bad) {
    used > 0 and bad.number == numbers[used - 1] and not 0 <= bad.number < bad.limit
  }

  spanning.sample(graph, limit => next_number(limit, numbers, edit used))
}

// Nothing between `run` and `ask` changes the limit on its way to the caller.
pub fn step_on(edit paused: Sampler, numbers: [Int]) {
  claim before next_number(limit, _, _) { limit == (old paused).limit() }

  var used: Size = 0
  _ = paused.run(1, limit => next_number(limit, numbers, edit used))
}

// Any number below the limit is accepted as it is.
pub fn ask_once(limit: Int, number: Int) -> Int {
  claim succeeds == (0 <= number < limit)
  claim if succeeds { result == number }

  var used: Size = 0
  ask(limit, given => next_number(given, [number], edit used))
}

// --- Pausing ---

// Two samplers that are given the same numbers make the same forest, whatever their budgets are,
// and whether or not the first is saved and restored at every pause.
pub fn budgets_agree(
  graph: Graph,
  numbers: [Int],
  budgets: [Budget],
  others: [Budget],
  restores: Bool,
) -> Bool {
  claim if succeeds { result }

  var one = Sampler.new(graph), other = Sampler.new(graph)
  first = run_in_stages(edit one, budgets, numbers, restores) else return true
  second = run_in_stages(edit other, others, numbers, restores: false) else return true
  proof pausing_changes_nothing(one, other, numbers)
  first == second
}

// `run` claims `has_made` of each forest that it returns. From then on, it returns that forest
// without asking for a number or changing anything.
pub fn run_again(edit finished: Sampler, budget: Budget, forest: Forest) -> Forest? {
  proved require finished.has_made(forest)

  claim succeeds and result == forest and identical(finished, old finished)

  finished.run(budget, limit => fail OutOfNumbers { limit })
}

// --- Requests ---

// Two samplers in the same state, whatever requests led to it, are given the same numbers. They
// pause at different places, and one is saved and restored at each. After the same number of steps,
// they're in the same state again.
pub fn stages_agree(
  edit one: Sampler,
  edit other: Sampler,
  numbers: [Int],
  budgets: [Budget],
  others: [Budget],
) {
  proved require identical(one.graph, other.graph) and one.stage() == other.stage()

  claim if succeeds and one.steps_since() == other.steps_since() { one.stage() == other.stage() }

  // This starts both histories here.
  one = round_trip(one)
  other = round_trip(other)

  _ = run_in_stages(edit one, budgets, numbers, restores: true)
  _ = run_in_stages(edit other, others, numbers, restores: false)
  prove if one.steps_since() == other.steps_since() { one.stage() == other.stage() } by {
    same_steps_agree(one, other, numbers)
  }
}

// They still are if both then request the same node, so this holds for any series of requests.
pub fn requests_agree(edit one: Sampler, edit other: Sampler, node: Int) {
  proved require identical(one.graph, other.graph) and one.stage() == other.stage()

  claim one.stage() == other.stage()

  one.request(node)
  other.request(node)
}

// With no walk under way, a request's walk begins at the very next step.
pub fn walk_begins_at_request(edit paused: Sampler, node: Int, numbers: [Int]) {
  proved require paused.puts_first(node) and not paused.is_joined(node) and paused.walk() == []

  spec merged = (old paused).graph.merged
  claim if succeeds {
    paused.walk().size == 1
      and leaves(merged.edges[paused.walk()[0]], merged.group_of, merged.group_of[node])
  }

  spec before = paused
  var used: Size = 0
  _ = paused.run(1, limit => next_number(limit, numbers, edit used))
  proof first_move_is_from(before, paused, node)
}

// --- Saves ---

// A sampler's own save is never refused, and the restored sampler shows all that it did.
pub fn round_trip(paused: Sampler) -> Sampler {
  claim never panics
  claim result.is_level_with(paused) and result.first_stage() == paused.stage()
  claim result.numbers() == []
  claim result.progress() == paused.progress() and result.is_done() == paused.is_done()
  claim result.settled() == paused.settled() and result.walk() == paused.walk()

  Sampler.restore(paused.save(), paused.graph) catch _ { panic("its own save was refused") }
}

// A save with any one byte changed is refused as damaged, whatever the graph.
pub fn change_is_damage(paused: Sampler, at: Size, byte: u8, graph: Graph) -> Bool {
  claim result

  var saved = paused.save()
  if at >= saved.size or saved[at] == byte { return true }
  proof checksum_shows_change(saved, at, byte)
  saved[at] = byte
  _ = Sampler.restore(saved, graph) catch e { return e == :damaged }
  false
}
