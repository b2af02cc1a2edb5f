// How the rules in proved.stet run a sampler on a list of numbers.

part of proved

// This holds the limit that `below` was given. A list can run out at any move, so a claim about
// this limit is about every move's.
pub data OutOfNumbers { limit: Int }

fn next_number(limit: Int, numbers: [Int], edit used: Size) -> Int fails OutOfNumbers {
  number = numbers.get(used) else fail OutOfNumbers { limit }
  used += 1
  number
}

// Makes a call for each budget, until one returns a forest. With `restores`, the sampler is saved
// and restored before each.
fn run_in_stages(edit paused: Sampler, budgets: [Budget], numbers: [Int], restores: Bool) -> Forest?
    fails OutOfNumbers | BadNumber {
  proved require paused.numbers() == []

  claim identical(paused.graph, old paused.graph)
  claim paused.first_stage() == (old paused).first_stage()
  claim if succeeds { paused.numbers().is_prefix_of(numbers) }
  claim if succeeds and result is some(forest) { paused.has_made(forest) }

  var used: Size = 0
  for budget in budgets {
    invariant paused.numbers() == numbers[..used]

    if restores {
      var restored = round_trip(paused)
      restored.recall(proof_only(paused))
      paused = restored
    }

    if run_on(edit paused, budget, numbers, edit used) is some(forest) { return forest }
  }

  none
}
