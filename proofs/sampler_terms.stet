// All of the sampler's spec functions. Its claims and lemmas, and the rules in proved.stet, are
// written in terms of these definitions, which are never compiled.

part of sampler

// --- Its steps and numbers ---

// Its history goes back to the first step of all.
internal spec fn Sampler.began_afresh(self) -> Bool {
  @origin == Stage { at: 0, path: [], chosen: [] }
}

internal spec fn Sampler.stage(self) -> Stage { @walker.stage() }

// Where its history begins, and how many steps that has.
internal spec fn Sampler.first_stage(self) -> Stage { @origin }

internal spec fn Sampler.steps_since(self) -> Int { @history.size }

// The numbers that the sampler has used so far.
internal spec fn Sampler.numbers(self) -> [Int] { numbers_in(@history) }

// The total weight of the edges that leave the group that the walk is at.
internal spec fn Sampler.limit(self) -> Int { @walker.stage().limit(@graph.merged) }

spec fn numbers_in(history: [Int?]) -> [Int] {
  if history.size == 0 { return [] }
  earlier = numbers_in(history[..history.size - 1])
  if history[history.size - 1] is some(number) { earlier + [number] } else { earlier }
}

// Whether each step came before the end, and had a number in range if and only if it needed one.
spec fn is_possible(merged: Merged, first: Stage, history: [Int?]) -> Bool {
  if history.size == 0 { return true }
  earlier = history[..history.size - 1]
  before = replayed(merged, first, earlier)
  is_possible(merged, first, earlier)
    and before.at < merged.table.size()
    and if history[earlier.size] is some(number) {
      before.needs_number(merged) and 0 <= number < before.limit(merged)
    } else {
      not before.needs_number(merged)
    }
}

// Where the plain algorithm is after these steps.
spec fn replayed(merged: Merged, first: Stage, history: [Int?]) -> Stage {
  if history.size == 0 { return first }
  before = replayed(merged, first, history[..history.size - 1])
  if history[history.size - 1] is some(number) {
    before.moved(merged, number)
  } else {
    before.attached()
  }
}

// --- What it shows, and its request ---

internal spec fn Sampler.settled_edges(self) -> [Int] {
  @graph.required_edges.map(number => Int(number)) + @walker.chosen.map(number => Int(number))
}

// The node's group is an anchor, or is at an end of an attached edge.
internal spec fn Sampler.has_joined(self, node: Int) -> Bool {
  0 <= node < @graph.merged.group_of.size
    and @graph.merged.is_reached(@walker.chosen, @graph.merged.group_of[node])
}

// The node is joined, or else its group is the requested one.
internal spec fn Sampler.puts_first(self, node: Int) -> Bool {
  0 <= node < @graph.merged.group_of.size
    and (@has_joined(node) or @walker.requested == @graph.merged.group_of[node])
}

spec fn Sampler.keeps_request_of(self, earlier: Sampler) -> Bool {
  if earlier.walker.requested is some(group) {
    @walker.requested == group or @graph.merged.is_reached(@walker.chosen, group)
  }
}

internal spec fn Sampler.is_level_with(self, other: Sampler) -> Bool {
  identical(@graph, other.graph)
    and @walker.stage() == other.walker.stage()
    and @steps == other.steps
    and @numbers_used == other.numbers_used
}

// --- Its forest ---

// It has built this forest, and keeps it.
internal spec fn Sampler.has_made(self, forest: PlainForest) -> Bool {
  @forest is some(kept) and kept.value == forest and @leads_to(forest)
}

// Its walks are finished, and this is the forest of their edges.
spec fn Sampler.leads_to(self, forest: PlainForest) -> Bool {
  @walker.at == @graph.merged.table.size()
    and @graph.is_joined_by(@walker.chosen)
    and forest == forest_of(@graph, @walker.chosen)
}

// The sampler made this forest of the graph, from the first few of these numbers.
internal spec fn Sampler.is_sample_of(
  self,
  graph: Graph,
  numbers: [Int],
  forest: PlainForest,
) -> Bool {
  identical(@graph, graph)
    and @began_afresh()
    and @numbers().is_prefix_of(numbers)
    and @has_made(forest)
}
