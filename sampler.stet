// Wilson's algorithm, one small step at a time.
//
// A walk starts at the lowest group that isn't attached to a tree. It moves at random, erasing each
// loop as it closes, until it meets a tree. Its path is then attached from the far end back, which
// leaves the sampler at the group where that walk began.

import ./forest { Forest }
import ./graphs { Graph }
import ./merged { is_optional, pick, total_weight }

// One sample in progress. All of its state is here, so a copy goes on just as the original would.
pub type Sampler {
  pub readonly graph: Graph,
  // The group that the sampler is at, or the number of groups when it's done.
  at: Size,
  // The loop-free path from the start of this walk to `at`.
  path: List<Move>,
  marks: List<Mark>,
  // The edges that have been attached.
  chosen: List<u32>,
}
  claim every move in @path { is_optional(@graph.wiring.edges, move.edge) }
  claim every edge in @chosen { is_optional(@graph.wiring.edges, edge) }

data Move { from: u32, edge: u32 }

// `path_index` is where the group last was on the path. Erasing a loop doesn't clear it, so it only
// counts if the path's move at that index is from this group.
data Mark { is_attached: Bool = false, path_index: u32 = 0 }

// The caller was asked for a number from 0 to `limit - 1`, and gave another.
pub data BadNumber { number: Int, limit: Int }

pub BadNumber is Shown {
  fn text(self) -> Text { "the random number {@number} isn't in 0..{@limit}" }
}

pub fn Sampler.new(graph: Graph) -> Sampler {
  claim identical(result.graph, graph)

  var marks = List.filled(graph.merged.group_count(), Mark {})
  for anchor in graph.merged.anchors { marks[anchor].is_attached = true }
  Sampler { graph, at: 0, path: [], marks, chosen: [] }
}

// Takes up to `budget` steps. Returns the forest once it's finished, or none if the budget ends
// first, and then the next call carries on from there.
//
// `below(limit)` has to return a number from 0 to `limit - 1`, each equally likely. A step calls it
// at most once. If it fails, or its number is out of range, that step isn't taken, and the sampler
// can still be resumed.
pub fn Sampler.run<E>(edit self, budget: Size, below: fn(Int) -> Int fails E) -> Forest?
    fails E | BadNumber {
  claim identical(@graph, old @graph)
  claim if succeeds { (result is not none) == @is_done() }
  claim if succeeds and result is some(forest) { @graph.is_spanned_by(forest) }

  @advance(budget, below)
  if @is_done() { @forest() } else { none }
}

pub fn Sampler.is_done(self) -> Bool { @at == @marks.size }

fn Sampler.advance<E>(edit self, budget: Size, below: fn(Int) -> Int fails E) {
  for _ in 0..budget {
    if @is_done() { return }
    @step(below)
  }
}

// Every forest takes the same number of steps apart from its erased loops, and the loops are
// independent of the forest. That's why giving up at a budget favors no forest, so don't add a step
// that depends on how many walks there were.
fn Sampler.step<E>(edit self, below: fn(Int) -> Int fails E) {
  if not @marks[@at].is_attached {
    limit = total_weight(@graph.merged.exits_of(@at))
    number = below(limit)
    if not 0 <= number < limit { fail BadNumber { number, limit } }
    @walk(number)
  } else if @path.pop() is some(move) {
    @marks[move.from].is_attached = true
    @chosen.push(move.edge)
    @at = move.from
  } else {
    @at += 1
  }
}

// Leaves by the exit that the number picks, and erases the loop if that returns to the path.
fn Sampler.walk(edit self, number: Int) {
  exit = pick(@graph.merged.exits_of(@at), number)
  @marks[@at].path_index = u32(@path.size)
  @path.push(Move { from: u32(@at), edge: exit.edge })
  @at = exit.target

  index = @marks[@at].path_index
  if @path.get(index)?.from == exit.target { @path.truncate(index) }
}

fn Sampler.forest(self) -> Forest {
  claim @graph.is_spanned_by(result)

  var is_included = @graph.edges().map(edge => edge.rule == :required)
  for edge in @chosen { is_included[edge] = true }
  forest = Forest.grow(@graph.wiring, is_included, @graph.roots())

  // That the walks join each piece without a loop isn't proved, so it's checked here.
  if forest.edges.size != is_included.count(it => it) { panic("the chosen edges form a loop") }
  if forest.roots != @graph.roots() { panic("a root was lost") }
  for number, edge in @graph.edges() {
    if edge.rule == :required and not forest.has_edge(number) { panic("a required edge was lost") }
    if edge.rule != :banned and forest.places[edge.a].root != forest.places[edge.b].root {
      panic("a piece wasn't joined")
    }
  }

  forest
}
