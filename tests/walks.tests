// Compares the sampler, step by step, with a plain version of Wilson's algorithm. The tests that
// work out exact chances can only afford tiny graphs and weights, and these carry on from there.

import random
import spanning { Edge, Graph, Progress, Sampler }
import ./helpers { grid, reweighted }
import ./model { Bits, Request, Small }

// `limits` has the limit that each step's number was drawn below, or none if it needed no number.
// `frames` has what there is to see after each step.
data Trace { limits: List<Int?>, frames: List<Frame>, edges: List<Int>? }

data Frame { settled: List<Int>, walk: List<Int>, joined: List<Bool> }

const max_steps = 5000

// A group is the nodes that required edges join, and is known by its lowest node.
fn plain_wilson(node_count: Size, edges: [Edge], seed: Int, requests: [Request]) -> Trace {
  numbers = List.filled_by(edges.size, number => number)
  groups = model.group_labels(node_count, edges)
  exits = List.filled_by(node_count, group => numbers.filter(number => {
    edge = edges[number]
    edge.rule == :optional and (groups[edge.a] == group) != (groups[edge.b] == group)
  }))

  totals = exits.map(leaving => leaving.sum(number => edges[number].weight))
  var tree = heaviest_of_each_piece(model.piece_labels(node_count, edges), groups, totals)
  var used = numbers.filter(number => edges[number].rule == :required)
  var rng = random.new(seed), limits = List<Int?>(), frames = List<Frame>()
  var visited = List<Int>(), crossed = List<Int>(), requested: Int? = none
  for turn in Set.of(groups) {
    var is_passed = false
    while not is_passed {
      for request in requests {
        group = groups[request.node]
        if request.steps == limits.size and not tree.has(group) { requested = group }
      }

      if crossed.is_empty() {
        visited = [if requested is some(group) and not tree.has(group) { group } else { turn }]
      }

      at = visited[crossed.size]
      if not tree.has(at) {
        if limits.size > max_steps { return Trace { limits, frames, edges: none } }
        limits.push(totals[at])
        number = edge_holding(rng.below(totals[at]), exits[at], edges)
        next = groups[edges[number].a] + groups[edges[number].b] - at
        crossed.push(number)
        visited.push(next)
        first_visit = visited.find(next) else panic("it was just added")
        crossed.truncate(first_visit)
        visited.truncate(first_visit + 1)
      } else {
        // Attaching each edge is a step, and so is moving on to the next group.
        limits.push(none)
        if crossed.pop() is some(number) {
          used.push(number)
          tree.add(visited[crossed.size])
        } else {
          is_passed = true
        }
      }

      joined = groups.map(group => tree.has(group))
      frames.push(Frame { settled: used, walk: crossed, joined })
    }
  }

  Trace { limits, frames, edges: used.sorted() }
}

fn heaviest_of_each_piece(pieces: [Int], groups: [Int], totals: [Int]) -> Set<Int> {
  Set.of(Set.of(pieces).map(piece => {
    members = groups.filter(group => pieces[group] == piece)
    members.min_by(group => (-totals[group], group)) else panic("a piece has a node")
  }))
}

// Each edge holds as many tickets as its weight.
fn edge_holding(ticket: Int, numbers: [Int], edges: [Edge]) -> Int {
  var left = ticket
  for number in numbers {
    if left < edges[number].weight { return number }
    left -= edges[number].weight
  }

  panic("the ticket is below the total weight")
}

// Each call has to ask for the numbers of exactly the next `budget` steps, and the forest has to
// come from the call that takes the last step. After each call, the sampler has to show the plain
// version's state. A call's budget is cut short where a request is due.
fn expect_plain_steps(graph: Graph, seed: Int, full_budget: Size, requests: [Request] = []) {
  trace = plain_wilson(graph.node_count(), graph.edges(), seed, requests)
  var rng = random.new(seed), sampler = Sampler.new(graph), steps = 0
  pieces = Set.of(model.piece_labels(graph.node_count(), graph.edges()))
  while steps < trace.limits.size {
    model.make_due_requests(edit sampler, requests)
    first = steps
    due = requests.first_where(request => request.steps > first)?.steps else Int.max_value()
    budget = min(full_budget, due - first)
    is_last = first + budget >= trace.limits.size
    if is_last and trace.edges is none { return }

    var asked = List<Int>()
    forest = sampler.run(budget, limit => {
      asked.push(limit)
      rng.below(limit)
    })

    expect asked == trace.limits[first..].first_items(budget).filter_map(limit => limit)
    expect forest?.edges == if is_last { trace.edges } else { none }

    steps = min(first + budget, trace.limits.size)
    frame = trace.frames[steps - 1]
    expect sampler.settled() == frame.settled and sampler.walk() == frame.walk
    expect List.filled_by(graph.node_count(), node => sampler.is_joined(node)) == frame.joined
    expect sampler.progress() == Progress {
      steps,
      numbers_used: trace.limits[..steps].count(limit => limit is not none),
      settled_edges: frame.settled.size,
      total_edges: graph.node_count() - pieces.size,
    }
  }
}

type Budget = Int where 1 <= it <= 40

test "the steps are the plain version's, whatever the weights and the budget" (
  small: Small,
  bits: Bits,
  budget: Budget,
  seed: Int,
) {
  graph = small.graph() else return
  edges = reweighted(graph.edges(), 1 << bits, seed)
  expect_plain_steps(Graph.new(graph.node_count(), edges), seed, budget)
}

test "a maze's steps are the plain version's, at small and large budgets" {
  graph = Graph.new(400, reweighted(grid(20, 20), 50_000, 1))
  expect_plain_steps(graph, 2, each(1, 2, 3, 64, 999, 1000, 1001))
}

test "the steps are the plain version's with requests" (small: Small, budget: Budget, seed: Int) {
  graph = small.graph() else return
  expect_plain_steps(graph, seed, budget, model.drawn_requests(graph.node_count(), 6, 3, ~seed))
}

test "a maze's steps are the plain version's, with requests that are close together or far apart" {
  graph = Graph.new(400, grid(20, 20))
  expect_plain_steps(graph, 2, each(1, 64), model.drawn_requests(400, 300, each(4, 30, 400), 3))
}

test "the steps are the plain version's where each node has hundreds of edges" {
  var rng = random.new(3)
  edges = List.filled_by(6000, number => Edge {
    a: rng.below(30),
    b: rng.below(30),
    rule: if number < 3 { :required } else if number % 10 == 0 { :banned } else { :optional },
  })

  expect_plain_steps(Graph.new(30, reweighted(edges, each(1, 1 << 20, 1 << 45), 4)), 5, 7)
}

test "each of 300 parallel edges is picked by as many numbers as its weight" {
  edges = List.filled_by(300, number => Edge { a: 0, b: 1, weight: (1 << (number % 50)) + number })
  graph = Graph.new(2, edges)
  var first = 0
  for number, edge in edges {
    for given in [first, first + edge.weight - 1] {
      forest = spanning.sample(graph, limit => {
        expect limit == edges.sum(other => other.weight)
        given
      })

      expect forest.edges == [number]
    }

    first += edge.weight
  }
}

test "a loop is erased at the far end of a long walk" {
  // A chain with two edges between neighbors. Its last link is heavy, so the walk ends there.
  last = 70_000
  var edges = List.filled_by(2 * last, number => Edge { a: number / 2, b: number / 2 + 1 })
  edges.push(Edge { a: last, b: last + 1, weight: 9 })

  // From inside the chain, 0 and 1 go back and 2 and 3 go on. The walk goes out by the even edges,
  // comes back to the turn, and goes on again by the odd ones.
  turn = each(1, 66_000, last - 2)
  back = last - 1 - turn
  numbers = [0] + List.filled(last - 2, 2) + List.filled(back, 0) + List.filled(back + 1, 3) + [0]
  var used = 0
  forest = spanning.sample(Graph.new(last + 2, edges), _ => {
    used += 1
    numbers[used - 1]
  })

  expect used == numbers.size
  expect forest.edges == List.filled_by(last + 1, at => 2 * at + Int(turn <= at < last))
}
