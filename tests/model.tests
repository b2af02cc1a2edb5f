// Small generated graphs, and slow answers about them that follow the spec's words.

import big { Nat }
import random
import spanning { Edge, Forest, Graph, Progress, Sampler }

pub type SmallNode = Int where 0 <= it < 6
pub type SmallWeight = Int where 1 <= it <= 3
pub type RuleDie = Int where 0 <= it < 6
pub data SmallEdge { a: SmallNode, b: SmallNode, weight: SmallWeight, die: RuleDie }
pub type SmallEdges = List<SmallEdge> where it.size <= 10
pub data Small { last_node: SmallNode, drawn: SmallEdges }

pub fn Small.node_count(self) -> Size { @last_node + 1 }

// Most edges are optional, or few graphs would leave anything to chance.
pub fn Small.edges(self) -> List<Edge> {
  @drawn.map(edge => Edge {
    a: edge.a % @node_count(),
    b: edge.b % @node_count(),
    weight: edge.weight,
    rule: match edge.die {
      3 => :required
      4 => :banned
      else => :optional
    },
  })
}

// Labels each node with the lowest node that it's connected to.
pub fn labels(node_count: Size, edges: [Edge]) -> List<Int> {
  var result = List.filled_by(node_count, node => node)
  for edge in edges {
    low = min(result[edge.a], result[edge.b])
    high = max(result[edge.a], result[edge.b])
    for edit label in result {
      if label == high { label = low }
    }
  }

  result
}

pub fn piece_labels(node_count: Size, edges: [Edge]) -> List<Int> {
  labels(node_count, edges.filter(edge => edge.rule != :banned))
}

// A group is the nodes that required edges join.
pub fn group_labels(node_count: Size, edges: [Edge]) -> List<Int> {
  labels(node_count, edges.filter(edge => edge.rule == :required))
}

pub fn has_loop(node_count: Size, edges: [Edge]) -> Bool {
  for at, edge in edges {
    before = labels(node_count, edges[..at])
    if before[edge.a] == before[edge.b] { return true }
  }

  false
}

pub fn has_required_loop(node_count: Size, edges: [Edge]) -> Bool {
  has_loop(node_count, edges.filter(edge => edge.rule == :required))
}

// Returns none if the graph has to be refused.
pub fn Small.graph(self) -> Graph? {
  if has_required_loop(@node_count(), @edges()) { return none }
  Graph.new(@node_count(), @edges()) catch e { panic("a sound graph was refused: {e}") }
}

// Whether the edges with these numbers are a result that the spec allows.
pub fn is_allowed(node_count: Size, edges: [Edge], numbers: [Int]) -> Bool {
  for number, edge in edges {
    if edge.rule == if numbers.has(number) { :banned } else { :required } { return false }
  }

  used = numbers.map(number => edges[number])
  pieces = piece_labels(node_count, edges)
  not has_loop(node_count, used) and pieces.all(piece => {
    used.count(edge => pieces[edge.a] == piece) == pieces.count(label => label == piece) - 1
  })
}

pub fn nat(n: Int) -> Nat { Nat.from_u64(u64(n)) }

// A budget or a `max_nodes` of any magnitude, from 0 to the largest Int.
pub data Limit { bits: u64, shift: u8 }

pub fn Limit.value(self) -> Int { Int(~@bits >> (1 + @shift % 63)) }

// Ten weights of this many bits still add up to an Int.
pub type Bits = Int where 0 <= it <= 58

// With these weights, a few edges often add up to just under 2^63, to exactly that, or to more.
pub fn near_the_limit(edges: [Edge], seed: Int) -> List<Edge> {
  weights = [1, 1 << 61, (1 << 62) - 1, 1 << 62, Int.max_value()]
  var rng = random.new(seed)
  edges.map(edge => Edge { ..edge, weight: weights[rng.below(weights.size)] })
}

// Every allowed forest, found by trying each set of edges, with the product of its weights.
pub fn all_forests(node_count: Size, edges: [Edge]) -> Map<List<Int>, Int> {
  size = node_count - Set.of(piece_labels(node_count, edges)).size
  var forests = Map<List<Int>, Int>()
  for bits in 0..1 << edges.size {
    if u64(bits).count_ones() != size { continue }
    numbers =
      List.filled_by(edges.size, number => number).filter(number => (bits >> number) % 2 == 1)
    if is_allowed(node_count, edges, numbers) {
      var product = 1
      for number in numbers { product *= edges[number].weight }
      forests[numbers] = product
    }
  }

  forests
}

// Has uneven weights, parallel edges, a self-loop, a required and a banned edge, and three pieces.
pub fn mixed_edges() -> List<Edge> {
  [
    Edge { a: 0, b: 1, weight: 2 },
    Edge { a: 1, b: 2, weight: 5, rule: :required },
    Edge { a: 2, b: 3, weight: 3 },
    Edge { a: 3, b: 0 },
    Edge { a: 0, b: 3, weight: 2 },
    Edge { a: 3, b: 4 },
    Edge { a: 4, b: 1, weight: 2 },
    Edge { a: 4, b: 4, weight: 7 },
    Edge { a: 4, b: 5, rule: :banned },
    Edge { a: 5, b: 6 },
    Edge { a: 6, b: 5, weight: 3 },
  ]
}

pub const mixed_node_count = 8

// Four nodes in a ring, with a required edge, a heavy one and a banned shortcut.
pub fn ring_edges() -> List<Edge> {
  [
    Edge { a: 0, b: 1, rule: :required },
    Edge { a: 1, b: 2, weight: 3 },
    Edge { a: 2, b: 3 },
    Edge { a: 3, b: 0 },
    Edge { a: 0, b: 2, rule: :banned },
  ]
}

pub fn ring() -> Graph { Graph.new(4, ring_edges()) }

// A new sampler of that ring, after these requests.
pub fn ring_with(requests: [Int]) -> Sampler {
  var sampler = Sampler.new(ring())
  for node in requests { sampler.request(node) }

  sampler
}

// Five nodes in three pieces, which leave nothing to chance.
pub fn scattered_edges() -> List<Edge> {
  [Edge { a: 0, b: 1 }, Edge { a: 1, b: 2, rule: :banned }, Edge { a: 2, b: 3, rule: :required }]
}

// Runs on from the first of the numbers that the sampler hasn't used.
pub fn run_on(edit sampler: Sampler, budget: Int, numbers: [Int]) -> Forest? {
  var next = sampler.progress().numbers_used
  sampler.run(budget, _ => {
    next += 1
    numbers[next - 1]
  })
}

// A node that's requested once this many steps have been taken.
pub data Request { steps: Int, node: Int }

// The requests come a few steps apart, and some of them come together.
pub fn drawn_requests(node_count: Size, count: Size, max_gap: Size, seed: Int) -> List<Request> {
  var rng = random.new(seed), steps = 0
  List.filled_by(count, _ => {
    steps += rng.below(max_gap + 1)
    Request { steps, node: rng.below(node_count) }
  })
}

pub fn make_due_requests(edit sampler: Sampler, requests: [Request]) {
  for request in requests {
    if request.steps == sampler.progress().steps { sampler.request(request.node) }
  }
}

pub fn joined_nodes(sampler: Sampler) -> List<Int> {
  List.filled_by(sampler.graph.node_count(), node => node).filter(node => sampler.is_joined(node))
}

// All that a sampler shows.
pub data View { progress: Progress, settled: List<Int>, walk: List<Int> }

pub fn view(sampler: Sampler) -> View {
  View { progress: sampler.progress(), settled: sampler.settled(), walk: sampler.walk() }
}
