import big { Integer, Nat }
import spanning { Chance, Edge, Graph, PieceTooLarge }
import ./helpers { complete, grid, reweighted }
import ./model { Bits, Limit, Small, nat }

fn shown(graph: Graph) -> List<Text> { spanning.edge_chances(graph).map(chance => "{chance}") }

test "a triangle's chances are fractions in lowest terms" {
  // Its trees weigh 1 * 2, 1 * 3 and 2 * 3.
  edges = [Edge { a: 0, b: 1 }, Edge { a: 1, b: 2, weight: 2 }, Edge { a: 2, b: 0, weight: 3 }]
  expect shown(Graph.new(3, edges)) == ["5/11", "8/11", "9/11"]
  expect spanning.edge_chances(Graph.new(3, edges))[0].to_float() == 5.0 / 11.0
  expect shown(Graph.new(3, edges.map(edge => Edge { ..edge, weight: 6 }))) == ["2/3", "2/3", "2/3"]
}

test "required edges and bridges are certain, and banned edges and self-loops are impossible" {
  expect shown(Graph.new(0, [])) == []
  expect shown(Graph.new(3, [
    Edge { a: 0, b: 1, rule: :required },
    Edge { a: 0, b: 1 },
    Edge { a: 1, b: 2, weight: 4 },
    Edge { a: 0, b: 2, rule: :banned },
    Edge { a: 2, b: 2 },
  ])) == ["1", "0", "1", "0", "0"]
}

fn product(numbers: [Int]) -> Nat {
  var result = nat(1)
  for number in numbers { result = result.mul(nat(number)) }
  result
}

fn is_share(chance: Chance, share: Nat, total: Nat) -> Bool {
  chance.numerator.mul(total) == share.mul(chance.denominator)
    and chance.numerator.gcd(chance.denominator) == nat(1)
}

// No chance but 0 is below 2^-63, so a float near one is a whole number of 2^-128ths.
fn scaled(bits: u64) -> Nat {
  (Integer.from_float(F64.from_bits(bits) * (2.0).powi(128)) else panic("it's finite")).magnitude
}

// The fraction has to be between the points halfway to the floats on either side.
fn expect_nearest_float(chance: Chance) {
  bits = chance.to_float().bits()
  expect (bits == 0) == chance.numerator.is_zero()
  if bits == 0 { return }
  doubled = chance.numerator.shl(129)
  expect scaled(bits - 1).add(scaled(bits)).mul(chance.denominator).compare(doubled) <= 0
  expect scaled(bits + 1).add(scaled(bits)).mul(chance.denominator).compare(doubled) >= 0
}

// The forests are listed with even weights, since the products of the real ones may not fit an Int.
fn expect_exact_chances(graph: Graph) {
  edges = graph.edges()
  var shares = List.filled(edges.size, Nat.zero()), total = Nat.zero()
  for numbers, _ in model.all_forests(graph.node_count(), edges.map(e => Edge { ..e, weight: 1 })) {
    weight = product(numbers.map(number => edges[number].weight))
    total = total.add(weight)
    for number in numbers { shares[number] = shares[number].add(weight) }
  }

  chances = spanning.edge_chances(graph)
  expect chances.size == edges.size
  for number, chance in chances {
    expect is_share(chance, shares[number], total)
    expect_nearest_float(chance)
  }
}

test "an edge's chance is its share of all the allowed forests" (small: Small) {
  expect_exact_chances(small.graph() else return)
}

test "an edge's chance is its share of the forests of a mixed graph, and of an uneven 3 by 3 grid" {
  expect_exact_chances(Graph.new(model.mixed_node_count, model.mixed_edges()))
  expect_exact_chances(Graph.new(9, grid(3, 3).map(e => Edge { ..e, weight: e.a + e.b })))
}

test "weights that are far apart lose nothing" {
  heavy = 1_000_000_000_000_000_000
  edges = [
    Edge { a: 0, b: 1 },
    Edge { a: 1, b: 2, weight: heavy },
    Edge { a: 2, b: 0, weight: heavy },
  ]
  expect shown(Graph.new(3, edges))[..2]
    == ["1/500000000000000001", "1000000000000000001/1000000000000000002"]
}

test "each edge of a complete graph of 30 nodes has a chance of 2 in 30" {
  edges = complete(List.filled(30, 1))
  expect shown(Graph.new(30, edges)) == List<Text>.filled(435, "1/15")
}

test "an edge's chance is exact for weights of every size" (small: Small, bits: Bits, seed: Int) {
  graph = small.graph() else return
  expect_exact_chances(Graph.new(graph.node_count(), reweighted(graph.edges(), 1 << bits, seed)))
}

test "an edge's chance is exact for weights that only just fit" (small: Small, seed: Int) {
  graph = small.graph() else return
  edges = model.near_the_limit(graph.edges(), seed)
  heavy = Graph.new(graph.node_count(), edges) catch :weights_too_high(_) { return }
  expect_exact_chances(heavy)
}

test "a fraction whose parts are too large for floats still gives the nearest float" {
  graph = Graph.new(36, reweighted(grid(6, 6), 1 << 58, 1))
  for chance in spanning.edge_chances(graph) {
    expect chance.denominator.bit_length() > 1024
    expect_nearest_float(chance)
  }
}

test "the chances of a complete graph of 100 nodes follow Cayley's formula" {
  set_time_limit(120s)
  sizes = List.filled_by(100, node => 1 + node * 37 % 101)
  edges = complete(sizes)
  chances = spanning.edge_chances(Graph.new(100, edges))
  for number, edge in edges {
    expect is_share(chances[number], nat(sizes[edge.a] + sizes[edge.b]), nat(sizes.sum()))
  }
}

test "max_nodes limits each piece, once its required edges have been merged" {
  line = grid(1, 101)
  expect spanning.edge_chances(Graph.new(101, line)) fails PieceTooLarge {
    nodes: 101,
    max_nodes: 100,
  }

  mixed = Graph.new(model.mixed_node_count, model.mixed_edges())
  expect spanning.edge_chances(mixed, max_nodes: 4) succeeds
  expect spanning.edge_chances(mixed, max_nodes: 3) fails PieceTooLarge { nodes: 4, max_nodes: 3 }
}

test "a max_nodes of 0 allows only a graph with no nodes" {
  expect spanning.edge_chances(Graph.new(0, []), max_nodes: 0) == []
  expect spanning.edge_chances(Graph.new(1, []), max_nodes: 0) fails PieceTooLarge {
    nodes: 1,
    max_nodes: 0,
  }
}

test "max_nodes can be raised" {
  chances = spanning.edge_chances(Graph.new(101, grid(1, 101)), max_nodes: 101)
  expect chances.map(chance => "{chance}") == List<Text>.filled(100, "1")
}

test "the largest max_nodes is as good as no limit" {
  max_nodes: Int = each(Int.max_value(), (1 << 56) + 1)
  chances = spanning.edge_chances(model.ring(), max_nodes)
  expect chances.map(chance => "{chance}") == ["1", "6/7", "4/7", "4/7", "0"]
}

test "max_nodes holds for every piece, wherever it is in the graph" (small: Small) {
  graph = small.graph() else return
  pieces = model.piece_labels(small.node_count(), small.edges())
  groups = model.group_labels(small.node_count(), small.edges())
  sizes = pieces.map(piece => Set.of(groups).count(group => pieces[group] == piece))
  largest = sizes.max() else panic("the graph has a node")
  expect spanning.edge_chances(graph, max_nodes: largest) succeeds
  expect spanning.edge_chances(graph, max_nodes: largest - 1) fails PieceTooLarge {
    nodes: largest,
    max_nodes: largest - 1,
  }
}

test "a max_nodes of any size only decides whether the chances are given" (limit: Limit) {
  mixed = Graph.new(model.mixed_node_count, model.mixed_edges())
  max_nodes = limit.value()
  if max_nodes >= 4 {
    expect spanning.edge_chances(mixed, max_nodes) == spanning.edge_chances(mixed)
  } else {
    expect spanning.edge_chances(mixed, max_nodes) fails PieceTooLarge { nodes: 4, max_nodes }
  }
}

expect "{PieceTooLarge { nodes: 4, max_nodes: 3 }}" == "a piece has 4 nodes, but max_nodes is 3"
