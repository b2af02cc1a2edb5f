import big { Nat }
import spanning { Edge, Graph, PieceTooLarge }
import ./model { Small }

fn shown(graph: Graph) -> List<Text> { spanning.edge_chances(graph).map(chance => "{chance}") }

test "a triangle's chances are fractions in lowest terms" {
  // Its trees weigh 1 * 2, 1 * 3 and 2 * 3.
  edges = [Edge { a: 0, b: 1 }, Edge { a: 1, b: 2, weight: 2 }, Edge { a: 2, b: 0, weight: 3 }]
  expect shown(Graph.new(3, edges)) == ["5/11", "8/11", "9/11"]
  expect spanning.edge_chances(Graph.new(3, edges))[0].to_float() == 5.0 / 11.0
  expect shown(Graph.new(3, edges.map(edge => Edge { ..edge, weight: 6 }))) == ["2/3", "2/3", "2/3"]
}

test "required edges and bridges are certain, and banned edges and self-loops are impossible" {
  expect shown(Graph.new(0, [])) == []
  expect shown(Graph.new(3, [
    Edge { a: 0, b: 1, rule: :required },
    Edge { a: 0, b: 1 },
    Edge { a: 1, b: 2, weight: 4 },
    Edge { a: 0, b: 2, rule: :banned },
    Edge { a: 2, b: 2 },
  ])) == ["1", "0", "1", "0", "0"]
}

fn expect_chances_of_model(graph: Graph) {
  products = model.all_forests(graph.node_count(), graph.edges())
  total = products.values().sum()
  found = spanning.edge_chances(graph)
  expect found.size == graph.edges().size
  for number, chance in found {
    share = products.map((edges, product) => if edges.has(number) { product } else { 0 }).sum()
    expect chance.numerator == Nat.from_u64(u64(share / share.gcd(total)))
    expect chance.denominator == Nat.from_u64(u64(total / share.gcd(total)))
  }
}

test "an edge's chance is its share of all the allowed forests" (small: Small) {
  expect_chances_of_model(small.graph() else return)
}

test "so it is in a mixed graph, and in a 3 by 3 grid with uneven weights" {
  expect_chances_of_model(Graph.new(model.mixed_node_count, model.mixed_edges()))
  expect_chances_of_model(Graph.new(9, model.grid(3, 3).map(e => Edge { ..e, weight: e.a + e.b })))
}

test "weights that are far apart lose nothing" {
  heavy = 1_000_000_000_000_000_000
  edges = [
    Edge { a: 0, b: 1 },
    Edge { a: 1, b: 2, weight: heavy },
    Edge { a: 2, b: 0, weight: heavy },
  ]
  expect shown(Graph.new(3, edges))[..2]
    == ["1/500000000000000001", "1000000000000000001/1000000000000000002"]
}

test "each edge of a complete graph of 30 nodes has a chance of 2 in 30" {
  var edges = List<Edge>()
  for a in 0..30 {
    for b in 0..a { edges.push(Edge { a, b }) }
  }

  expect shown(Graph.new(30, edges)) == List<Text>.filled(435, "1/15")
}

test "max_nodes limits each piece, once its required edges have been merged" {
  line = model.grid(101, 1)
  expect spanning.edge_chances(Graph.new(101, line)) fails PieceTooLarge {
    nodes: 101,
    max_nodes: 100,
  }

  mixed = Graph.new(model.mixed_node_count, model.mixed_edges())
  expect spanning.edge_chances(mixed, max_nodes: 4) succeeds
  expect spanning.edge_chances(mixed, max_nodes: 3) fails PieceTooLarge { nodes: 4, max_nodes: 3 }
}

expect "{PieceTooLarge { nodes: 4, max_nodes: 3 }}" == "a piece has 4 nodes, but max_nodes is 3"
