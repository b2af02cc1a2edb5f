import spanning { Edge, Graph, Problem }
import ./model { Small }

fn required(a: Int, b: Int) -> Edge { Edge { a, b, rule: :required } }

test "an edge has to join two of the graph's nodes" {
  node = each(-1, 2, Int.min_value(), Int.max_value())
  expect Graph.new(2, [Edge { a: 0, b: 1 }, Edge { a: node, b: 1 }]) fails :unknown_node(1)
  expect Graph.new(2, [Edge { a: 0, b: node, rule: :banned }]) fails :unknown_node(0)
}

test "a weight has to be at least 1" {
  weight = each(0, -1, Int.min_value())
  expect Graph.new(2, [Edge { a: 0, b: 1, weight }]) fails :weight_too_low(0)
}

test "the weights around a node have to fit in an Int" {
  heavy = Edge { a: 0, b: 1, weight: Int.max_value() }
  expect Graph.new(4, [heavy, Edge { ..heavy, a: 2, b: 3 }]) succeeds
  expect Graph.new(3, [heavy, Edge { a: 1, b: 2 }]) fails :weights_too_high(1)
  expect Graph.new(4, [heavy, required(1, 2), Edge { a: 2, b: 3 }]) fails :weights_too_high(1)
  expect Graph.new(3, [heavy, required(1, 2), Edge { a: 0, b: 1, rule: :banned }]) succeeds
}

test "a graph with too many nodes is refused" {
  expect Graph.new((1 << 30) + 1, []) fails :too_large
}

test "a refusal lists the required edges that form the loop" {
  edges = [required(0, 1), required(1, 2), required(2, 3), Edge { a: 0, b: 2 }, required(3, 1)]
  expect Graph.new(4, edges) fails :required_loop([1, 4, 2])
  expect Graph.new(2, [required(0, 1), required(1, 0)]) fails :required_loop([0, 1])
  expect Graph.new(1, [required(0, 0)]) fails :required_loop([0])
}

test "a graph is refused exactly when its required edges form a loop" (small: Small, all: Bool) {
  edges = if all { small.edges().map(edge => required(edge.a, edge.b)) } else { small.edges() }
  graph = Graph.new(small.node_count(), edges) catch :required_loop(numbers) {
    named = numbers.map(number => edges[number])
    expect Set.of(numbers).size == numbers.size and named.all(edge => edge.rule == :required)
    expect model.has_loop(small.node_count(), named)
    expect not model.has_loop(small.node_count(), named[1..])
    return
  }

  expect not model.has_required_loop(small.node_count(), edges)
  expect graph.roots() == Set.of(model.piece_labels(small.node_count(), edges)).keys()
  expect graph.node_count() == small.node_count() and graph.edges() == edges
}

test "each piece can be given one root" {
  edges = [Edge { a: 0, b: 1 }, Edge { a: 1, b: 2, rule: :banned }, Edge { a: 2, b: 3 }]
  expect Graph.new(4, edges).roots() == [0, 2]
  expect Graph.new(4, edges, roots: [3, 1, 3]).roots() == [1, 3]
  expect Graph.new(4, edges, roots: [3, 0, 2]) fails :roots_connected(3, 2)
  expect Graph.new(4, edges, roots: [4]) fails :unknown_root(4)
  expect Graph.new(4, edges, roots: [-1]) fails :unknown_root(-1)
}

fn message(problem: Problem) -> Text { "{problem}" }

test message {
  :too_large             => "a graph can have at most 2^30 nodes and 2^30 edges"
  :unknown_node(3)       => "edge 3 names a node that isn't in the graph"
  :weight_too_low(3)     => "edge 3 has a weight below 1"
  :weights_too_high(3)   => "the weights around node 3 and nodes joined to it by required edges reach 2^63"
  :required_loop([1, 4]) => "the required edges [1, 4] form a loop"
  :unknown_root(-1)      => "root -1 isn't a node of the graph"
  :roots_connected(3, 2) => "roots 3 and 2 are in the same piece"
}

test "a refusal doesn't blame one node for the weights of those that are required to join it" {
  // No node has more than 2^62 + 1 around it, but nodes 1 and 2 have 2^63 between them.
  half = 1 << 62
  edges = [Edge { a: 0, b: 1, weight: half }, required(1, 2), Edge { a: 2, b: 3, weight: half }]
  expect Graph.new(4, edges) fails :weights_too_high(1)
  expect message(:weights_too_high(1)).contains("required edges")
}

// Whether the optional edges that lead out of the nodes with this label weigh 2^63 or more.
fn is_too_heavy(edges: [Edge], labels: [Int], label: Int) -> Bool {
  leaving = edges.filter(edge => {
    edge.rule == :optional and (labels[edge.a] == label) != (labels[edge.b] == label)
  })

  leaving.sum(edge => i128(edge.weight)) > Int.max_value()
}

test "weights are refused just when they're too high, for a reason that's true as it's worded" (
  small: Small,
  seed: Int,
) {
  if small.graph() is none { return }
  edges = model.near_the_limit(small.edges(), seed)
  alone = model.labels(small.node_count(), [])
  groups = model.group_labels(small.node_count(), edges)
  _ = Graph.new(small.node_count(), edges) catch :weights_too_high(node) {
    counted = if message(:weights_too_high(node)).contains("required edges") {
      groups
    } else {
      alone
    }

    expect is_too_heavy(edges, counted, counted[node])
    return
  }

  expect not groups.any(group => is_too_heavy(edges, groups, group))
}
