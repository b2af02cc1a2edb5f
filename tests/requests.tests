import random
import spanning { Graph, Sampler }
import ./model { Small, joined_nodes, run_on }

test "a node is joined once settled edges lead to it, wherever the root is" {
  var sampler = Sampler.new(Graph.new(4, model.ring_edges(), roots: [each(0, 3)]))
  for step in 0..=9 {
    expect joined_nodes(sampler)
      == if step < 6 { [0, 1] } else if step == 6 { [0, 1, 3] } else { [0, 1, 2, 3] }
    expect not [-1, 4, Int.min_value(), Int.max_value()].any(node => sampler.is_joined(node))
    _ = run_on(edit sampler, 1, [3, 0, 3, 1])
  }
}

test "each piece starts with one node joined, and the settled edges join the rest" (
  small: Small,
  seed: Int,
) {
  graph = small.graph() else return
  var rng = random.new(seed), sampler = Sampler.new(graph)
  first = joined_nodes(sampler)
  pieces = model.piece_labels(small.node_count(), small.edges())
  groups = model.labels(small.node_count(), small.edges().filter(edge => edge.rule == :required))
  expect Set.of(first.map(node => groups[node])).keys().map(group => pieces[group]).sorted()
    == graph.roots()

  loop {
    trees = model.labels(small.node_count(), sampler.settled().map(number => graph.edges()[number]))
    for node, tree in trees {
      expect sampler.is_joined(node) == first.any(anchor => trees[anchor] == tree)
    }

    if sampler.is_done() { break }
    _ = sampler.run(1, limit => rng.below(limit))
  }

  expect joined_nodes(sampler).size == small.node_count()
}
