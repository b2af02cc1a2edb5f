// Why a requested node's walk begins at the next step, if no other is under way.

part of sampler

internal proof fn first_move_is_from(before: Sampler, after: Sampler, node: Int) {
  spec merged = before.graph.merged

  require before.puts_first(node), not before.has_joined(node), before.walker.path.size == 0
  require identical(before.graph, after.graph), before.origin == after.origin
  require before.history.is_prefix_of(after.history), after.history.size == before.history.size + 1

  claim after.walker.path.size == 1
  claim leaves(merged.edges[after.walker.path[0].edge], merged.group_of, merged.group_of[node])
}
