// What holds while the exits are being listed.

part of exits

spec fn are_offsets(offsets: [u32], size: Int) -> Bool {
  offsets.size >= 1
    and (every offset in offsets { offset <= size })
    and every later in 0..offsets.size {
      every earlier in 0..later { offsets[earlier] <= offsets[later] }
    }
}

spec fn count_out(edges: [Edge], group_of: [Size], group: Int) -> Int {
  edges.count(edge => leaves(edge, group_of, group))
}

// The group has its exits among the first `count` edges.
spec fn Draft.has_listed(self, edges: [Edge], group_of: [Size], group: Size, count: Size) -> Bool {
  count <= edges.size
    and group + 1 < @offsets.size
    and @listed(group).size == count_out(edges[..count], group_of, group)
    and are_exits(@listed(group), edges[..count], group_of, group)
}

spec fn is_extended(before: [Exit], after: [Exit], target: Int, edge: Int, weight: Int) -> Bool {
  after.size == before.size + 1
    and after[..before.size] == before
    and after[before.size].target == target
    and after[before.size].edge == edge
    and after[before.size].running_total == total_before(before, before.size) + weight
}

proof fn has_room(draft: Draft, edges: [Edge], group_of: [Size], group: Size, number: Size) {
  require number < edges.size, leaves(edges[number], group_of, group)
  require draft.has_listed(edges, group_of, group, number), every edge in edges { edge.weight >= 1 }

  claim draft.listed(group).size < count_out(edges, group_of, group)
  claim total_weight(draft.listed(group)) + edges[number].weight
    <= weight_out(edges, group_of, group)
}

proof fn lists_one_more(
  before: [Exit],
  after: [Exit],
  edges: [Edge],
  group_of: [Size],
  group: Size,
  number: Size,
) {
  require number < edges.size, are_exits(before, edges[..number], group_of, group)
  require before.size == count_out(edges[..number], group_of, group)

  spec edge = edges[number]

  require if leaves(edge, group_of, group) {
    is_extended(before, after, group_of[edge.a] + group_of[edge.b] - group, number, edge.weight)
  } else {
    after == before
  }

  claim are_exits(after, edges[..number + 1], group_of, group)
  claim after.size == count_out(edges[..number + 1], group_of, group)
}
