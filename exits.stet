// The ways out of each group of nodes, and how a random number picks one of them.

part proofs/listing

import ./wiring { Edge }

// One way out of a group. The running total is its weight plus those of the exits before it.
internal data Exit { running_total: Int, target: u32, edge: u32 }

// A group's exits run from its offset to the next group's.
internal type ExitTable { offsets: List<u32>, exits: List<Exit> }
  claim are_offsets(@offsets, @exits.size)

// The weights of the edges that leave this group add up to more than an Int holds.
internal data TooHeavy { group: Size }

// Lists each optional edge between two groups as an exit of both, by a counting sort. A Network
// has the same layout, but its claims would let it list an edge twice.
internal fn ExitTable.of(edges: [Edge], group_of: [Size], group_count: Size) -> ExitTable
    fails TooHeavy {
  proved require are_grouped(edges, group_of, group_count)

  claim never panics
  claim if succeeds {
    result.size() == group_count and result.lists(edges, group_of)
  }

  claim if fails heavy {
    heavy.group < group_count and weight_out(edges, group_of, heavy.group) > Int.max_value()
  }

  offsets = offsets_for(edges, group_of, group_count)
  exits = List.filled(offsets[group_count], Exit { running_total: 0, target: 0, edge: 0 })
  var draft = Draft { offsets, ends: offsets, exits }
  spec empty = draft
  for number, edge in edges {
    invariant draft.offsets == empty.offsets
    invariant every group in 0..group_count { draft.has_listed(edges, group_of, group, number) }

    spec before = draft
    from = group_of[edge.a]
    to = group_of[edge.b]
    if edge.rule == :optional and from != to {
      proof has_room(before, edges, group_of, from, number)
      proof has_room(before, edges, group_of, to, number)
      draft.add(from, to, u32(number), edge.weight)
      draft.add(to, from, u32(number), edge.weight)
    }

    prove every group in 0..group_count {
      draft.has_listed(edges, group_of, group, number + 1)
    } by {
      lists_one_more(before.listed(group), draft.listed(group), edges, group_of, group, number)
    }
  }

  prove every group in 0..group_count {
    draft.ends[group] == draft.offsets[group + 1]
      and are_exits(draft.listed(group), edges, group_of, group)
  }

  ExitTable { offsets: take draft.offsets, exits: take draft.exits }
}

// Makes room for each group's exits, and checks that their weights can be added up.
fn offsets_for(edges: [Edge], group_of: [Size], group_count: Size) -> List<u32> fails TooHeavy {
  proved require are_grouped(edges, group_of, group_count)

  claim never panics
  claim if succeeds {
    result.size == group_count + 1 and are_offsets(result, result[group_count])
  }

  claim if succeeds {
    every group in 0..group_count {
      result[group + 1] == result[group] + count_out(edges, group_of, group)
        and weight_out(edges, group_of, group) <= Int.max_value()
    }
  }

  claim if fails heavy {
    heavy.group < group_count and weight_out(edges, group_of, heavy.group) > Int.max_value()
  }

  var counts = List<u32>.filled(group_count, 0), weights = List<i128>.filled(group_count, 0)
  for number, edge in edges {
    invariant counts.sum() <= 2 * number
    invariant every group in 0..group_count {
      counts[group] == count_out(edges[..number], group_of, group)
        and weights[group] == weight_out(edges[..number], group_of, group)
        and counts[group] <= number
        and 0 <= weights[group] <= number * Int.max_value()
    }

    from = group_of[edge.a]
    to = group_of[edge.b]
    if edge.rule == :optional and from != to {
      counts[from] += 1
      counts[to] += 1
      weights[from] += edge.weight
      weights[to] += edge.weight
    }
  }

  var offsets: List<u32> = [0]
  for group, count in counts {
    invariant offsets.size == group + 1 and offsets[group] == counts[..group].sum()
    invariant are_offsets(offsets, offsets[group])

    if weights[group] > Int.max_value() { fail TooHeavy { group } }
    offsets.push(offsets[group] + count)
  }

  offsets
}

// A table that's being filled. A group's next exit goes at its end.
type Draft { offsets: List<u32>, ends: List<u32>, exits: List<Exit> }
  claim are_offsets(@offsets, @exits.size) and @ends.size == @offsets.size
  claim every group in 0..@offsets.size - 1 {
    @offsets[group] <= @ends[group] <= @offsets[group + 1]
  }

fn Draft.listed(self, group: Size) -> [Exit] { @exits[@offsets[group]..@ends[group]] }

fn Draft.add(edit self, group: Size, target: Size, edge: u32, weight: Int) {
  proved require group + 1 < @offsets.size and @ends[group] < @offsets[group + 1]
  proved require target < 1 << 30 and weight >= 1
  proved require total_weight(@listed(group)) + weight <= Int.max_value()

  claim never panics
  claim @offsets == old @offsets
  claim is_extended((old self).listed(group), @listed(group), target, edge, weight)
  claim every other in 0..@offsets.size - 1 {
    other == group
      or (@listed(other) == (old self).listed(other) and @ends[other] == (old @ends)[other])
  }

  running_total = total_weight(@listed(group)) + weight
  @exits[@ends[group]] = Exit { running_total, target: u32(target), edge }
  @ends[group] += 1
}

internal fn ExitTable.group_count(self) -> Size { @offsets.size - 1 }

internal fn ExitTable.exits_of(self, group: Size) -> [Exit] {
  @exits[@offsets[group]..@offsets[group + 1]]
}

internal fn total_weight(exits: [Exit]) -> Int { exits.last()?.running_total else 0 }

// Each exit is picked by as many of the numbers below the total weight as its own weight.
internal fn pick(exits: [Exit], number: Int) -> Exit {
  proved require 0 <= number < total_weight(exits)

  claim any at, exit in exits {
    exit == result
      and number < exit.running_total
      and (at == 0 or exits[at - 1].running_total <= number)
  }

  // The last exit takes whatever is left, so leaving it out of the search often saves a round.
  exits[exits[..exits.size - 1].partition_point(exit => exit.running_total <= number)]
}

// The claims are written in terms of these definitions, which are never compiled.

internal spec fn are_grouped(edges: [Edge], group_of: [Size], group_count: Int) -> Bool {
  edges.size <= 1 << 30
    and 0 <= group_count <= 1 << 30
    and (every group in group_of { group < group_count })
    and every edge in edges {
      0 <= edge.a < group_of.size and 0 <= edge.b < group_of.size and edge.weight >= 1
    }
}

// Whether the edge is optional, and has just one end in the group.
internal spec fn leaves(edge: Edge, group_of: [Size], group: Int) -> Bool {
  0 <= edge.a < group_of.size
    and 0 <= edge.b < group_of.size
    and edge.rule == :optional
    and (group_of[edge.a] == group) != (group_of[edge.b] == group)
}

// The total weight of those of these edges that leave the group.
internal spec fn weight_out(edges: [Edge], group_of: [Size], group: Int) -> Int {
  edges.sum(edge => if leaves(edge, group_of, group) { edge.weight } else { 0 })
}

// Whether the edge with this number is optional, and leads from one group to another.
internal spec fn crosses(edges: [Edge], group_of: [Size], number: Int, from: Int, to: Int) -> Bool {
  if not 0 <= number < edges.size { return false }
  edge = edges[number]
  leaves(edge, group_of, from) and leaves(edge, group_of, to) and from != to
}

// The number of groups.
internal spec fn ExitTable.size(self) -> Int { @offsets.size - 1 }

internal spec fn ExitTable.lists(self, edges: [Edge], group_of: [Size]) -> Bool {
  every group in 0..@size() {
    are_exits(@exits[@offsets[group]..@offsets[group + 1]], edges, group_of, group)
  }
}

// The edges that leave the group share out the numbers below their total weight, in the order of
// the edges, and each exit covers just its own edge's share.
internal spec fn are_exits(exits: [Exit], edges: [Edge], group_of: [Size], group: Int) -> Bool {
  total_before(exits, exits.size) == weight_out(edges, group_of, group)
    and every at, exit in exits {
      crosses(edges, group_of, exit.edge, group, exit.target)
        and total_before(exits, at) == weight_out(edges[..exit.edge], group_of, group)
        and exit.running_total == total_before(exits, at) + edges[exit.edge].weight
    }
}

internal spec fn total_before(exits: [Exit], at: Int) -> Int {
  if 0 < at <= exits.size { exits[at - 1].running_total } else { 0 }
}
