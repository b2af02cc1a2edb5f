// The graph that's left to chance. Nodes that required edges join are merged into one *group*, and
// only the optional edges between different groups remain. Its spanning forests correspond one to
// one with the allowed forests of the whole graph, and have proportional weights.

import graph { Network }
import ./forest { Forest }
import ./wiring { Edge, Wiring }

// One way out of a group. The running total is its weight plus those of the exits before it.
internal data Exit { running_total: Int, target: u32, edge: u32 }

internal type Merged {
  // Each node's group.
  internal readonly group_of: List<Size>,
  // One group of each connected piece, which its tree grows from.
  internal readonly anchors: List<Size>,
  // A group's exits run from its offset to the next group's.
  offsets: List<u32>,
  exits: List<Exit>,
}

// The weights of the edges that leave this node's group add up to more than an Int holds.
internal data TooHeavy { node: Size }

// `required` is the forest of the required edges, and `pieces` that of all but the banned ones.
internal fn Merged.of(wiring: Wiring, required: Forest, pieces: Forest) -> Merged fails TooHeavy {
  claim if succeeds { result.has_only_optional(wiring.edges) }

  var group_of = List<Size>.filled(wiring.node_count, 0)
  for group, root in required.roots { group_of[root] = group }
  for node, place in required.places { group_of[node] = group_of[place.root] }

  var ends = List<(Int, Int)>(), numbers = List<u32>()
  for number, edge in wiring.edges {
    if edge.rule == :optional and group_of[edge.a] != group_of[edge.b] {
      ends.push((group_of[edge.a], group_of[edge.b]))
      numbers.push(u32(number))
    }
  }

  network = Network.undirected(required.roots.size, ends) else panic("merging adds nothing")
  var offsets: List<u32> = [0], exits = List<Exit>(), totals = List<Int>()
  for group, node in required.roots {
    var running_total = 0
    targets = network.successors(group)
    for at, kept in network.out_edges(group) {
      edge = numbers[kept]
      running_total = running_total.checked_add(wiring.edges[edge].weight)
        else fail TooHeavy { node }
      exits.push(Exit { running_total, target: targets[at], edge })
    }

    offsets.push(u32(exits.size))
    totals.push(running_total)
  }

  anchors = heaviest_groups(pieces, group_of, totals)
  Merged { group_of, anchors, offsets, exits }
}

// Any anchors would give the same chances. Walks spend most of their time at heavy groups, so those
// are found soonest.
fn heaviest_groups(pieces: Forest, group_of: [Size], totals: [Int]) -> List<Size> {
  // A tie goes to the lowest node, so that the choice of roots can't change a walk.
  var heaviest_by_root = Map<Size, Size>()
  for node, place in pieces.places {
    group = group_of[node]
    edit heaviest = heaviest_by_root.get_or_insert(place.root, group)
    if totals[group] > totals[heaviest] { heaviest = group }
  }

  heaviest_by_root.values()
}

internal fn Merged.group_count(self) -> Size { @offsets.size - 1 }

internal fn Merged.exits_of(self, group: Size) -> [Exit] {
  @exits[@offsets[group]..@offsets[group + 1]]
}

internal fn total_weight(exits: [Exit]) -> Int { exits.last()?.running_total else 0 }

// Each exit is picked by as many of the numbers below the total weight as its own weight.
internal fn pick(exits: [Exit], number: Int) -> Exit {
  claim exits.has(result)

  exits[exits.partition_point(exit => exit.running_total <= number)]
}

internal spec fn Merged.has_only_optional(self, edges: [Edge]) -> Bool {
  every exit in @exits { is_optional(edges, exit.edge) }
}

internal spec fn is_optional(edges: [Edge], number: Int) -> Bool {
  0 <= number < edges.size and edges[number].rule == :optional
}
