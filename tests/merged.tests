import ../exits { pick, total_weight }
import ../graphs { Graph }
import ../wiring { Edge }

// The edge that each number picks, from 0 up to the total weight.
fn picks(graph: Graph, node: Size) -> List<Int> {
  exits = graph.merged.exits_of(graph.merged.group_of[node])
  List.filled_by(total_weight(exits), number => Int(pick(exits, number).edge))
}

test "a group's exits are the optional edges that leave it, each as often as its weight" {
  graph = Graph.new(5, [
    Edge { a: 0, b: 2, weight: 2 },
    Edge { a: 0, b: 1, rule: :required },
    Edge { a: 1, b: 0 },
    Edge { a: 3, b: 1, weight: 3 },
    Edge { a: 1, b: 2, rule: :banned },
    Edge { a: 2, b: 2 },
    Edge { a: 2, b: 0 },
  ])

  expect graph.merged.group_of == [0, 0, 1, 2, 3] and graph.merged.group_count() == 4
  expect picks(graph, 1) == [0, 0, 3, 3, 3, 6]
  expect picks(graph, 2) == [0, 0, 6]
  expect picks(graph, 4) == []
}

test "each piece is anchored at its heaviest group" {
  edges = [Edge { a: 0, b: 1 }, Edge { a: 1, b: 2, weight: 9 }, Edge { a: 3, b: 4 }]
  expect Graph.new(6, edges).merged.anchors == [1, 3, 5]
}

test "a piece's anchor doesn't depend on its root" {
  expect Graph.new(2, [Edge { a: 0, b: 1 }], roots: [each(0, 1)]).merged.anchors == [0]
}
