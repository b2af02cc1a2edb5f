// The exact chance that each edge is used.
//
// Treat each weight as an electrical conductance. By Kirchhoff's theorem, an edge's chance is its
// weight times the resistance between its ends, which can be read from the inverse of the graph's
// Laplacian matrix. That's worked out in whole numbers, since floats lose the light edges of a
// graph whose weights are far apart.

import big { Integer, Nat }
import ./counts { Count }
import ./graphs { Graph }

// A fraction from 0 to 1, in lowest terms.
pub type Chance { pub readonly numerator: Nat, pub readonly denominator: Nat }

pub Chance is Equal

pub Chance is Shown {
  fn text(self) -> Text {
    if @denominator == Nat.from_u64(1) { "{@numerator}" } else { "{@numerator}/{@denominator}" }
  }
}

// Returns the nearest float.
pub fn Chance.to_float(self) -> F64 {
  @numerator.to_integer().divide_to_float(@denominator.to_integer()) else panic("it's at most 1")
}

fn Chance.of(share: Integer, total: Integer) -> Chance {
  require share.sign() > 0, share.compare(total) <= 0

  common = share.magnitude.gcd(total.magnitude).to_integer()
  Chance {
    numerator: divide_exactly(share, common).magnitude,
    denominator: divide_exactly(total, common).magnitude,
  }
}

// Nodes that required edges join count as one.
pub data PieceTooLarge { nodes: Size, max_nodes: Size }

pub PieceTooLarge is Shown {
  fn text(self) -> Text { "a piece has {@nodes} nodes, but max_nodes is {@max_nodes}" }
}

// A connected piece of the merged graph. Its groups are numbered from 0 within the piece.
data Piece { group_count: Size = 0, wires: List<Wire> = [] }
data Wire { edge: Size, a: Size, b: Size, weight: Int }

internal fn of_edges(graph: Graph, max_nodes: Count) -> List<Chance> fails PieceTooLarge {
  pieces = split(graph)
  for piece in pieces {
    if piece.group_count > max_nodes { fail PieceTooLarge { nodes: piece.group_count, max_nodes } }
  }

  var chances = graph.edges().map(edge => {
    Chance { numerator: Nat.from_u64(u64(edge.rule == :required)), denominator: Nat.from_u64(1) }
  })

  for piece in pieces {
    var matrix = laplacian(piece)
    total = matrix.invert()
    for wire in piece.wires {
      share = matrix.resistance(wire.a, wire.b).mul_int(wire.weight)
      chances[wire.edge] = Chance.of(share, total)
    }
  }

  chances
}

fn split(graph: Graph) -> List<Piece> {
  group_of = graph.merged.group_of
  var pieces = Map<Size, Piece>(), indexes = Map<Size, Size>()
  for node, place in graph.pieces.places {
    if indexes.has(group_of[node]) { continue }
    edit piece = pieces.get_or_insert(place.root, Piece {})
    indexes[group_of[node]] = piece.group_count
    piece.group_count += 1
  }

  for number, edge in graph.edges() {
    if edge.rule != :optional or group_of[edge.a] == group_of[edge.b] { continue }
    pieces[graph.pieces.places[edge.a].root].wires.push(Wire {
      edge: number,
      a: indexes[group_of[edge.a]],
      b: indexes[group_of[edge.b]],
      weight: edge.weight,
    })
  }

  pieces.values()
}

// A symmetric matrix, of which only the lower triangle is kept. Group 0 is the electrical ground,
// so its row and column stay 0 and are left out of the inversion.
type Matrix { rows: List<List<Integer>> }

fn Matrix.cell(self, a: Size, b: Size) -> edit Integer { @rows[max(a, b)][min(a, b)] }

fn laplacian(piece: Piece) -> Matrix {
  zero = Integer.from_int(0)
  var matrix = Matrix { rows: List.filled_by(piece.group_count, row => List.filled(row + 1, zero)) }
  for wire in piece.wires {
    matrix.add(wire.a, wire.a, wire.weight)
    matrix.add(wire.b, wire.b, wire.weight)
    matrix.add(wire.a, wire.b, -wire.weight)
  }

  matrix
}

fn Matrix.add(edit self, a: Size, b: Size, amount: Int) {
  if a == 0 or b == 0 { return }
  edit cell = @cell(a, b)
  cell = cell.add_int(amount)
}

// Replaces the matrix with its inverse times minus its determinant, and returns the determinant.
//
// This is the sweep operator, which keeps the matrix symmetric, in Bareiss's form, whose divisions
// are all exact. A connected piece's pivots are all positive, so no rows have to be swapped.
fn Matrix.invert(edit self) -> Integer {
  var determinant = Integer.from_int(1)
  for k in 1..@rows.size {
    column = List.filled_by(@rows.size, i => copy @cell(i, k))
    for i in 1..@rows.size {
      for j in 1..=i {
        if i == k or j == k { continue }
        edit cell = @rows[i][j]
        cell = divide_exactly(cell.mul(column[k]).sub(column[i].mul(column[j])), determinant)
      }
    }

    @rows[k][k] = determinant.neg()
    determinant = column[k]
  }

  determinant
}

// The resistance between two groups, times the determinant, once the matrix has been inverted.
fn Matrix.resistance(self, a: Size, b: Size) -> Integer {
  @cell(a, b).mul_int(2).sub(@cell(a, a)).sub(@cell(b, b))
}

fn divide_exactly(number: Integer, divisor: Integer) -> Integer {
  division = number.div_rem_truncated(divisor) else panic("the divisor is positive")
  if not division.remainder.is_zero() { panic("the division is exact") }
  take division.quotient
}
