// Weighted sums of cells whose vertices are numbers. This is the algebra beneath a chain, and is
// the same for every type of vertex.
import ./cells
import ./fraction { Fraction }

// Each cell's vertices are in ascending order, and no weight is zero.
pub type Sum {
  pub readonly weights: Map<List<Int>, Fraction>,
  widest: Size,  // No cell has more vertices than this.
}

pub fn Sum.zero() -> Sum { Sum { weights: Map(), widest: 0 } }

pub fn Sum.is_zero(self) -> Bool { @weights.is_empty() }

// The cells use at most this many different vertices.
pub fn Sum.vertex_bound(self) -> Int { @weights.size * @widest }

// The weight of a cell, in the orientation that its vertices are given in.
pub fn Sum.weight(self, vertices: [Int]) -> Fraction {
  stored = @weights.get(vertices.sorted()) else return Fraction(0)
  stored.mul(Fraction(cells.orientation(vertices)))
}

// Adds a cell whose vertices are in any order.
pub fn Sum.add_cell(edit self, vertices: [Int], weight: Fraction) {
  sign = cells.orientation(vertices)
  if sign != 0 {
    @add_ascending(vertices.sorted(), weight.mul(Fraction(sign)))
  }
}

fn Sum.add_ascending(edit self, take cell: List<Int>, weight: Fraction) {
  @widest = max(@widest, cell.size)
  total = if @weights.get(cell) is some(held) { held.add(weight) } else { weight }
  if total.is_zero() { @weights.swap_remove(cell) } else { @weights.put(cell, total) }
}

pub fn Sum.scale(self, factor: Fraction) -> Sum {
  var scaled = Sum.zero()
  for cell, weight in @weights { scaled.add_ascending(copy cell, weight.mul(factor)) }
  scaled
}

pub fn Sum.boundary(self) -> Sum {
  var boundary = Sum.zero()
  for cell, weight in @weights { boundary.add_faces(cell, weight) }
  boundary
}

fn Sum.add_faces(edit self, cell: [Int], weight: Fraction) {
  for opposite in 0..cells.face_count(cell) {
    @add_ascending(cells.face(cell, opposite), weight.mul(Fraction(cells.face_sign(opposite))))
  }
}
