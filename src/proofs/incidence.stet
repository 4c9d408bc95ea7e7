// What a boundary is, in terms for proofs, and why taking it twice leaves nothing.
import ./alternating { AnyCell, flips, is_alternating, sign_between }
import ./parity { swapped }

// The weight that `face` has in the boundary of `cell`.
pub spec fn incidence<V: Key>(cell: [V], face: [V]) -> Int {
  around(cell, each => sign_between(each, face))
}

// Adds up the values of a cell's faces, with alternate signs. A lone vertex has no faces.
pub spec fn around<V: Key>(cell: [V], value: fn([V]) -> Int) -> Int {
  if cell.size <= 1 { 0 } else { over_faces(cell, cell.size, value) }
}

// The part of that sum that leaves out one of the first `count` vertices.
pub spec fn over_faces<V: Key>(cell: [V], count: Int, value: fn([V]) -> Int) -> Int {
  if count <= 0 or count > cell.size { return 0 }
  over_faces(cell, count - 1, value) + sign_at(count - 1) * value(cell.without(count - 1))
}

pub spec fn sign_at(at: Int) -> Int {
  if at % 2 == 0 { 1 } else { -1 }
}

pub proof fn same_around<V: Key, W: Key>(
  cell: [V],
  other: [W],
  value: fn([V]) -> Int,
  other_value: fn([W]) -> Int,
) {
  require cell.size == other.size
  require every at in 0..cell.size { value(cell.without(at)) == other_value(other.without(at)) }
  claim around(cell, value) == around(other, other_value)

  prove every count in 0..=cell.size {
    over_faces(cell, count, value) == over_faces(other, count, other_value)
  }
}

// Two vertices can be left out of a cell in either order, and the two orders have opposite signs.
pub proof fn faces_of_faces_cancel<V: Key>(cell: [V], value: fn([V]) -> Int) {
  claim around(cell, face => around(face, value)) == 0

  if cell.size > 2 { pairs_cancel(cell, cell.size, value) }
}

// The part of that double sum that leaves out one of the first `outer` vertices, and then one of
// the first `inner` of the rest.
spec fn over_pairs<V: Key>(cell: [V], outer: Int, inner: Int, value: fn([V]) -> Int) -> Int {
  if outer <= 0 or outer > cell.size { return 0 }
  last = sign_at(outer - 1) * over_faces(cell.without(outer - 1), inner, value)
  over_pairs(cell, outer - 1, inner, value) + last
}

proof fn pairs_cancel<V: Key>(cell: [V], count: Int, value: fn([V]) -> Int) {
  require 1 <= count <= cell.size
  claim over_pairs(cell, count, count - 1, value) == 0

  if count > 1 {
    pairs_cancel(cell, count - 1, value)
    one_more_vertex(cell, count - 1, count - 1, value)
  }
}

// Leaving out `vertex` second gives the same cells as leaving it out first.
proof fn one_more_vertex<V: Key>(cell: [V], outer: Int, vertex: Int, value: fn([V]) -> Int) {
  require 0 <= outer <= vertex < cell.size, vertex >= 1
  claim over_pairs(cell, outer, vertex, value) - over_pairs(cell, outer, vertex - 1, value)
    == sign_at(vertex - 1) * over_faces(cell.without(vertex), outer, value)

  if outer > 0 {
    one_more_vertex(cell, outer - 1, vertex, value)
    prove cell.without(outer - 1).without(vertex - 1) == cell.without(vertex).without(outer - 1)
  }
}

// Reversing a cell reverses its boundary.
pub proof fn around_alternates<V: Key>(value: fn([V]) -> Int) {
  require is_alternating(value)
  claim is_alternating<V>(cell => around(cell, value))

  prove every cell: AnyCell<V> {
    every at in 1..cell.vertices.size {
      around(swapped(cell.vertices, at - 1, at), value) == -around(cell.vertices, value)
    }
  } by {
    faces_flip(cell.vertices, at, cell.vertices.size, value)
  }
}

// The faces that leave out one of the swapped vertices change places, and the others are reversed.
proof fn faces_flip<V: Key>(cell: [V], at: Int, count: Int, value: fn([V]) -> Int) {
  require is_alternating(value), 0 < at < cell.size, 0 <= count <= cell.size, count != at
  claim over_faces(swapped(cell, at - 1, at), count, value) == -over_faces(cell, count, value)

  reversed = swapped(cell, at - 1, at)
  if count == at + 1 {
    faces_flip(cell, at, count - 2, value)
    prove reversed.without(at) == cell.without(at - 1)
    prove reversed.without(at - 1) == cell.without(at)
  } else if count > 0 {
    faces_flip(cell, at, count - 1, value)
    moved = if count < at { at - 1 } else { at }
    prove reversed.without(count - 1) == swapped(cell.without(count - 1), moved - 1, moved)
    flips(value, cell.without(count - 1), moved - 1, moved)
  }
}
