// Stokes' theorem: the total along a sum's boundary is the sum of the totals around its cells.
import ./alternating {
  AnyCell, is_alternating, reordering, repeat_is_zero, sign_alternates, sign_between,
}
import ./formal_sums { Piece, same_totals, total, weight_in, weights_alternate }
import ./parity { has_no_repeats }
import ./incidence {
  around, around_alternates, faces_of_faces_cancel, incidence, over_faces, sign_at,
}

// The signed total of the cells that a face borders.
pub spec fn boundary_weight<V: Key>(whole: [Piece<V>], face: [V]) -> Int {
  total(whole, cell => incidence(cell, face))
}

pub spec fn is_boundary<V: Key>(border: [Piece<V>], whole: [Piece<V>]) -> Bool {
  every face: AnyCell<V> {
    weight_in(border, face.vertices) == boundary_weight(whole, face.vertices)
  }
}

pub proof fn total_on_boundary<V: Key>(
  border: [Piece<V>],
  whole: [Piece<V>],
  value: fn([V]) -> Int,
) {
  require is_boundary(border, whole), is_alternating(value)
  claim total(border, value) == total(whole, cell => around(cell, value))

  prove every face: AnyCell<V> {
    weight_in(all_faces(whole), face.vertices) == boundary_weight(whole, face.vertices)
  } by {
    weight_in_all_faces(whole, face.vertices)
  }

  same_totals(border, all_faces(whole), value)
  total_on_all_faces(whole, value)
}

pub proof fn second_boundary_cancels<V: Key>(whole: [Piece<V>], once: [Piece<V>], part: [V]) {
  require is_boundary(once, whole)
  claim boundary_weight(once, part) == 0

  sign_alternates(part)
  around_alternates<V>(each => sign_between(each, part))
  total_on_boundary(once, whole, cell => around(cell, each => sign_between(each, part)))
  prove every piece in whole {
    around(piece.cell, cell => around(cell, each => sign_between(each, part))) == 0
  } by {
    faces_of_faces_cancel(piece.cell, each => sign_between(each, part))
  }
}

// A measurement that totals zero around a cell does so in each of its orders.
pub proof fn zero_around_any_order<V: Key>(readings: [Piece<V>], cell: [V], other: [V]) {
  claim has_no_repeats(other) or around(other, face => weight_in(readings, face)) == 0
  claim if sign_between(cell, other) != 0 and around(cell, face => weight_in(readings, face)) == 0 {
    around(other, face => weight_in(readings, face)) == 0
  }

  weights_alternate(readings)
  around_alternates<V>(face => weight_in(readings, face))
  repeat_is_zero<V>(each => around(each, face => weight_in(readings, face)), other)
  if sign_between(cell, other) != 0 {
    reordering<V>(each => around(each, face => weight_in(readings, face)), cell, other)
  }
}

// The boundary written out in full, before anything cancels.
spec fn all_faces<V: Key>(whole: [Piece<V>]) -> [Piece<V>] {
  last = whole.last() else return []
  all_faces(whole[..whole.size - 1])
    + first_faces(last, if last.cell.size > 1 { last.cell.size } else { 0 })
}

spec fn first_faces<V: Key>(piece: Piece<V>, count: Int) -> [Piece<V>] {
  if count <= 0 or count > piece.cell.size { return [] }
  face = Piece { cell: piece.cell.without(count - 1), count: sign_at(count - 1) * piece.count }
  first_faces(piece, count - 1) + [face]
}

proof fn weight_in_all_faces<V: Key>(whole: [Piece<V>], face: [V]) {
  claim weight_in(all_faces(whole), face) == boundary_weight(whole, face)

  total_on_all_faces(whole, each => sign_between(each, face))
}

proof fn total_on_all_faces<V: Key>(whole: [Piece<V>], value: fn([V]) -> Int) {
  claim total(all_faces(whole), value) == total(whole, cell => around(cell, value))

  if whole.last() is some(last) {
    total_on_all_faces(whole[..whole.size - 1], value)
    total_on_first_faces(last, last.cell.size, value)
  }
}

proof fn total_on_first_faces<V: Key>(piece: Piece<V>, count: Int, value: fn([V]) -> Int) {
  claim total(first_faces(piece, count), value)
    == piece.count * over_faces(piece.cell, count, value)

  if count > 0 { total_on_first_faces(piece, count - 1, value) }
}
