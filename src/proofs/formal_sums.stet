// A chain as it would be written on paper, for proofs: a list of cells in any order and either
// orientation, each with a whole count, in which a cell may appear many times.
import ./alternating {
  AnyCell, is_alternating, reordering, sign_alternates, sign_between, sign_flips, sign_is_symmetric,
}
import ./parity { swapped }

pub spec data Piece<V> { cell: List<V>, count: Int }

// Adds up each cell's count times its value.
pub spec fn total<V: Key>(pieces: [Piece<V>], value: fn([V]) -> Int) -> Int {
  pieces.sum(piece => piece.count * value(piece.cell))
}

// A cell's weight: the counts of the pieces that are that cell, less those that are its reverse.
pub spec fn weight_in<V: Key>(pieces: [Piece<V>], cell: [V]) -> Int {
  total(pieces, each => sign_between(each, cell))
}

// Adds up each piece's count times its cell's weight in `other`.
pub spec fn dot<V: Key>(pieces: [Piece<V>], other: [Piece<V>]) -> Int {
  total(pieces, cell => weight_in(other, cell))
}

pub spec fn same_weights<V: Key>(left: [Piece<V>], right: [Piece<V>]) -> Bool {
  every cell: AnyCell<V> {
    weight_in(left, cell.vertices) == weight_in(right, cell.vertices)
  }
}

pub proof fn same_weight_on<V: Key>(left: [Piece<V>], right: [Piece<V>], cell: AnyCell<V>) {
  require same_weights(left, right)
  claim weight_in(left, cell.vertices) == weight_in(right, cell.vertices)
}

// Swapping two of a cell's vertices flips its weight.
pub proof fn weight_flips<V: Key>(pieces: [Piece<V>], cell: [V], i: Int, j: Int) {
  require 0 <= i < j < cell.size
  claim weight_in(pieces, swapped(cell, i, j)) == -weight_in(pieces, cell)

  if pieces.last() is some(last) {
    weight_flips(pieces[..pieces.size - 1], cell, i, j)
    sign_flips(cell, last.cell, i, j)
    sign_is_symmetric(cell, last.cell)
    sign_is_symmetric(swapped(cell, i, j), last.cell)
  }
}

pub proof fn weights_alternate<V: Key>(pieces: [Piece<V>]) {
  claim is_alternating<V>(cell => weight_in(pieces, cell))

  prove every cell: AnyCell<V> {
    every at in 1..cell.vertices.size {
      weight_in(pieces, swapped(cell.vertices, at - 1, at)) == -weight_in(pieces, cell.vertices)
    }
  } by {
    weight_flips(pieces, cell.vertices, at - 1, at)
  }
}

pub proof fn weight_after_reordering<V: Key>(pieces: [Piece<V>], cell: [V], other: [V]) {
  require sign_between(cell, other) != 0
  claim weight_in(pieces, cell) == sign_between(cell, other) * weight_in(pieces, other)

  weights_alternate(pieces)
  reordering<V>(each => weight_in(pieces, each), cell, other)
}

// A total depends only on the weights, and not on how the sum was written. The proof takes all
// the copies of one cell out of both sides at a time.
pub proof fn same_totals<V: Key>(left: [Piece<V>], right: [Piece<V>], value: fn([V]) -> Int) {
  require same_weights(left, right), is_alternating(value)
  decreases left.size + right.size
  claim total(left, value) == total(right, value)

  if left.size + right.size > 0 {
    cell = if left.size > 0 { left[0].cell } else { right[0].cell }
    same_weight_on(left, right, AnyCell { vertices: cell })
    same_others(left, right, cell)
    same_totals(others(left, cell), others(right, cell), value)
    set_apart(left, cell, value)
    set_apart(right, cell, value)
  }
}

spec fn others<V: Key>(pieces: [Piece<V>], cell: [V]) -> [Piece<V>] {
  claim result.size <= pieces.size
  claim if pieces.size > 0 and pieces[0].cell == cell { result.size < pieces.size }

  pieces.filter(piece => not is_permutation(piece.cell, cell))
}

proof fn set_apart<V: Key>(pieces: [Piece<V>], cell: [V], value: fn([V]) -> Int) {
  require is_alternating(value)
  claim total(pieces, value)
    == total(others(pieces, cell), value) + weight_in(pieces, cell) * value(cell)

  if pieces.last() is some(last) {
    set_apart(pieces[..pieces.size - 1], cell, value)
    sign_is_symmetric(last.cell, cell)
    if is_permutation(last.cell, cell) { reordering(value, last.cell, cell) }
  }
}

proof fn same_others<V: Key>(left: [Piece<V>], right: [Piece<V>], cell: [V]) {
  require same_weights(left, right), weight_in(left, cell) == weight_in(right, cell)
  claim same_weights(others(left, cell), others(right, cell))

  prove every other: AnyCell<V> {
    weight_in(others(left, cell), other.vertices) == weight_in(others(right, cell), other.vertices)
  } by {
    weight_apart(left, cell, other.vertices)
    weight_apart(right, cell, other.vertices)
  }
}

proof fn weight_apart<V: Key>(pieces: [Piece<V>], cell: [V], other: [V]) {
  claim weight_in(pieces, other)
    == weight_in(others(pieces, cell), other) + weight_in(pieces, cell) * sign_between(cell, other)

  sign_alternates(other)
  set_apart(pieces, cell, each => sign_between(each, other))
}
