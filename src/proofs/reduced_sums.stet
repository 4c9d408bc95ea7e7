// Sums that have each cell once, as a stored chain does, and why two of them can be compared by
// looking up the cells of just one.
import ./alternating { AnyCell, sign_between, signs_multiply }
import ./formal_sums { Piece, same_weights, weight_after_reordering, weight_in }

pub spec fn is_reduced<V: Key>(pieces: [Piece<V>]) -> Bool {
  every i in 0..pieces.size {
    pieces[i].count != 0
      and every j in 0..pieces.size { sign_between(pieces[i].cell, pieces[j].cell) == Int(i == j) }
  }
}

pub proof fn weight_of_piece<V: Key>(pieces: [Piece<V>], at: Int) {
  require is_reduced(pieces), 0 <= at < pieces.size
  claim weight_in(pieces, pieces[at].cell) == pieces[at].count
}

pub spec fn is_part_of<V: Key>(left: [Piece<V>], right: [Piece<V>]) -> Bool {
  every at in 0..left.size { weight_in(right, left[at].cell) == left[at].count }
}

pub proof fn compare_one_way<V: Key>(left: [Piece<V>], right: [Piece<V>]) {
  require is_reduced(left), is_reduced(right)
  claim same_weights(left, right) == (left.size == right.size and is_part_of(left, right))

  if same_weights(left, right) {
    pair_up(left, right)
    pair_up(right, left)
  } else if left.size == right.size and is_part_of(left, right) {
    prove every cell: AnyCell<V> {
      weight_in(left, cell.vertices) == weight_in(right, cell.vertices)
    } by {
      same_on_cell(left, right, cell.vertices)
    }
  }
}

// The position of the first piece that has this cell's vertices, or -1.
spec fn place<V: Key>(pieces: [Piece<V>], cell: [V]) -> Int {
  opaque

  claim -1 <= result < pieces.size
  claim if result >= 0 { sign_between(pieces[result].cell, cell) != 0 }
  claim if result < 0 {
    weight_in(pieces, cell) == 0 and every piece in pieces { sign_between(piece.cell, cell) == 0 }
  }

  pieces.find_where(piece => sign_between(piece.cell, cell) != 0) else -1
}

// No two pieces on the left have the same place on the right.
proof fn pair_up<V: Key>(left: [Piece<V>], right: [Piece<V>]) {
  require is_reduced(left), is_part_of(left, right)
  claim left.size <= right.size
  claim if left.size == right.size {
    every at in 0..right.size {
      any piece in left { place(right, piece.cell) == at }
    }
  }

  prove every i in 0..left.size {
    every j in 0..i { place(right, left[i].cell) != place(right, left[j].cell) }
  } by {
    signs_multiply(right[place(right, left[i].cell)].cell, left[i].cell, left[j].cell)
  }

  pigeonhole_in_range(left, piece => place(right, piece.cell), 0, right.size)
}

proof fn same_on_cell<V: Key>(left: [Piece<V>], right: [Piece<V>], cell: [V]) {
  require is_reduced(left), is_part_of(left, right), left.size == right.size
  claim weight_in(left, cell) == weight_in(right, cell)

  (here, there) = (place(left, cell), place(right, cell))
  if here >= 0 {
    weight_of_piece(left, here)
    weight_after_reordering(left, left[here].cell, cell)
    weight_after_reordering(right, left[here].cell, cell)
  } else if there >= 0 {
    pair_up(left, right)
    if left.find_where(piece => place(right, piece.cell) == there) is some(at) {
      signs_multiply(right[there].cell, left[at].cell, cell)
    }
  }
}
