// What a boundary is, in terms for proofs, and why taking it twice leaves nothing.

pub spec fn alternating(at: Int) -> Int {
  if at % 2 == 0 { 1 } else { -1 }
}

// The weight that `part` has after the boundary of `cell` is taken `depth` times.
pub spec fn incidence(cell: [Int], part: [Int], depth: Int) -> Int {
  decreases (max(depth, 0), 0)

  if depth <= 0 {
    return if cell == part { 1 } else { 0 }
  }

  if cell.size <= 1 { 0 } else { over_faces(cell, cell.size, part, depth - 1) }
}

// The same, added up over the cell's first `count` faces, with their signs.
pub spec fn over_faces(cell: [Int], count: Int, part: [Int], depth: Int) -> Int {
  decreases (max(depth, 0), 1 + max(count, 0))

  if count <= 0 or count > cell.size { return 0 }
  last = alternating(count - 1) * incidence(cell.without(count - 1), part, depth)
  over_faces(cell, count - 1, part, depth) + last
}

// Two vertices can be left out of a cell in either order, and the two orders have opposite signs.
pub proof fn faces_of_faces_cancel(cell: [Int], part: [Int]) {
  claim incidence(cell, part, 2) == 0

  if cell.size > 1 {
    all_pairs(cell, cell.size, part)
    if cell.size > 2 { pairs_cancel(cell, cell.size, part) }
  }
}

// The part of that double sum that leaves out one of the first `outer` vertices, and then one of
// the first `inner` of the rest.
spec fn over_pairs(cell: [Int], outer: Int, inner: Int, part: [Int]) -> Int {
  if outer <= 0 or outer > cell.size { return 0 }
  last = alternating(outer - 1) * over_faces(cell.without(outer - 1), inner, part, 0)
  over_pairs(cell, outer - 1, inner, part) + last
}

proof fn all_pairs(cell: [Int], outer: Int, part: [Int]) {
  require 0 <= outer <= cell.size
  claim over_faces(cell, outer, part, 1)
    == if cell.size > 2 { over_pairs(cell, outer, cell.size - 1, part) } else { 0 }

  if outer > 0 { all_pairs(cell, outer - 1, part) }
}

proof fn pairs_cancel(cell: [Int], count: Int, part: [Int]) {
  require 1 <= count <= cell.size
  claim over_pairs(cell, count, count - 1, part) == 0

  if count > 1 {
    pairs_cancel(cell, count - 1, part)
    one_more_vertex(cell, count - 1, count - 1, part)
  }
}

// Leaving out `vertex` second gives the same cells as leaving it out first.
proof fn one_more_vertex(cell: [Int], outer: Int, vertex: Int, part: [Int]) {
  require 0 <= outer <= vertex < cell.size, vertex >= 1
  claim over_pairs(cell, outer, vertex, part) - over_pairs(cell, outer, vertex - 1, part)
    == alternating(vertex - 1) * over_faces(cell.without(vertex), outer, part, 0)

  if outer > 0 {
    one_more_vertex(cell, outer - 1, vertex, part)
    prove cell.without(outer - 1).without(vertex - 1) == cell.without(vertex).without(outer - 1)
  }
}
