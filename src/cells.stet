// A cell is a list of vertex numbers. Its orders fall into two orientations, and swapping any two
// vertices goes from one to the other. The order that's stored is the ascending one.
import ./proofs/parity { has_no_repeats, is_ascending, parity, passing }

// Returns 1 if the vertices are oriented as their ascending order is, and -1 if they're oriented
// the other way. Returns 0 if a vertex is repeated, since such a cell is its own reverse.
pub fn orientation(vertices: [Int]) -> Int {
  claim result == parity(vertices)
  claim (result != 0) == has_no_repeats(vertices)

  var sign = 1
  for at, vertex in vertices { sign *= sign_after(vertices[..at], vertex) }

  sign
}

// The sign changes once for each earlier vertex that this one would have to move past.
fn sign_after(earlier: [Int], vertex: Int) -> Int {
  claim result == passing(earlier, vertex)

  var sign = 1
  for other in earlier {
    sign *= if other < vertex { 1 } else if other > vertex { -1 } else { 0 }
  }

  sign
}

// The order that a cell is stored in.
pub fn ascending(vertices: [Int]) -> List<Int> {
  claim is_permutation(result, vertices)
  claim is_ascending(result) == has_no_repeats(vertices)

  vertices.sorted()
}

// The face that's opposite one of a cell's vertices. It's in ascending order if the cell is.
pub fn face<V: Copy>(cell: [V], opposite: Int) -> List<V> {
  require 0 <= opposite < cell.size
  claim identical(result, cell.without(opposite))

  var face = copy cell
  _ = face.remove(opposite)
  face
}

// A cell has a face opposite each vertex, except that a lone vertex has none.
pub fn face_count<V>(cell: [V]) -> Int {
  if cell.size > 1 { cell.size } else { 0 }
}

// The sign that a face has in its cell's boundary.
pub fn face_sign(opposite: Int) -> Int {
  if opposite % 2 == 0 { 1 } else { -1 }
}

// The cells of one dimension that lie at any depth within a cell, which may be the cell itself.
// They're in ascending order if the cell is.
pub fn within(cell: [Int], dimension: Int) -> List<List<Int>> {
  claim every limit: Int {
    if is_below(cell, limit) {
      every inner in result { is_below(inner, limit) }
    }
  }

  if not (0 <= dimension < cell.size) { return [] }
  var found = List<List<Int>>(), chosen = List.filled_by(dimension + 1, at => at)
  skipped = cell.size - chosen.size
  loop {
    found.push(chosen.map(at => cell[at]))

    // The last position that has room moves up, and those after it follow right behind.
    var moving = dimension
    while moving >= 0 and chosen[moving] == moving + skipped { moving -= 1 }
    if moving < 0 { return found }
    chosen[moving] += 1
    for at in moving + 1..chosen.size { chosen[at] = chosen[at - 1] + 1 }
  }
}

// Whether a numbering of `limit` vertices has given out all of these numbers.
pub spec fn is_below(cell: [Int], limit: Int) -> Bool {
  every number in cell { 0 <= number < limit }
}
