// The checks on a list of holes, and on a split.
part of cell_set

// For each cell, the positions of the holes whose measurements have a reading on it. The
// check skips the others, since trying every measurement on every cell and border would take far
// longer than finding them.
type Readers = Map<List<Int>, List<Int>>

fn readers_of<V: Key + Copy + Owned>(holes: [Hole<V>]) -> Readers {
  var readers = Readers()
  for at, hole in holes {
    for cell, _ in hole.measurement.readings.sum.weights {
      readers.get_or_insert(cell, []).push(at)
    }
  }

  readers
}

fn CellSet.readers_on(self, vertices: [V], readers: Readers) -> List<Int> {
  numbers = @numbering.find(vertices) else return []
  copy (readers.get(cells.ascending(numbers)) else return [])
}

// Whether the borders are closed, and each measurement totals zero around every available cell, 1
// along its own border and 0 along the others.
fn CellSet.tells_apart(self, holes: [Hole<V>], readers: Readers) -> Bool {
  for at in 0..@cells.size {
    if not @are_zero_around(@numbering.vertices_of(@cells.key_at(at)), holes, readers) {
      return false
    }
  }

  for own, hole in holes {
    if not (hole.border.is_closed() and @singles_out(own, holes, readers)) { return false }
  }

  true
}

fn CellSet.are_zero_around(self, cell: [V], holes: [Hole<V>], readers: Readers) -> Bool {
  for opposite in 0..cells.face_count(cell) {
    for at in @readers_on(cells.face(cell, opposite), readers) {
      if not holes[at].measurement.total_around(cell).is_zero() { return false }
    }
  }

  true
}

// Whether one hole's border totals 1 by its own measurement, and 0 by the others.
fn CellSet.singles_out(self, own: Int, holes: [Hole<V>], readers: Readers) -> Bool {
  border = holes[own].border
  var near = Set.of([own])
  for term in border.terms() { near.extend(@readers_on(term.cell, readers)) }

  near.all(at => holes[at].measurement.total(border).compare(Fraction(Int(at == own))) == 0)
}

fn Holes.is_split_of(self, border: Chain<V>, weights: [Fraction], patch: Chain<V>) -> Bool {
  if weights.size != @list.size { return false }
  var sum = patch.boundary()
  for at, hole in @list {
    if not weights[at].is_zero() { sum.add_multiple(hole.border, weights[at]) }
  }

  sum == border and @set.has_cells_of(patch)
}
