// Conversions between cells and the solver's columns. A *basis* is a set of numbered cells, each in
// ascending order, and a cell's position there is its row or its column.
part of cell_set

// The solver has a column for each cell's boundary, and a row for each of `faces`.
data Boundaries { faces: Set<List<Int>>, solver: Solver }

// The cells should be sorted. Where they're dense, pivots that tie in size and load go to the first
// cells and faces, as elimination.stet explains. Sorting puts those around one vertex, so that the
// pivots grow one patch and not many, which keeps the other columns short.
fn Boundaries.of(basis: Set<List<Int>>) -> Boundaries {
  claim every limit: Int {
    if every cell in basis { is_below(cell, limit) } {
      every face in result.faces { is_below(face, limit) }
    }
  }

  var faces = Set<List<Int>>(), columns = List<Column>()
  for cell in basis {
    columns.push(boundary_column(cell, face => {
      row = faces.position(face) else faces.size
      if row == faces.size { faces.put(face) }
      row
    }))
  }

  solver = Solver(faces.size, columns)
  Boundaries { faces, solver }
}

// A column for each available cell, which is empty unless its faces are of the basis's dimension.
fn CellSet.boundaries_on(self, basis: Set<List<Int>>, dimension: Int) -> List<Column> {
  @cells.map(cell => {
    if cell.size - 2 != dimension { return Column() }
    boundary_column(cell, face => basis.position(face) else panic("a cell's faces lie on the set"))
  })
}

// The sign of each of a cell's faces, in that face's row.
fn boundary_column(cell: [Int], row_of: fn(take List<Int>) -> Int) -> Column {
  var column = Column()
  for opposite in 0..cells.face_count(cell) {
    row = row_of(cells.face(cell, opposite))
    column[row] = Fraction(cells.face_sign(opposite))
  }

  column
}

// A chain as a column, or else the first of its cells that has no row.
type Placed<V: Owned> = column(Column) | missing(List<V>)

fn CellSet.column_on(self, basis: Set<List<Int>>, chain: Chain<V>) -> Placed<V> {
  var column = Column()
  for term in chain.terms() {
    (row, sign) = @find_in(basis, term.cell) else return :missing(term.cell)
    column[row] = term.weight.times_sign(sign)
  }

  :column(column)
}

// Returns a cell's position in a basis, and its orientation compared with the one that's there.
fn CellSet.find_in(self, basis: Set<List<Int>>, vertices: [V]) -> (Int, Int)? {
  numbers = try @numbering.find(vertices)
  (try basis.position(cells.ascending(numbers)), cells.orientation(numbers))
}

fn CellSet.chain_on(self, basis: Set<List<Int>>, weights: Entries) -> Chain<V> {
  proved require every cell in basis { is_below(cell, @numbering.count()) }

  var sum = Sum.zero()
  for (at, weight) in weights { sum.add_cell(basis.key_at(at), weight) }
  Chain.from_sum(copy @numbering, sum)
}

fn nonzero(weights: [Fraction]) -> Entries {
  var entries = Entries()
  for at, weight in weights {
    if not weight.is_zero() { entries.push((at, weight)) }
  }

  entries
}
