// The holes of a set of available cells: closed borders that lie on it, but that it can't fill.
// Mathematicians call them a basis of its homology over the rationals.
part of cell_set

// The most holes of one dimension of which no weighted sum can be filled. Dimension 0 counts the
// parts that the available edges leave separate, 1 counts loops, 2 counts cavities, and so on.
pub fn CellSet.hole_count(self, dimension: Int) -> Int {
  // A patch can move any border off the faces that are pivots, and in only one way. So the holes
  // match the closed borders that use just the other cells.
  var rest = @cells_on_set(dimension)
  for step in @solver.steps { rest.swap_remove(@faces.key_at(step.row)) }

  rest.size - boundary_solver(rest.keys().sorted()).steps.size
}

// The cells of one dimension that are available, or lie at any depth within one that is.
fn CellSet.cells_on_set(self, dimension: Int) -> Set<List<Int>> {
  var found = Set<List<Int>>()
  for cell in @cells { found.extend(cells.within(cell, dimension)) }
  found
}

// Has a column for each cell's boundary. As in `CellSet.of`, it's faster if the cells are sorted.
fn boundary_solver(basis: [List<Int>]) -> Solver {
  var faces = Set<List<Int>>(), columns = List<Column>()
  for cell in basis { columns.push(boundary_column(cell, edit faces)) }
  Solver(faces.size, columns)
}
