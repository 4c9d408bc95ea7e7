// The holes of a set of available cells: closed borders that lie on it, but that it can't fill.
// Mathematicians call them a basis of its homology over the rationals.
part of cell_set

// A closed border that lies on the set. The measurement totals zero around every available cell, 1
// along this border, and 0 along the borders of the other holes in its list.
pub data Hole<V: Key + Copy + Owned> {
  border: Chain<V>,
  measurement: Measurement<V>,
  ring: List<V>? = none,  // In dimension 1, the border's vertices in the order that it runs.
}

// All the holes of one dimension, and what it takes to split a border by them.
pub type Holes<V: Key + Copy + Owned> {
  pub readonly list: List<Hole<V>>,
  internal readonly set: CellSet<V>,
  basis: Set<List<Int>>,  // The cells of that dimension that lie on the set.
  readers: Readers,
}

// `split` has a weight for each hole, in the list's order, and a patch of available cells. The
// border is the patch's boundary plus each hole's border times its weight. `not_closed` refuses a
// border with loose ends, and `off_set` has a cell that's off the set or of another dimension.
pub type Splitting<V: Key + Copy + Owned> =
  | split(List<Fraction>, Chain<V>)
  | not_closed
  | off_set(List<V>)

// The most holes of one dimension of which no weighted sum can be filled. Dimension 0 counts the
// parts that the available edges leave separate, 1 counts loops, 2 counts cavities, and so on.
pub fn CellSet.hole_count(self, dimension: Int) -> Int {
  // A patch can move any border off the faces that are pivots, and in only one way. So the holes
  // match the closed borders that use just the other cells.
  var rest = @cells_on_set(dimension)
  for step in @solver.steps { rest.swap_remove(@faces.key_at(step.row)) }

  rest.size - boundary_solver(rest.keys().sorted()).steps.size
}

// Lists as many holes as `hole_count` gives. In dimension 0, a border is one vertex of its part. In
// dimension 1, the borders are rings with the fewest possible edges in all, and come shortest
// first.
//
// The answer keeps the set, which is copied if the caller goes on using it.
pub fn CellSet.holes(take self, dimension: Int) -> Holes<V> {
  basis = Set.of(@cells_on_set(dimension).into_list().sorted())
  list = if dimension == 1 { @tightest_holes(basis) } else { @any_holes(basis, dimension) }
  readers = readers_of(list)
  if not @tells_apart(list, readers) { panic("the holes' measurements don't fit") }
  Holes { list, set: self, basis, readers }
}

// Says how many times a border goes around each hole, and fills what's left. The weights are all
// zero exactly when `fill` finds a patch.
pub fn Holes.split(self, border: Chain<V>) -> Splitting<V> {
  if not border.is_closed() { return :not_closed }
  terms = border.terms()
  if terms.first_where(term => not @lies_on_set(term.cell)) is some(term) {
    return :off_set(term.cell)
  }

  weights = @totals_along(terms)
  var rest = copy border
  for at, hole in @list {
    if not weights[at].is_zero() { rest.add_multiple(hole.border, weights[at].neg()) }
  }

  :patch(patch) = @set.fill(rest) else panic("a hole was missed")
  :split(weights, patch)
}

fn Holes.lies_on_set(self, vertices: [V]) -> Bool {
  @set.numbering.find(vertices) is some(numbers) and @basis.has(cells.ascending(numbers))
}

// Each measurement's total, without going along the whole border once for each.
fn Holes.totals_along(self, terms: [Term<V>]) -> List<Fraction> {
  var totals = List.filled(@list.size, Fraction(0))
  for term in terms {
    for at in @set.readers_on(term.cell, @readers) {
      totals[at] = totals[at].add(term.weight.mul(@list[at].measurement.reading(term.cell)))
    }
  }

  totals
}

fn CellSet.tightest_holes(self, edges: Set<List<Int>>) -> List<Hole<V>> {
  graph = Graph(@numbering.count(), edges)
  (_, readings) = @readings_off(graph.forest(), edges, 1)
  graph.shortest_rings(readings).map(found => {
    ring = @numbering.vertices_of(found.vertices)
    measurement = Measurement.of(@sparse_chain(edges, found.readings))
    Hole { border: Chain.ring(ring), measurement, ring }
  })
}

fn CellSet.any_holes(self, basis: Set<List<Int>>, dimension: Int) -> List<Hole<V>> {
  solver = boundary_solver(basis.keys())
  (own_cells, readings) =
    @readings_off(Set.of(solver.steps.map(step => step.column)), basis, dimension)
  borders = solver.zero_sum_with_each(own_cells)
  List.filled_by(own_cells.size, at => Hole {
    border: @sparse_chain(basis, borders[at]),
    measurement: Measurement.of(@sparse_chain(basis, readings[at])),
  })
}

// `forest` is as many cells of the basis as can be had without making a closed border, so each
// other cell closes exactly one. This picks such a cell for each hole, and returns those cells and
// a set of readings for each. They total zero around every available cell, and are 1 on their own
// cell and 0 on the forest and the other picked cells.
fn CellSet.readings_off(
  self,
  forest: Set<Int>,
  basis: Set<List<Int>>,
  dimension: Int,
) -> (List<Int>, List<Column>) {
  var columns = List<Column>()
  for cell in @cells {
    if cell.size - 2 != dimension { continue }
    var column = Column()
    for opposite in 0..cells.face_count(cell) {
      row = basis.position(cells.face(cell, opposite)) else panic("a cell's faces lie on the set")
      if not forest.has(row) { column[row] = Fraction(cells.face_sign(opposite)) }
    }

    columns.push(column)
  }

  solver = Solver(basis.size, columns)
  pivots = Set.of(solver.steps.map(step => step.row))
  picked = List
    .filled_by(basis.size, row => row)
    .filter(row => not forest.has(row) and not pivots.has(row))
  (picked, solver.readings_from_each(picked))
}

fn CellSet.sparse_chain(self, basis: Set<List<Int>>, weights: Column) -> Chain<V> {
  proved require every cell in basis { is_below(cell, @numbering.count()) }

  var sum = Sum.zero()
  for at, weight in weights { sum.add_cell(basis.key_at(at), weight) }
  Chain.from_sum(copy @numbering, sum)
}

// The cells of one dimension that are available, or lie at any depth within one that is.
fn CellSet.cells_on_set(self, dimension: Int) -> Set<List<Int>> {
  var found = Set<List<Int>>()
  for cell in @cells { found.extend(cells.within(cell, dimension)) }
  found
}

// Has a column for each cell's boundary. As in `CellSet.of`, it's faster if the cells are sorted.
fn boundary_solver(basis: [List<Int>]) -> Solver {
  var faces = Set<List<Int>>(), columns = List<Column>()
  for cell in basis { columns.push(boundary_column(cell, edit faces)) }
  Solver(faces.size, columns)
}
