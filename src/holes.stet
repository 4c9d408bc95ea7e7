// The holes of a set of available cells: closed borders that lie on it, but that it can't fill.
// Mathematicians call them a basis of its homology over the rationals.
part of cell_set

// A closed border that lies on the set. The measurement totals zero around every available cell, 1
// along this border, and 0 along the borders of the other holes in its list.
pub data Hole<V: Key + Copy + Owned> {
  border: Chain<V>,
  measurement: Measurement<V>,
  ring: List<V>? = none,  // In dimension 1, the border's vertices in the order that it runs.
  known: Int? = none,     // Its ring's position among those given to `holes`, or none if it's new.
}

// All the holes of one dimension. The solver has a row for each cell of the basis, and a column for
// each available cell and then each hole, so a split is a fill that may use the holes too.
pub type Holes<V: Key + Copy + Owned> {
  pub readonly list: List<Hole<V>>,
  internal readonly set: CellSet<V>,
  basis: Set<List<Int>>,  // The cells of that dimension that lie on the set.
  solver: Solver,
}
  // This holds because each list is checked. Nothing is proved of the search.
  claim are_told_apart(@list, @set.given.cells)

// `split` has a weight for each hole, in the list's order, and a patch of available cells. The
// border is the patch's boundary plus each hole's border times its weight. `not_closed` refuses a
// border with loose ends, and `off_set` has a cell that's off the set or of another dimension.
pub type Splitting<V: Key + Copy + Owned> =
  | split(List<Fraction>, Chain<V>)
  | not_closed
  | off_set(List<V>)

// The most holes of one dimension of which no weighted sum can be filled. Dimension 0 counts the
// parts that the available edges leave separate, 1 counts loops, 2 counts cavities, and so on.
pub fn CellSet.hole_count(self, dimension: Int) -> Int {
  // A patch can move any border off the faces that are pivots, and in only one way. So the holes
  // match the closed borders that use just the other cells.
  var rest = @cells_on_set(dimension)
  for step in @solver.steps { rest.swap_remove(@faces.key_at(step.row)) }

  rest.size - boundary_solver(rest.keys().sorted()).steps.size
}

// Lists as many holes as `hole_count` gives. In dimension 0, a border is one vertex of its part. In
// dimension 1, the borders are rings with the fewest possible edges in all, and come shortest
// first.
//
// `known` has rings to keep, such as those of an earlier list. Each replaces a ring of its own
// length, and they come before the new rings of that length, in the order given. One is passed over
// if it isn't a ring on the set, can be filled, would add edges to the list, or would count a hole
// twice with those kept before it. Outside dimension 1, they're all passed over.
//
// The answer keeps the set, which is copied if the caller goes on using it.
pub fn CellSet.holes(take self, dimension: Int, known: [List<V>] = []) -> Holes<V> {
  claim identical(result.set.given.cells, (old self).given.cells)
  claim every hole in result.list { is_as_marked(hole.border, hole.ring, hole.known, known) }

  basis = Set.of(@cells_on_set(dimension).into_list().sorted())
  borders = if dimension == 1 {
    @tightest_borders(basis, known)
  } else {
    @any_borders(basis, dimension)
  }

  var columns = @boundaries_on(basis, dimension)
  for border in borders { columns.push(@column_on(basis, border.chain.terms())) }
  solver = Solver(basis.size, columns)

  // Measuring once the borders are settled lets each take its own shortest way to the outside.
  readings = solver.readings_for_columns(List.filled_by(borders.size, at => @cells.size + at))
  list = @measured(borders, readings, basis)
  if not @tells_apart(list) { panic("the holes' measurements don't fit") }
  Holes { list, set: self, basis, solver }
}

// Says how many times a border goes around each hole, and fills what's left. The weights are all
// zero exactly when `fill` finds a patch.
pub fn Holes.split(self, border: Chain<V>) -> Splitting<V> {
  // This holds because each split is checked below.
  claim if result is :split(weights, patch) {
    is_split(weights, patch, border, @list, @set.given.cells)
  }

  claim (result is :not_closed) == not border.is_closed()

  if not border.is_closed() { return :not_closed }
  terms = border.terms()
  for term in terms {
    if @set.find_in(@basis, term.cell) is none { return :off_set(term.cell) }
  }

  :weights(found) = @solver.solve(@set.column_on(@basis, terms)) else panic("a hole was missed")
  patch = @set.chain_on(@set.cells, nonzero(found[..@set.cells.size]))
  weights = copy found[@set.cells.size..]
  if not @is_split_of(border, weights, patch) { panic("a split doesn't fit") }
  :split(weights, patch)
}

// A hole that has no measurement yet.
data Border<V: Key + Copy + Owned> { chain: Chain<V>, ring: List<V>? = none, known: Int? = none }

fn CellSet.tightest_borders(self, edges: Set<List<Int>>, known: [List<V>]) -> List<Border<V>> {
  claim every border in result { is_as_marked(border.chain, border.ring, border.known, known) }

  graph = Graph(@numbering.count(), edges)
  (picked, solver) = @pick_cells_off(graph.forest.edges, edges, 1)
  readings = solver.readings_from_rows(graph.in_order(picked)).map(each => Map.of_pairs(each))
  numbered = known.map(ring => @numbering.find(ring))
  graph.shortest_rings(readings, numbered).map(found => {
    ring = @numbering.vertices_of(found.vertices)
    Border { chain: Chain.ring(ring), ring, known: found.known }
  })
}

fn CellSet.any_borders(self, basis: Set<List<Int>>, dimension: Int) -> List<Border<V>> {
  proved require every cell in basis { is_below(cell, @numbering.count()) }
  claim every border in result { border.known is none }

  solver = boundary_solver(basis.keys())
  (picked, _) = @pick_cells_off(Set.of(solver.steps.map(step => step.column)), basis, dimension)
  solver.zero_sums_with_columns(picked).map(weights => Border { chain: @chain_on(basis, weights) })
}

fn CellSet.measured(
  self,
  take borders: List<Border<V>>,
  take readings: List<Entries>,
  basis: Set<List<Int>>,
) -> List<Hole<V>> {
  proved require every cell in basis { is_below(cell, @numbering.count()) }
  claim share_numbering(result, @numbering)

  var holes = List<Hole<V>>()
  for at, border in take borders {
    // Each hole's readings are dropped as they're used, since there can be millions.
    measurement = Measurement.of(@chain_on(basis, replace(edit readings[at], Entries())))
    holes.push(Hole {
      border: take border.chain,
      measurement,
      ring: take border.ring,
      known: border.known,
    })
  }

  holes
}

// `forest` is as many cells of the basis as can be had without making a closed border, so each
// other cell closes exactly one. This picks such a cell for each hole. The solver's readings from
// one of them total zero around every available cell, and are 0 on the forest and the other picked
// cells.
fn CellSet.pick_cells_off(
  self,
  forest: Set<Int>,
  basis: Set<List<Int>>,
  dimension: Int,
) -> (List<Int>, Solver) {
  var columns = @boundaries_on(basis, dimension)
  for edit column in columns { column.retain((row, _) => not forest.has(row)) }

  solver = Solver(basis.size, columns)
  pivots = Set.of(solver.steps.map(step => step.row))
  picked = List
    .filled_by(basis.size, row => row)
    .filter(row => not forest.has(row) and not pivots.has(row))
  (picked, solver)
}

// A column for each available cell, which is empty unless its faces are of the basis's dimension.
fn CellSet.boundaries_on(self, basis: Set<List<Int>>, dimension: Int) -> List<Column> {
  @cells.map(cell => {
    var column = Column()
    if cell.size - 2 != dimension { return column }
    for opposite in 0..cells.face_count(cell) {
      row = basis.position(cells.face(cell, opposite)) else panic("a cell's faces lie on the set")
      column[row] = Fraction(cells.face_sign(opposite))
    }

    column
  })
}

fn CellSet.column_on(self, basis: Set<List<Int>>, terms: [Term<V>]) -> Column {
  Map.of(terms, term => {
    (row, sign) = @find_in(basis, term.cell) else panic("the border lies on the set")
    (row, term.weight.times_sign(sign))
  })
}

// The cells of one dimension that are available, or lie at any depth within one that is.
fn CellSet.cells_on_set(self, dimension: Int) -> Set<List<Int>> {
  claim every cell in result { is_below(cell, @numbering.count()) }

  var found = Set<List<Int>>()
  for cell in @cells { found.extend(cells.within(cell, dimension)) }
  found
}

// Has a column for each cell's boundary. As in `CellSet.of`, it's faster if the cells are sorted.
fn boundary_solver(basis: [List<Int>]) -> Solver {
  var faces = Set<List<Int>>(), columns = List<Column>()
  for cell in basis { columns.push(boundary_column(cell, edit faces)) }
  Solver(faces.size, columns)
}

// A hole that's marked as known has the ring at that position, and its border runs along that ring.
spec fn is_as_marked<V: Key + Copy + Owned>(
  border: Chain<V>,
  ring: List<V>?,
  mark: Int?,
  known: [List<V>],
) -> Bool {
  position = mark else return true
  0 <= position < known.size
    and ring is some(vertices)
    and identical(vertices, known[position])
    and border.is_ring(vertices)
}
