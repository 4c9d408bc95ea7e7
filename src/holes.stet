// The holes of a set of available cells: closed borders that lie on it, but that it can't fill.
// Mathematicians call them a basis of its homology over the rationals.
part of cell_set

// A closed border that lies on the set. The measurement totals zero around every available cell, 1
// along this border, and 0 along the borders of the other holes in its list.
pub data Hole<V: Key + Copy + Owned> {
  border: Chain<V>,
  measurement: Measurement<V>,
  ring: List<V>? = none,  // In dimension 1, the border's vertices in the order that it runs.
  known: Int? = none,     // Its ring's position among those given to `holes`, or none if it's new.
}

// All the holes of one dimension. The solver has a row for each cell of the basis, and a column for
// each available cell and then each hole, so a split is a fill that may use the holes too.
pub type Holes<V: Key + Copy + Owned> {
  pub readonly list: List<Hole<V>>,
  internal readonly set: CellSet<V>,
  basis: Set<List<Int>>,  // The cells of that dimension that lie on the set.
  solver: Solver,
}
  // This holds because each list is checked. Nothing is proved of the search.
  claim are_told_apart(@list, @set.given.cells)

// `split` has a weight for each hole, in the list's order, and a patch of available cells. The
// border is the patch's boundary plus each hole's border times its weight. `not_closed` refuses a
// border with loose ends, and `off_set` has a cell that's off the set or of another dimension.
pub type Splitting<V: Key + Copy + Owned> =
  | split(List<Fraction>, Chain<V>)
  | not_closed
  | off_set(List<V>)

// The most holes of one dimension of which no weighted sum can be filled. Dimension 0 counts the
// parts that the available edges leave separate, 1 counts loops, 2 counts cavities, and so on.
pub fn CellSet.hole_count(self, dimension: Int) -> Int {
  // A patch can move any border off the faces that are pivots, and in only one way. So the holes
  // match the closed borders that use just the other cells.
  var rest = @cells_on_set(dimension)
  for step in @solver.steps { rest.swap_remove(@faces.key_at(step.row)) }

  rest = Set.of(rest.into_list().sorted())
  rest.size - Boundaries.of(rest).solver.steps.size
}

// Lists as many holes as `hole_count` gives. In dimension 0, a border is one vertex of its part. In
// dimension 1, the borders are rings with the fewest possible edges in all, and come shortest
// first.
//
// `known` has rings to keep, such as those of an earlier list. Each replaces a ring of its own
// length, and they come before the new rings of that length, in the order given. One is passed over
// if it isn't a ring on the set, can be filled, would add edges to the list, or would count a hole
// twice with those kept before it. Outside dimension 1, they're all passed over.
//
// The answer keeps the set, which is copied if the caller goes on using it.
pub fn CellSet.holes(take self, dimension: Int, known: [List<V>] = []) -> Holes<V> {
  claim identical(result.set.given.cells, (old self).given.cells)
  claim every hole in result.list { is_as_marked(hole.border, hole.ring, hole.known, known) }

  basis = Set.of(@cells_on_set(dimension).into_list().sorted())
  var list = if dimension == 1 {
    @tightest_holes(basis, known)
  } else {
    @any_holes(basis, dimension)
  }

  var columns = @boundaries_on(basis, dimension)
  for hole in list {
    :column(column) = take @column_on(basis, hole.border) else panic("a border lies on the set")
    columns.push(column)
  }

  // Measuring once the borders are settled lets each take its own shortest way to the outside.
  solver = Solver(basis.size, columns)
  readings = solver.readings_for_columns(List.filled_by(list.size, at => @cells.size + at))
  @measure(edit list, readings, basis)
  if not @tells_apart(list) { panic("the holes' measurements don't fit") }
  Holes { list, set: self, basis, solver }
}

// Says how many times a border goes around each hole, and fills what's left. The weights are all
// zero exactly when `fill` finds a patch.
pub fn Holes.split(self, border: Chain<V>) -> Splitting<V> {
  // This holds because each split is checked below.
  claim if result is :split(weights, patch) {
    is_split(weights, patch, border, @list, @set.given.cells)
  }

  claim (result is :not_closed) == not border.is_closed()

  if not border.is_closed() { return :not_closed }
  target = match take @set.column_on(@basis, border) {
    :column(column) => column
    :missing(cell) => return :off_set(cell)
  }

  :weights(found) = @solver.solve(target) else panic("a hole was missed")
  patch = @set.chain_on(@set.cells, nonzero(found[..@set.cells.size]))
  weights = copy found[@set.cells.size..]
  if not @is_split_of(border, weights, patch) { panic("a split doesn't fit") }
  :split(weights, patch)
}

// The cells of one dimension that are available, or lie at any depth within one that is.
fn CellSet.cells_on_set(self, dimension: Int) -> Set<List<Int>> {
  claim every cell in result { is_below(cell, @numbering.count()) }

  var found = Set<List<Int>>()
  for cell in @cells { found.extend(cells.within(cell, dimension)) }
  found
}

// A hole that's marked as known has the ring at that position, and its border runs along that ring.
spec fn is_as_marked<V: Key + Copy + Owned>(
  border: Chain<V>,
  ring: List<V>?,
  mark: Int?,
  known: [List<V>],
) -> Bool {
  position = mark else return true
  0 <= position < known.size
    and ring is some(vertices)
    and identical(vertices, known[position])
    and border.is_ring(vertices)
}
