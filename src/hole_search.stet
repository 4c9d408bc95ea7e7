// The two searches for holes, and the step that measures them. `holes` checks what they find.
//
// Both begin with *spanning* cells, which are as many cells of the basis as can be had without
// making a closed border. Each other cell closes exactly one with them, and the search picks such a
// cell for each hole.
part of cell_set

// The holes of dimension 1, with the shortest rings. They have no readings until `measure`.
fn CellSet.tightest_holes(self, edges: Set<List<Int>>, known: [List<V>]) -> List<Hole<V>> {
  claim every hole in result { is_as_marked(hole.border, hole.ring, hole.known, known) }

  graph = Graph(@numbering.count(), edges)
  solver = @solver_without(graph.forest.edges, edges, 1)
  picked = graph.in_order(pick_cells(solver, graph.forest.edges))

  // These total zero around every available cell, and each is 0 on the other picked edges.
  readings = solver.readings_from_rows(picked).map(entries => Map.of_pairs(entries))
  numbered = known.map(ring => @numbering.find(ring))
  blank = Measurement<V>.zero()
  graph.shortest_rings(readings, numbered).map(found => {
    ring = @numbering.vertices_of(found.vertices)
    Hole { border: Chain.ring(ring), measurement: blank, ring, known: found.known }
  })
}

// The holes of any dimension, with the borders that the picked cells close. They have no readings
// until `measure`.
fn CellSet.any_holes(self, basis: Set<List<Int>>, dimension: Int) -> List<Hole<V>> {
  proved require every cell in basis { is_below(cell, @numbering.count()) }
  claim every hole in result { hole.known is none }

  solver = Boundaries.of(basis).solver
  spanning = Set.of(solver.steps.map(step => step.column))
  picked = pick_cells(@solver_without(spanning, basis, dimension), spanning)
  blank = Measurement<V>.zero()
  solver.zero_sums_with_columns(picked).map(weights => {
    Hole { border: @chain_on(basis, weights), measurement: blank }
  })
}

// Eliminates the available cells' boundaries, with the spanning cells left out of them.
fn CellSet.solver_without(
  self,
  spanning: Set<Int>,
  basis: Set<List<Int>>,
  dimension: Int,
) -> Solver {
  var columns = @boundaries_on(basis, dimension)
  for edit column in columns { column.retain((row, _) => not spanning.has(row)) }
  Solver(basis.size, columns)
}

// Takes the answer of `solver_without`. A patch can move any border off its pivots, so the cells
// that are neither those nor spanning are one for each hole.
fn pick_cells(solver: Solver, spanning: Set<Int>) -> List<Int> {
  solver.rows_without_pivots().filter(row => not spanning.has(row))
}

// Gives each hole its readings, which are on the cells of the basis.
fn CellSet.measure(
  self,
  edit holes: List<Hole<V>>,
  take readings: List<Entries>,
  basis: Set<List<Int>>,
) {
  proved require every cell in basis { is_below(cell, @numbering.count()) }
  claim share_numbering(holes, @numbering)
  claim holes.size == (old holes).size and every at, hole in holes {
    identical(hole, Hole { ..(old holes)[at], measurement: hole.measurement })
  }

  for at in 0..holes.size {
    // Each hole's readings are dropped as they're used, since there can be millions.
    holes[at].measurement = Measurement.of(@chain_on(basis, replace(edit readings[at], Entries())))
  }
}
