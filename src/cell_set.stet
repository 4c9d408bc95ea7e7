// The cells that are available for a patch, and the search for one.
part cell_columns, hole_checks, hole_search, holes, proofs/cell_set_lemmas, proofs/hole_lemmas

import ./cells { is_below }
import ./chain { Chain, Term }
import ./fraction { Fraction }
import ./matrix { Column, Entries }
import ./measurement { Measurement }
import ./numbering { Numbering }
import ./rings { Graph }
import ./solver { Solver }
import ./sums { Probe, Sum }
import ./proofs/alternating {
  AnyCell, sign_after_sorting, sign_between, sign_from_ascending, sign_with_itself,
}
import ./proofs/formal_sums { Piece, dot, weight_in, weights_alternate }
import ./proofs/parity { is_ascending, zero_means_repeat }
import ./proofs/stokes { boundary_weight, is_boundary, total_on_boundary, zero_around_any_order }
import ./proofs/units { Unit, is_whole_at, units }

// The solver has a column for each cell's boundary and a row for each face, in these sets' orders.
pub type CellSet<V: Key + Copy + Owned> {
  numbering: Numbering<V>,
  cells: Set<List<Int>>,
  faces: Set<List<Int>>,
  solver: Solver,
  internal readonly given: ProofOnly<Listing<V>>,
}
  // It holds every cell that it was given, and no others.
  claim every cell: AnyCell<V> {
    holds(@cells, @numbering, cell.vertices) == is_among(@given.cells, cell.vertices)
  }
  claim are_keys(@cells, @numbering.count())
  claim every face in @faces { is_below(face, @numbering.count()) }

// `patch` has available cells whose boundary is exactly the border. The other two are refusals,
// whose measurement totals zero around every available cell but not along the border. `hole` is
// for a closed border, and `not_closed` is for one with loose ends, which no cells could fill.
pub type Filling<V: Key + Copy + Owned> =
  | patch(Chain<V>)
  | hole(Measurement<V>)
  | not_closed(Measurement<V>)

// Takes cells of any dimension, in either orientation. A cell that's listed twice counts once, and
// one that repeats a vertex is zero and is left out. A cell's faces aren't added with it.
//
// This does the elimination that every `fill` needs, so keep the set to fill several borders.
pub fn CellSet.of(available: [List<V>]) -> CellSet<V> {
  require available.all(vertices => not vertices.is_empty())
  claim identical(result.given.cells, available)

  var numbering = Numbering<V>.new(), ascending = Set<List<Int>>()
  for at, vertices in available {
    invariant every cell: AnyCell<V> {
      holds(ascending, numbering, cell.vertices) == is_among(available[..at], cell.vertices)
    }

    keep_cell(vertices, edit numbering, edit ascending)
  }

  ascending = Set.of(ascending.keys().sorted())
  Boundaries { faces, solver } = take Boundaries.of(ascending)
  CellSet {
    numbering,
    cells: ascending,
    faces,
    solver,
    given: proof_only(Listing { cells: available }),
  }
}

fn keep_cell<V: Key + Copy + Owned>(
  vertices: [V],
  edit numbering: Numbering<V>,
  edit kept: Set<List<Int>>,
) {
  proved require are_keys(kept, numbering.count())
  claim are_keys(kept, numbering.count())
  claim every cell: AnyCell<V> {
    holds(kept, numbering, cell.vertices)
      == (holds(old kept, old numbering, cell.vertices)
        or sign_between(vertices, cell.vertices) != 0)
  }

  numbers = numbering.assign(vertices)
  (sign, key) = (cells.orientation(numbers), cells.ascending(numbers))
  prove every held in kept {
    identical(numbering.named(held), (old numbering).named(held))
  }

  prove every cell: AnyCell<V> {
    sign_between(vertices, cell.vertices)
      == sign * sign_between(numbering.named(key), cell.vertices)
  } by {
    numbering.keeps_signs(numbers, cell.vertices)
    numbering.keeps_signs(key, cell.vertices)
    sign_after_sorting(numbers, key, numbering.numbered(cell.vertices))
  }

  if sign != 0 { kept.put(key) }
}

// Whether a cell is available, in either orientation.
pub fn CellSet.has(self, vertices: [V]) -> Bool {
  claim result == is_among(@given.cells, vertices)

  proof given_by_numbers(self, AnyCell { vertices })
  numbers = @numbering.find(vertices) else return false
  key = cells.ascending(numbers)
  prove every held in @cells { (sign_between<Int>(held, numbers) != 0) == (held == key) } by {
    zero_means_repeat(numbers)
    sign_from_ascending(held, numbers, key)
  }

  @cells.has(key)
}

// Finds a weighted sum of the available cells whose boundary is `border`, or shows that there's
// none. Triangles fill a loop of edges, tetrahedra fill a surface, and edges fill a chain of
// vertices with a flow. If several patches fit, this returns any one of them.
pub fn CellSet.fill(self, border: Chain<V>) -> Filling<V> {
  // These claims hold because each answer is checked below. Nothing is proved of the search.
  claim if result is :patch(patch) { is_patch(patch, border, @given.cells) }
  claim if result is :hole(measurement) {
    is_refusal(measurement, border, @given.cells) and border.is_closed()
  }

  claim if result is :not_closed(measurement) {
    is_refusal(measurement, border, @given.cells) and not border.is_closed()
  }

  match @search(border) {
    :patch(patch) => {
      if not (patch.boundary() == border and @has_cells_of(patch)) { panic("a patch doesn't fit") }
      :patch(patch)
    }
    :refusal(measurement) => {
      if not @is_refuted(border, measurement) { panic("a refusal's measurement shows nothing") }
      if border.is_closed() { :hole(measurement) } else { :not_closed(measurement) }
    }
  }
}

fn CellSet.has_cells_of(self, patch: Chain<V>) -> Bool {
  claim every unit: Unit {
    if result and patch.is_whole_at(unit.scale) {
      uses_only(patch.pieces(unit.scale), @given.cells)
    }
  } by {
    terms_cover_chain(patch, patch.terms(), @given.cells, unit.scale)
  }

  patch.terms().all(term => @has(term.cell))
}

// Such a measurement would total zero along any patch's boundary, so that can't be the border.
fn CellSet.is_refuted(self, border: Chain<V>, measurement: Measurement<V>) -> Bool {
  claim if result { is_refusal(measurement, border, @given.cells) }

  not measurement.total(border).is_zero() and @measurement_is_zero_around_cells(measurement)
}

fn CellSet.measurement_is_zero_around_cells(self, measurement: Measurement<V>) -> Bool {
  claim every unit: Unit {
    if result and measurement.is_whole_at(unit.scale) {
      every cell in @given.cells { measurement.units_around(cell, unit.scale) == 0 }
    }
  } by {
    kept_cells_cover_given(self, measurement, unit.scale)
  }

  for at in 0..@cells.size {
    invariant every unit: Unit {
      if measurement.is_whole_at(unit.scale) {
        every key in @cells.keys()[..at] {
          measurement.units_around(@numbering.named(key), unit.scale) == 0
        }
      }
    }

    total = measurement.total_around(@numbering.vertices_of(@cells.key_at(at)))
    if not total.is_zero() { return false }
  }

  true
}

type Proposal<V: Key + Copy + Owned> = patch(Chain<V>) | refusal(Measurement<V>)

fn CellSet.search(self, border: Chain<V>) -> Proposal<V> {
  target = match take @column_on(@faces, border) {
    :column(column) => column
    // If no available cell has this as a face, then a reading on it alone is enough.
    :missing(face) => return :refusal(Measurement.of(Chain.cell(face)))
  }

  match @solver.solve(target) {
    :weights(weights) => :patch(@chain_on(@cells, nonzero(weights)))
    :readings(readings) => :refusal(Measurement.of(@chain_on(@faces, nonzero(readings))))
  }
}

// The claims above are written in terms of these definitions.

// The patch has exactly the border as its boundary, and uses only available cells.
internal spec fn is_patch<V: Key + Copy + Owned>(
  patch: Chain<V>,
  border: Chain<V>,
  available: [List<V>],
) -> Bool {
  every unit: Unit {
    if patch.is_whole_at(unit.scale) and border.is_whole_at(unit.scale) {
      is_boundary(border.pieces(unit.scale), patch.pieces(unit.scale))
        and uses_only(patch.pieces(unit.scale), available)
    }
  }
}

// The measurement totals zero around every available cell, and something else along the border.
internal spec fn is_refusal<V: Key + Copy + Owned>(
  measurement: Measurement<V>,
  border: Chain<V>,
  available: [List<V>],
) -> Bool {
  every unit: Unit {
    if measurement.is_whole_at(unit.scale) and border.is_whole_at(unit.scale) {
      measurement.units_along(border, unit.scale) != 0
        and every cell in available { measurement.units_around(cell, unit.scale) == 0 }
    }
  }
}

internal spec fn uses_only<V: Key>(pieces: [Piece<V>], available: [List<V>]) -> Bool {
  every cell: AnyCell<V> {
    weight_in(pieces, cell.vertices) == 0 or is_among(available, cell.vertices)
  }
}

// What `of` was called with. Only proofs keep it.
internal data Listing<V> { cells: List<List<V>> }

// Whether a cell is listed, in either orientation, and doesn't repeat a vertex.
pub spec fn is_among<V: Key>(listed: [List<V>], cell: [V]) -> Bool {
  any each in listed { sign_between(each, cell) != 0 }
}

spec fn holds<V: Key + Copy + Owned>(
  keys: Set<List<Int>>,
  numbering: Numbering<V>,
  cell: [V],
) -> Bool {
  any key in keys { sign_between(numbering.named(key), cell) != 0 }
}

spec fn are_keys(keys: Set<List<Int>>, limit: Int) -> Bool {
  every key in keys { is_ascending(key) and is_below(key, limit) }
}
