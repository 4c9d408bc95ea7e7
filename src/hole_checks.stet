// The checks on a list of holes, and on a split.
part of cell_set

// For each cell, the positions of the holes whose measurements have a reading on it. The check
// skips the others, since trying every measurement on every cell and border would take far longer
// than finding them.
type Readers<V: Key + Copy + Owned> {
  holes: [Hole<V>],
  numbering: Numbering<V>,
  by_cell: Map<List<Int>, List<Int>>,
}
  claim share_numbering(@holes, @numbering)
  claim every at in 0..@holes.size { is_listed(at, @holes[at].measurement.readings.sum, @by_cell) }

fn Readers.new(holes: [Hole<V>], take numbering: Numbering<V>) -> Readers<V> {
  proved require share_numbering(holes, numbering)
  claim identical(result.holes, holes)

  var by_cell = Map<List<Int>, List<Int>>()
  for at, hole in holes { add_reader(at, hole.measurement.readings.sum, edit by_cell) }

  Readers { holes, numbering, by_cell }
}

fn add_reader(reader: Int, readings: Sum, edit by_cell: Map<List<Int>, List<Int>>) {
  claim is_listed(reader, readings, by_cell)
  claim every cell, readers in old by_cell {
    by_cell.get(cell) is some(now) and every other in readers { now.has(other) }
  }

  for cell, _ in readings.weights { by_cell.get_or_insert(cell, []).push(reader) }
}

fn Readers.on(self, vertices: [V]) -> List<Int> {
  claim every unit: Unit {
    every at in 0..@holes.size {
      result.has(at) or weight_in(@holes[at].measurement.pieces(unit.scale), vertices) == 0
    }
  } by {
    chain.weight_needs_key(@holes[at].measurement.readings, Probe {
      cell: vertices,
      scale: unit.scale,
    })
  }

  numbers = @numbering.find(vertices) else return []
  copy (@by_cell.get(cells.ascending(numbers)) else return [])
}

fn Readers.every_hole_is_zero_around(self, cell: [V]) -> Bool {
  claim every unit: Unit {
    every at in 0..@holes.size {
      if result and @holes[at].measurement.is_whole_at(unit.scale) {
        @holes[at].measurement.units_around(cell, unit.scale) == 0
      }
    }
  }

  for opposite in 0..cells.face_count(cell) {
    invariant every unit: Unit {
      every at in 0..@holes.size {
        measurement = @holes[at].measurement
        if measurement.is_whole_at(unit.scale) and measurement.units_around(cell, unit.scale) != 0 {
          every done in 0..opposite {
            weight_in(measurement.pieces(unit.scale), cell.without(done)) == 0
          }
        }
      }
    }

    if not @on(cells.face(cell, opposite))
        .all(at => @holes[at].measurement.total_around(cell).is_zero()) {
      return false
    }
  }

  true
}

// Whether one hole's border totals 1 by its own measurement, and 0 by the others.
fn Readers.single_out(self, own: Int) -> Bool {
  require 0 <= own < @holes.size
  claim every unit: Unit {
    every at in 0..@holes.size {
      if result {
        totals(@holes[at].measurement, @holes[own].border, Int(at == own), unit.scale)
      }
    }
  }

  border = @holes[own].border
  var near = Set.of([own])
  for term in 0..border.size() {
    invariant near.has(own)
    invariant every unit: Unit {
      every at in 0..@holes.size {
        near.has(at)
          or dot(border.pieces(unit.scale)[..term], @holes[at].measurement.pieces(unit.scale)) == 0
      }
    }

    near.extend(@on(border.cell_at(term)))
  }

  near.keys().all(at => has_total(@holes[at].measurement, border, Int(at == own)))
}

fn has_total<V: Key + Copy + Owned>(
  measurement: Measurement<V>,
  border: Chain<V>,
  expected: Int,
) -> Bool {
  claim every unit: Unit {
    if result { totals(measurement, border, expected, unit.scale) }
  }

  measurement.total(border).compare(Fraction(expected)) == 0
}

// Whether the borders are closed, and each measurement totals zero around every available cell, 1
// along its own border and 0 along the others.
fn CellSet.tells_apart(self, holes: [Hole<V>]) -> Bool {
  proved require share_numbering(holes, @numbering)
  claim if result { are_told_apart(holes, @given.cells) }

  readers = Readers(holes, @numbering)
  for own, hole in holes {
    invariant every unit: Unit {
      every done in 0..own { is_singled_out(done, holes, unit.scale) }
    }

    if not (hole.border.is_closed() and readers.single_out(own)) { return false }
  }

  @every_hole_is_zero_around_cells(readers)
}

fn CellSet.every_hole_is_zero_around_cells(self, readers: Readers<V>) -> Bool {
  claim every unit: Unit {
    every hole in readers.holes {
      if result and hole.measurement.is_whole_at(unit.scale) {
        every cell in @given.cells { hole.measurement.units_around(cell, unit.scale) == 0 }
      }
    }
  } by {
    kept_cells_cover_given(self, hole.measurement, unit.scale)
  }

  for at in 0..@cells.size {
    invariant every unit: Unit {
      every hole in readers.holes {
        if hole.measurement.is_whole_at(unit.scale) {
          every key in @cells.keys()[..at] {
            hole.measurement.units_around(@numbering.named(key), unit.scale) == 0
          }
        }
      }
    }

    if not readers.every_hole_is_zero_around(@numbering.vertices_of(@cells.key_at(at))) {
      return false
    }
  }

  true
}

fn Holes.is_split_of(self, border: Chain<V>, weights: [Fraction], patch: Chain<V>) -> Bool {
  claim if result { is_split(weights, patch, border, @list, @set.given.cells) }

  weights.size == @list.size
    and put_together(weights, patch, @list) == border
    and @set.has_cells_of(patch)
}

fn put_together<V: Key + Copy + Owned>(
  weights: [Fraction],
  patch: Chain<V>,
  holes: [Hole<V>],
) -> Chain<V> {
  require weights.size == holes.size
  claim every unit: Unit {
    if are_whole_at(weights, patch, holes, unit.scale) {
      result.is_whole_at(unit.scale * unit.scale)
        and adds_up(weights, patch, result, holes, holes.size, unit.scale)
    }
  }

  var sum = patch.boundary()
  for at, hole in holes {
    invariant every unit: Unit {
      if are_whole_at(weights, patch, holes, unit.scale) {
        sum.is_whole_at(unit.scale * unit.scale)
          and adds_up(weights, patch, sum, holes, at, unit.scale)
      }
    }

    spec before = sum
    sum.add_multiple(hole.border, weights[at])
    prove every unit: Unit {
      every face: AnyCell<V> {
        if are_whole_at(weights, patch, holes, unit.scale) {
          sum.is_whole_at(unit.scale * unit.scale)
            and weight_in(sum.pieces(unit.scale * unit.scale), face.vertices)
              == weight_in(before.pieces(unit.scale * unit.scale), face.vertices)
                + units(weights[at], unit.scale) * weight_in(
                  hole.border.pieces(unit.scale),
                  face.vertices,
                )
        }
      }
    } by {
      probe = Probe { cell: face.vertices, scale: unit.scale }
      fine = probe.finer(probe.scale)
      prove sum.answers(
        fine,
        before.answer(fine) + units(weights[at], unit.scale) * hole.border.answer(probe),
      )
    }
  }

  sum
}

// The claims above are written in terms of these definitions.

// Each border is closed. Each measurement totals zero around every available cell, 1 along its own
// hole's border, and 0 along the others.
internal spec fn are_told_apart<V: Key + Copy + Owned>(
  holes: [Hole<V>],
  available: [List<V>],
) -> Bool {
  every unit: Unit {
    every own in 0..holes.size {
      measurement = holes[own].measurement
      is_singled_out(own, holes, unit.scale)
        and if measurement.is_whole_at(unit.scale) {
          every cell in available { measurement.units_around(cell, unit.scale) == 0 }
        } else {
          true
        }
    }
  }
}

spec fn is_singled_out<V: Key + Copy + Owned>(own: Int, holes: [Hole<V>], scale: Int) -> Bool {
  require 0 <= own < holes.size

  border = holes[own].border
  (not border.is_whole_at(scale) or is_boundary([], border.pieces(scale)))
    and every at in 0..holes.size { totals(holes[at].measurement, border, Int(at == own), scale) }
}

spec fn totals<V: Key + Copy + Owned>(
  measurement: Measurement<V>,
  border: Chain<V>,
  expected: Int,
  scale: Int,
) -> Bool {
  not (measurement.is_whole_at(scale) and border.is_whole_at(scale))
    or measurement.units_along(border, scale) == expected * scale * scale
}

// The border is exactly the patch's boundary plus each hole's border times its weight, and the
// patch uses only available cells. A weight times a hole's border is in units of 1/scale squared,
// so the border and the patch are counted in those too.
internal spec fn is_split<V: Key + Copy + Owned>(
  weights: [Fraction],
  patch: Chain<V>,
  border: Chain<V>,
  holes: [Hole<V>],
  available: [List<V>],
) -> Bool {
  weights.size == holes.size and every unit: Unit {
    square = unit.scale * unit.scale
    if are_whole_at(weights, patch, holes, unit.scale) and border.is_whole_at(square) {
      adds_up(weights, patch, border, holes, holes.size, unit.scale)
        and uses_only(patch.pieces(square), available)
    }
  }
}

// This counts just the first `count` holes.
spec fn adds_up<V: Key + Copy + Owned>(
  weights: [Fraction],
  patch: Chain<V>,
  border: Chain<V>,
  holes: [Hole<V>],
  count: Int,
  scale: Int,
) -> Bool {
  every face: AnyCell<V> {
    weight_in(border.pieces(scale * scale), face.vertices)
      == boundary_weight(patch.pieces(scale * scale), face.vertices)
        + over_holes(weights, holes, count, scale, each => sign_between(each, face.vertices))
  }
}

// Adds up the first few holes' weights, each times the total of `value` along its border.
spec fn over_holes<V: Key + Copy + Owned>(
  weights: [Fraction],
  holes: [Hole<V>],
  count: Int,
  scale: Int,
  value: fn([V]) -> Int,
) -> Int {
  if count <= 0 or count > holes.size or count > weights.size { return 0 }
  over_holes(weights, holes, count - 1, scale, value)
    + units(weights[count - 1], scale) * total(holes[count - 1].border.pieces(scale), value)
}

spec fn are_whole_at<V: Key + Copy + Owned>(
  weights: [Fraction],
  patch: Chain<V>,
  holes: [Hole<V>],
  scale: Int,
) -> Bool {
  scale > 0
    and patch.is_whole_at(scale * scale)
    and (every weight in weights { is_whole_at(weight, scale) })
    and every hole in holes { hole.border.is_whole_at(scale) }
}

spec fn share_numbering<V: Key + Copy + Owned>(holes: [Hole<V>], numbering: Numbering<V>) -> Bool {
  every hole in holes { identical(hole.measurement.readings.numbering, numbering) }
}

spec fn is_listed(reader: Int, readings: Sum, by_cell: Map<List<Int>, List<Int>>) -> Bool {
  every cell, _ in readings.weights { by_cell.get(cell) is some(readers) and readers.has(reader) }
}
