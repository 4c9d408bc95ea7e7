// A number on each oriented cell, such as the drop in voltage along an edge or the flux through a
// triangle. Mathematicians call this a cochain.
import ./cells
import ./chain { Chain, Term }
import ./fraction { Fraction }
import ./sums { Probe }
import ./proofs/alternating { sign_between }
import ./proofs/formal_sums { Piece, dot, weight_after_reordering, weight_in }
import ./proofs/incidence { around, over_faces }
import ./proofs/units {
  Unit, has_units, is_whole_at, units, units_of_difference, units_of_signed, units_of_sum,
}

// Readings flip their sign with a cell's orientation just as weights do, so a chain holds them.
pub type Measurement<V: Key + Copy + Owned> { internal readonly readings: Chain<V> }

Measurement is Equal

Measurement<V: Key + Copy + Owned + Shown> is Shown {
  fn text(self) -> Text { "{@readings}" }
}

// A measurement that reads zero on every cell.
pub fn Measurement.zero() -> Measurement<V> { Measurement { readings: Chain<V>.zero() } }

// A measurement whose reading on each cell is the weight that a chain gives it.
pub fn Measurement.of(take readings: Chain<V>) -> Measurement<V> {
  claim identical(result.readings, old readings)

  Measurement { readings }
}

// Replaces a cell's reading. The reversed cell then reads the negative of it, so a cell that
// repeats a vertex, and is its own reverse, still reads zero.
pub fn Measurement.set(edit self, vertices: [V], reading: Fraction) {
  require not vertices.is_empty()
  claim every probe: Probe<V> {
    if (old self).is_whole_at(probe.scale) and is_whole_at(reading, probe.scale) {
      sign = sign_between(vertices, probe.cell)
      expected = if sign != 0 {
        sign * units(reading, probe.scale)
      } else {
        (old @readings).answer(probe)
      }

      @readings.answers(probe, expected)
    }
  }

  held = @reading(vertices)
  change = reading.sub(held)
  prove every probe: Probe<V> {
    if @is_whole_at(probe.scale) and is_whole_at(reading, probe.scale) {
      sign = sign_between(vertices, probe.cell)
      is_whole_at(change, probe.scale)
        and (sign == 0
          or @readings.answer(probe) + probe.share(vertices, change)
            == sign * units(reading, probe.scale))
    }
  } by {
    units_of_difference(reading, held, change, probe.scale)
    if sign_between(vertices, probe.cell) != 0 {
      weight_after_reordering(@pieces(probe.scale), vertices, probe.cell)
    }
  }

  @readings.add_cell(vertices, change)
}

// The reading on a cell in the orientation given, which is zero if none was set.
pub fn Measurement.reading(self, vertices: [V]) -> Fraction {
  claim every unit: Unit {
    if @is_whole_at(unit.scale) {
      has_units(result, unit.scale, weight_in(@pieces(unit.scale), vertices))
    }
  }

  @readings.weight(vertices)
}

// Lists the cells whose reading isn't zero, as `Chain.terms` does, with each reading as the weight.
pub fn Measurement.terms(self) -> List<Term<V>> { @readings.terms() }

// Adds up each cell's weight in the chain times its reading.
pub fn Measurement.total(self, chain: Chain<V>) -> Fraction {
  claim every unit: Unit {
    if @is_whole_at(unit.scale) and chain.is_whole_at(unit.scale) {
      has_units(result, unit.scale * unit.scale, @units_along(chain, unit.scale))
    }
  }

  chain.dot(@readings)
}

// The total along one cell's boundary.
pub fn Measurement.total_around(self, vertices: [V]) -> Fraction {
  require not vertices.is_empty()
  claim every unit: Unit {
    if @is_whole_at(unit.scale) {
      has_units(result, unit.scale, @units_around(vertices, unit.scale))
    }
  }

  var total = Fraction(0)
  for opposite in 0..cells.face_count(vertices) {
    invariant every unit: Unit {
      if @is_whole_at(unit.scale) {
        has_units(
          total,
          unit.scale,
          over_faces(vertices, opposite, face => weight_in(@pieces(unit.scale), face)),
        )
      }
    }

    total = add_signed(total, @reading(cells.face(vertices, opposite)), cells.face_sign(opposite))
  }

  total
}

fn add_signed(total: Fraction, reading: Fraction, sign: Int) -> Fraction {
  claim every unit: Unit {
    if is_whole_at(total, unit.scale) and is_whole_at(reading, unit.scale) {
      has_units(result, unit.scale, units(total, unit.scale) + sign * units(reading, unit.scale))
    }
  } by {
    units_of_signed(reading, sign, reading.times_sign(sign), unit.scale)
    units_of_sum(total, reading.times_sign(sign), result, unit.scale)
  }

  total.add(reading.times_sign(sign))
}

// The claims above are written in terms of these definitions.

internal spec fn Measurement.pieces(self, scale: Int) -> [Piece<V>] { @readings.pieces(scale) }

internal spec fn Measurement.is_whole_at(self, scale: Int) -> Bool { @readings.is_whole_at(scale) }

// Weights and readings are both in units of 1/scale, so this is in units of 1/scale squared.
internal spec fn Measurement.units_along(self, chain: Chain<V>, scale: Int) -> Int {
  dot(chain.pieces(scale), @pieces(scale))
}

internal spec fn Measurement.units_around(self, cell: [V], scale: Int) -> Int {
  around(cell, face => weight_in(@pieces(scale), face))
}
