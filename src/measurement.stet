// A number on each oriented cell, such as the drop in voltage along an edge or the flux through a
// triangle. Mathematicians call this a cochain.
import ./cells
import ./chain { Chain, Term }
import ./fraction { Fraction }

// Readings flip their sign with a cell's orientation just as weights do, so a chain holds them.
pub type Measurement<V: Key + Copy + Owned> { readings: Chain<V> }

Measurement is Equal

Measurement<V: Key + Copy + Owned + Shown> is Shown {
  fn text(self) -> Text { "{@readings}" }
}

// A measurement that reads zero on every cell.
pub fn Measurement.zero() -> Measurement<V> { Measurement { readings: Chain<V>.zero() } }

// A measurement whose reading on each cell is the weight that a chain gives it.
pub fn Measurement.of(take readings: Chain<V>) -> Measurement<V> { Measurement { readings } }

// Replaces a cell's reading. The reversed cell then reads the negative of it, so a cell that
// repeats a vertex, and is its own reverse, still reads zero.
pub fn Measurement.set(edit self, vertices: [V], reading: Fraction) {
  require not vertices.is_empty()

  @readings.add_cell(vertices, reading.sub(@reading(vertices)))
}

// The reading on a cell in the orientation given, which is zero if none was set.
pub fn Measurement.reading(self, vertices: [V]) -> Fraction { @readings.weight(vertices) }

// Lists the cells whose reading isn't zero, as `Chain.terms` does, with each reading as the weight.
pub fn Measurement.terms(self) -> List<Term<V>> { @readings.terms() }

// Adds up each cell's weight in the chain times its reading.
pub fn Measurement.total(self, chain: Chain<V>) -> Fraction { chain.dot(@readings) }

// The total along one cell's boundary.
pub fn Measurement.total_around(self, vertices: [V]) -> Fraction {
  require not vertices.is_empty()

  var total = Fraction(0)
  for opposite in 0..cells.face_count(vertices) {
    reading = @reading(cells.face(vertices, opposite))
    total = total.add(reading.times_sign(cells.face_sign(opposite)))
  }

  total
}
