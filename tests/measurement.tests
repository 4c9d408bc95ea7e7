import chains { Chain, Fraction, Measurement }
import ./model { Cell, Terms, Vertex, chain_of, model_of }

test "a climb is a descent on the way back" {
  var climb = Measurement<Text>.zero()
  climb.set(["camp", "ridge"], Fraction(300))
  climb.set(["peak", "ridge"], Fraction(-125))
  expect climb.total(Chain<Text>.path(["camp", "ridge", "peak"])) == Fraction(425)
  expect climb.total(Chain<Text>.path(["peak", "ridge", "camp", "lake"])) == Fraction(-425)
  expect climb.total_around(["camp", "ridge", "peak"]) == Fraction(425)

  climb.set(["camp", "peak"], Fraction(425))
  expect climb.total_around(["camp", "ridge", "peak"]).is_zero()
}

test "a new reading replaces the old one, in either orientation" {
  var climb = Measurement<Text>.zero()
  climb.set(["a", "b"], Fraction(3))
  climb.set(["b", "a"], Fraction(1, 2))
  climb.set(["a", "a"], Fraction(9))
  expect climb.reading(["a", "b"]) == Fraction(-1, 2) and climb.reading(["a", "a"]).is_zero()
  expect "{climb}" == "1/2 [b, a]" and climb.terms().size == 1

  climb.set(["a", "b"], Fraction(0))
  expect climb == Measurement<Text>.zero()
}

test "a total matches the model" (terms: Terms, readings: Terms) {
  model = model_of(readings)
  expected = terms.sum(((cell, sixths)) => Int(sixths) * (model.sixths.get(cell) else 0))
  expect Measurement<Vertex>.of(chain_of(readings)).total(chain_of(terms)) == Fraction(expected, 36)
}

test "the total around a cell is the total along its boundary" (cell: Cell, readings: Terms) {
  measurement = Measurement<Vertex>.of(chain_of(readings))
  expect measurement.total_around(cell) == measurement.total(Chain<Vertex>.cell(cell).boundary())
}

// The total grows to over 40,000 bits on the way. If each edge takes time that's quadratic in that,
// the test runs out of steps.
test "a long total whose readings have many denominators is quick and exact" {
  half = 5000
  var climb = Measurement<Int>.zero()
  for at in 0..half {
    climb.set([at, at + 1], Fraction(1, 500_000 + at))
    climb.set([half + at, half + at + 1], Fraction(-1, 500_001 + at))
  }

  trail = Chain.path(List.filled_by(2 * half + 1, at => at))
  expect climb.total(trail) == Fraction(half, 500_000 * (500_000 + half))
}
