fn cell(vertices: [Int]) -> Sum {
  var sum = Sum.zero()
  sum.add_cell(vertices, Fraction(1))
  sum
}

expect cell([1, 2]).weight([2, 1]) == Fraction(-1) and cell([1, 2]).weight([1, 3]).is_zero()
expect cell([1, 2, 1]).is_zero() and cell([1]).boundary().is_zero()
expect cell([1, 2]).scale(Fraction(0)).is_zero()

test "an edge's boundary is its end minus its start" {
  ends = cell([5, 3]).boundary()
  expect ends.weight([3]) == Fraction(1) and ends.weight([5]) == Fraction(-1)
}

test "the edge that two triangles share cancels out" {
  var square = cell([0, 1, 2])
  square.add_cell([2, 3, 0], Fraction(1))
  border = square.boundary()
  expect border.weights.size == 4
  expect every corner in 0..4 { border.weight([corner, (corner + 1) % 4]) == Fraction(1) }
}

type Vertex = Int where 0 <= it < 8
type Denominator = Int where it > 0

test "the boundary of a boundary is zero" (terms: List<(List<Vertex>, Int, Denominator)>) {
  var sum = Sum.zero()
  for (vertices, top, bottom) in terms {
    sum.add_cell(vertices.map(v => Int(v)), Fraction(top, bottom))
  }

  expect sum.boundary().boundary().is_zero()
}
