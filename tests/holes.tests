import chains { CellSet, Chain, Fraction }
import ./hole_model { expect_holes }
import ./sets { AnySet, lettered }

test "each separate part is a hole, whose border is one of its vertices" {
  holes = CellSet.of(lettered("ab bc de f")).holes(0).list
  parts = holes.map(hole => hole.measurement.terms().map(term => term.cell[0]).sorted())
  expect parts.sorted() == lettered("abc de f")
  for at, hole in holes {
    expect parts[at].any(vertex => hole.border == Chain.cell([vertex]))
  }
}

test "a torus has one cavity, whose border has all of its triangles" {
  set = CellSet.of(sets.torus())
  [cavity] = set.holes(2).list else panic("it has one")
  expect cavity.border.size() == 14 and set.fill(cavity.border) is :hole(_)
  expect set.holes(3).list.is_empty()
}

test "a loop that halves can fill isn't a hole" {
  expect CellSet.of(sets.projective_plane()).holes(each(1, 2)).list.is_empty()
}

test "a dimension with no cells, or below zero, lists no holes" {
  dimension = each(Int.min_value(), -2, -1, 3, Int.max_value())
  expect CellSet.of(sets.torus() + [[9]]).holes(dimension).list.is_empty()
  expect CellSet<Int>.of([]).holes(each(0..3)).list.is_empty()
}

fn expect_every_dimension(listed: [List<Int>]) {
  set = CellSet.of(listed)
  for dimension in 0..4 {
    holes = set.holes(dimension).list
    expect_holes(holes, listed, dimension)
    expect holes.all(hole => set.fill(hole.border) is :hole(_))
    expect holes == CellSet.of(listed).holes(dimension).list
    expect holes.all(hole => (hole.ring is none) == (dimension != 1))
    if dimension == 0 {
      expect holes.all(hole => hole.border.terms().map(term => term.weight) == [Fraction(1)])
    }
  }
}

test "the model accepts any set's holes" (set: AnySet) {
  expect_every_dimension(sets.numbered(set))
}

test "the model accepts the holes of surfaces and networks" {
  expect_every_dimension(sets.drawn_set(each(0..200)))
}
