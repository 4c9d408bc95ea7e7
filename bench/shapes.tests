import chains { CellSet, Filling, Fraction }

fn Shape.fill(self) -> Filling<Int> { CellSet.of(@cells).fill(@border) }

test "a sheet is filled by all of its triangles, unless one is missing" {
  whole = sheet(60, is_punctured: false)
  expect whole.fill() == :patch(sum_of(whole.cells))
  expect sheet(60, is_punctured: true).fill() is :hole(_)
}

test "a loop around a torus has no patch" { expect torus(60).fill() is :hole(_) }

test "a solid is filled by all of its tetrahedra" {
  cube = solid(10)
  expect cube.fill() == :patch(sum_of(cube.cells))
}

test "a patch is found among many redundant cells" {
  for shape in [foam(8), sensors(20), cluster(20), tangle(80), pipes(60)] {
    :patch(patch) = shape.fill() else panic("the border is a boundary")
    expect not patch.is_zero() and patch.boundary() == shape.border
  }
}

test "each gap in a sheet gets the ring that hugs it, and the rim goes once around each" {
  shape = gaps(60, count: 30, widest: 3)
  holes = CellSet.of(shape.cells).holes(1)
  expect holes.list.map(hole => hole.border.size()) == List.filled_by(30, at => 4 + at / 10 * 4)
  :split(weights, patch) = holes.split(shape.border) else panic("the rim is on the sheet")
  expect weights.all(weight => weight.mul(weight) == Fraction(1)) and patch == sum_of(shape.cells)
}

test "a torus's rings go straight around it" {
  expect CellSet.of(torus(25).cells).holes(1).list.map(hole => hole.border.size()) == [25, 25]
}

test "a grid of pipes has a ring for each square" {
  holes = CellSet.of(pipes(20).cells).holes(1).list
  expect holes.size == 19 * 19 and holes.all(hole => hole.border.size() == 4)
}

test "as many holes are listed as counted, among many redundant cells" {
  for shape in [solid(3), foam(4), dropped(300), cluster(12), tangle(40)] {
    set = CellSet.of(shape.cells)
    for dimension in 0..4 {
      expect set.holes(dimension).list.size == set.hole_count(dimension)
    }
  }
}
