import chains { CellSet, Filling }

fn Shape.fill(self) -> Filling<Int> { CellSet.of(@cells).fill(@border) }

test "a sheet is filled by all of its triangles, unless one is missing" {
  whole = sheet(60, is_punctured: false)
  expect whole.fill() == :patch(sum_of(whole.cells))
  expect sheet(60, is_punctured: true).fill() is :hole(_)
}

test "a loop around a torus has no patch" { expect torus(60).fill() is :hole(_) }

test "a solid is filled by all of its tetrahedra" {
  cube = solid(10)
  expect cube.fill() == :patch(sum_of(cube.cells))
}

test "a patch is found among many redundant cells" {
  for shape in [foam(8), sensors(20), cluster(20), tangle(80), pipes(60)] {
    :patch(patch) = shape.fill() else panic("the border is a boundary")
    expect not patch.is_zero() and patch.boundary() == shape.border
  }
}
