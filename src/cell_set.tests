// `fill` is only as sure as its checks, so these try them on wrong answers.

test "a patch with a cell that isn't available is caught" {
  available = CellSet<Int>.of([[0, 1, 2], [0, 2, 3]])
  expect available.has_cells_of(Chain<Int>.cell([2, 1, 0]))
  expect not available.has_cells_of(Chain<Int>.cell([0, 1, 2]).add(Chain<Int>.cell([0, 1, 3])))
}

test "a measurement that shows nothing is caught" {
  available = CellSet<Int>.of([[4, 5, 6], [0, 1, 3]])
  border = Chain<Int>.ring([0, 1, 2])
  expect available.is_refuted(border, Measurement.of(Chain<Int>.cell([1, 2])))
  expect not available.is_refuted(border, Measurement.of(Chain<Int>.cell([0, 1])))
  expect not available.is_refuted(border, Measurement<Int>.zero())
}
