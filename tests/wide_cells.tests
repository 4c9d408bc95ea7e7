// Cells of five or more vertices. A generated list that long nearly always repeats a vertex, and so
// is zero, which is why these tests shuffle distinct vertices instead.
import chains { CellSet, Chain, Fraction, Measurement }
import random { Rng }
import ./model { Model, model_around }

// With so few vertices, the cells often share faces.
const vertex_count = 7

fn first_numbers(count: Int) -> List<Int> { List.filled_by(count, vertex => vertex) }

fn draw_cells(edit rng: Rng, count: Int, width: Int) -> List<List<Int>> {
  List.filled_by(count, _ => {
    var vertices = first_numbers(vertex_count)
    rng.shuffle(edit vertices)
    copy vertices[..width]
  })
}

fn draw_weights(edit rng: Rng, cells: [List<Int>]) -> (Chain<Int>, Model<Int>) {
  var chain = Chain<Int>.zero(), model = Model<Int> {}
  for cell in cells {
    sixths = 1 + rng.below(12)
    chain.add_cell(cell, Fraction(sixths, 6))
    model.add_cell(cell, sixths)
  }

  (chain, model)
}

test "merging wide cells matches the model, and keeps boundaries" (seed: u32) {
  var rng = random.new(seed), images = first_numbers(vertex_count)
  rng.shuffle(edit images)
  images[0] = images[1]

  var chain = Chain<Int>.zero(), moved = Model<Int> {}
  for at, cell in draw_cells(edit rng, 4, 5) + draw_cells(edit rng, 1, 6) {
    chain.add_chain(Chain.cell(cell, Fraction(at + 1, 6)))
    moved.add_cell(cell.map(vertex => images[vertex]), at + 1)
  }

  merged = chain.map_vertices(vertex => images[vertex])
  expect moved.matches(merged) and moved.boundary().matches(merged.boundary())
  expect chain.boundary().map_vertices(vertex => images[vertex]) == merged.boundary()
}

test "totals on wide cells match the model" (seed: u32) {
  var rng = random.new(seed)
  (chain, model) = draw_weights(edit rng, draw_cells(edit rng, 6, 5))
  measurement = Measurement.of(draw_weights(edit rng, draw_cells(edit rng, 12, 5)).0)
  expect measurement.total(chain) == model.total(measurement.terms())
  for cell in draw_cells(edit rng, 2, 6) {
    expect measurement.total_around(cell) == model_around(cell).total(measurement.terms())
  }
}

test "wide cells give a patch or a refusal that the model accepts" (seed: u32) {
  var rng = random.new(seed)
  (used, spare) = (draw_cells(edit rng, 2, 5), draw_cells(edit rng, rng.below(20), 5))
  (chain, model) = draw_weights(edit rng, used)
  for available in [spare + used, spare] {
    expect model.boundary().accepts(CellSet.of(available).fill(chain.boundary()), available)
  }

  expect model.accepts(CellSet.of(spare).fill(chain), spare)
}

// The model stores every order of a cell, so wider ones are compared with known answers.

test "a cell of any width survives a renaming, and collapses in a merge" {
  width = each(5, 6, 7, 8, 9, 17, 33)
  vertices = first_numbers(width)
  mirrored = Chain.cell(vertices).map_vertices(vertex => width - 1 - vertex)
  swaps = width / 2
  expect mirrored.weight(vertices) == Fraction(if swaps % 2 == 0 { 1 } else { -1 })
  expect Chain.cell(vertices).map_vertices(vertex => vertex % (width - 1)).is_zero()
  expect Chain.cell(vertices).boundary().map_vertices(vertex => vertex % (width - 1)).is_zero()
}

test "a cell of any width fills its boundary, which is a hole without it" {
  vertices = first_numbers(each(5, 6, 7, 8, 9, 17, 33))
  solid = Chain.cell(vertices, Fraction(2, 3))
  available = CellSet.of([vertices.reversed()])
  expect available.has(vertices) and available.fill(solid.boundary()) == :patch(solid)

  shell = solid.boundary().terms().map(term => term.cell)
  expect shell.size == vertices.size and CellSet.of(shell).fill(solid.boundary()) is :hole(_)
}

test "the faces of a cell of any width count with alternate signs" {
  width = each(5, 6, 7, 8, 9, 17, 33)
  vertices = first_numbers(width)
  var flux = Measurement<Int>.zero()
  flux.set(vertices[1..], Fraction(10))
  flux.set(vertices[..width - 1], Fraction(3))
  expected = Fraction(if width % 2 == 0 { 7 } else { 13 })
  expect flux.total_around(vertices) == expected
  expect flux.total(Chain.cell(vertices).boundary()) == expected
}
