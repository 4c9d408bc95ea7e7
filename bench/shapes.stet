// Large sets of cells, each with a border whose answer is known, for the benchmark and the tests.
import chains { Chain, Fraction }
import random
import ./meshes { block, grid, pipelines }

pub data Shape { cells: List<List<Int>>, border: Chain<Int> }

// Shuffles the cells, since a lucky order mustn't be what makes a search fast. It doesn't turn
// them, so a patch of them all can still have a weight of 1 on each.
fn Shape.new(take cells: List<List<Int>>, take border: Chain<Int>) -> Shape {
  var rng = random.new(1)
  rng.shuffle(edit cells)
  Shape { cells, border }
}

// The border is the boundary of a hundred of the cells, so it has a patch.
fn Shape.with_some_border(take cells: List<List<Int>>) -> Shape {
  var shape = Shape(cells, Chain.zero())
  shape.border = sum_of(shape.cells.first_items(100)).boundary()
  shape
}

// A square of triangles, and its rim. It has a patch unless it's punctured.
pub fn sheet(side: Int, is_punctured: Bool) -> Shape {
  var cells = grid(side, side, (x, y) => x * (side + 1) + y)
  border = sum_of(cells).boundary()
  if is_punctured { _ = cells.swap_remove(side * side) }
  Shape(cells, border)
}

// A sheet with square gaps that don't touch, and its rim. The gaps are scattered, and are from 1 to
// `widest` squares wide. Each has a plot of its own, so a small sheet may have fewer than `count`.
pub fn gaps(side: Int, count: Int, widest: Int) -> Shape {
  var cells = grid(side, side, (x, y) => x * (side + 1) + y), rng = random.new(4)
  border = sum_of(cells).boundary()
  across = side / (widest + 2)
  var plots = List.filled_by(across * across, at => at), removed = Set<Int>()
  rng.shuffle(edit plots)
  for at, plot in plots.first_items(count) {
    (left, bottom) = (plot / across * (widest + 2) + 1, plot % across * (widest + 2) + 1)
    for x in left..=left + at % widest {
      for y in bottom..=bottom + at % widest { removed.add(x * (side + 1) + y) }
    }
  }

  cells.retain(cell => not removed.has(cell[0]))
  Shape(cells, border)
}

// A torus, which has no free edge to start from, and a loop around its tube, which has no patch.
pub fn torus(side: Int) -> Shape {
  cells = grid(side, side, (x, y) => (x % side) * side + y % side)
  Shape(cells, Chain.ring(List.filled_by(side, y => y)))
}

// A cube of tetrahedra, and a surface that they fill.
pub fn solid(side: Int) -> Shape {
  cells = block(side, side, side)
  Shape(cells, sum_of(cells).boundary())
}

// The triangles of that cube, of which most are redundant, and a loop that they fill.
pub fn foam(side: Int) -> Shape {
  var cells = List<List<Int>>()
  for tetrahedron in solid(side).cells {
    for face in Chain.cell(tetrahedron).boundary().terms() { cells.push(face.cell) }
  }

  Shape.with_some_border(cells)
}

// Scattered sensors with a triangle for any three that hear each other, and a loop that they fill.
// Each hears about 18 others.
pub fn sensors(side: Int) -> Shape {
  var rng = random.new(2)
  places = List.filled_by(side * side, at => {
    (F64(at / side) + rng.float(), F64(at % side) + rng.float())
  })

  network(places, 4 * side)
}

// The same for sensors that are dropped at random, which leaves gaps. Each hears about 13 others.
pub fn dropped(count: Int) -> Shape {
  var rng = random.new(2)
  side = (F64(count) * 1.42).sqrt()
  places = List.filled_by(count, _ => (rng.float() * side, rng.float() * side))
  network(places.sorted_by(place => place.0), 4 * count.isqrt())
}

// Sensors that hear each other are less than `span` apart in the list.
fn network(places: [(F64, F64)], span: Int) -> Shape {
  var cells = List<List<Int>>()
  for first in 0..places.size {
    var near = List<Int>()
    for second in first + 1..min(first + span, places.size) {
      if hears(places[first], places[second]) { near.push(second) }
    }

    for at, third in near {
      for second in near[..at] {
        if hears(places[second], places[third]) { cells.push([first, second, third]) }
      }
    }
  }

  Shape.with_some_border(cells)
}

// Sensors that all hear each other, and a loop through all of them, which has a patch.
pub fn cluster(count: Int) -> Shape {
  var cells = List<List<Int>>()
  for third in 0..count {
    for second in 0..third {
      for first in 0..second { cells.push([first, second, third]) }
    }
  }

  Shape(cells, Chain.ring(List.filled_by(count, sensor => sensor)))
}

// Random triangles with no geometry, which is the worst case, and a loop that they fill.
pub fn tangle(vertex_count: Int) -> Shape {
  var rng = random.new(3)
  cells = List.filled_by(vertex_count * vertex_count / 2, _ => {
    List.filled_by(3, _ => rng.below(vertex_count))
  })

  Shape.with_some_border(cells)
}

// A grid of pipes, and a demand at one corner for what's supplied at the other.
pub fn pipes(side: Int) -> Shape {
  Shape(pipelines(side, side), Chain<Int>.cell([0, side * side - 1]).boundary())
}

// The boundary of all the cells, when their weights are unrelated fractions.
pub fn uneven_border(cells: [List<Int>]) -> Chain<Int> {
  var flow = Chain<Int>.zero(), rng = random.new(2)
  for cell in cells {
    flow.add_cell(cell, Fraction(1 + rng.below(1_000_000), 1 + rng.below(1_000_000)))
  }

  flow.boundary()
}

fn hears(a: (F64, F64), b: (F64, F64)) -> Bool { (a.0 - b.0).powi(2) + (a.1 - b.1).powi(2) < 6.0 }

fn sum_of(cells: [List<Int>]) -> Chain<Int> {
  var sum = Chain<Int>.zero()
  for cell in cells { sum.add_cell(cell) }
  sum
}
