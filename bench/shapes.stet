// Large inputs whose answers are known, for the benchmark and the tests.
import chains { Chain }
import random

pub data Shape { cells: List<List<Int>>, border: Chain<Int> }

// The shape's cells in another order, with some of them turned.
pub fn Shape.rearranged_cells(self) -> List<List<Int>> {
  var cells = copy @cells, rng = random.new(5)
  rng.shuffle(edit cells)
  for edit cell in cells { rng.shuffle(edit cell) }
  cells
}

// A square of triangles, and its rim. It has a patch unless it's punctured.
pub fn sheet(side: Int, is_punctured: Bool) -> Shape {
  var cells = grid(side, (x, y) => x * (side + 1) + y)
  border = sum_of(cells).boundary()
  if is_punctured { _ = cells.swap_remove(side * side) }
  shuffled(cells, border)
}

// A sheet with square gaps that don't touch, and its rim. The gaps are scattered, and are from 1 to
// `widest` squares wide. Each has a plot of its own, so a small sheet may have fewer than `count`.
pub fn gaps(side: Int, count: Int, widest: Int) -> Shape {
  var cells = grid(side, (x, y) => x * (side + 1) + y), rng = random.new(4)
  border = sum_of(cells).boundary()
  across = side / (widest + 2)
  var plots = List.filled_by(across * across, at => at), removed = Set<Int>()
  rng.shuffle(edit plots)
  for at, plot in plots.first_items(count) {
    (left, bottom) = (plot / across * (widest + 2) + 1, plot % across * (widest + 2) + 1)
    for x in left..=left + at % widest {
      for y in bottom..=bottom + at % widest { removed.add(x * (side + 1) + y) }
    }
  }

  cells.retain(cell => not removed.has(cell[0]))
  shuffled(cells, border)
}

// A torus, which has no free edge to start from, and a loop around its tube, which has no patch.
pub fn torus(side: Int) -> Shape {
  cells = grid(side, (x, y) => (x % side) * side + y % side)
  shuffled(cells, Chain.ring(List.filled_by(side, y => y)))
}

// A cube of tetrahedra, and a surface that they fill.
pub fn solid(side: Int) -> Shape {
  (x, y, z) = ((side + 1) * (side + 1), side + 1, 1)
  var cells = List<List<Int>>()
  for at in 0..side.pow(3) {
    corner = at / (side * side) * x + at / side % side * y + at % side * z
    for (first, second) in [(x, y), (x, z), (y, x), (y, z), (z, x), (z, y)] {
      cells.push([corner, corner + first, corner + first + second, corner + x + y + z])
    }
  }

  shuffled(cells, sum_of(cells).boundary())
}

// The triangles of that cube, of which most are redundant, and a loop that they fill.
pub fn foam(side: Int) -> Shape {
  var cells = List<List<Int>>()
  for tetrahedron in solid(side).cells {
    for face in Chain.cell(tetrahedron).boundary().terms() { cells.push(face.cell) }
  }

  shuffled_with_some_border(cells)
}

// Scattered sensors with a triangle for any three that hear each other, and a loop that they fill.
// Each hears about 18 others.
pub fn sensors(side: Int) -> Shape {
  var rng = random.new(2)
  places = List.filled_by(side * side, at => {
    (F64(at / side) + rng.float(), F64(at % side) + rng.float())
  })

  network(places, 4 * side)
}

// The same for sensors that are dropped at random, which leaves gaps. Each hears about 13 others.
pub fn dropped(count: Int) -> Shape {
  var rng = random.new(2)
  side = (F64(count) * 1.42).sqrt()
  places = List.filled_by(count, _ => (rng.float() * side, rng.float() * side))
  network(places.sorted_by(place => place.0), 4 * count.isqrt())
}

// Sensors that hear each other are less than `span` apart in the list.
fn network(places: [(F64, F64)], span: Int) -> Shape {
  var cells = List<List<Int>>()
  for first in 0..places.size {
    var near = List<Int>()
    for second in first + 1..min(first + span, places.size) {
      if hears(places[first], places[second]) { near.push(second) }
    }

    for at, third in near {
      for second in near[..at] {
        if hears(places[second], places[third]) { cells.push([first, second, third]) }
      }
    }
  }

  shuffled_with_some_border(cells)
}

// Sensors that all hear each other, and a loop through all of them, which has a patch.
pub fn cluster(count: Int) -> Shape {
  var cells = List<List<Int>>()
  for third in 0..count {
    for second in 0..third {
      for first in 0..second { cells.push([first, second, third]) }
    }
  }

  shuffled(cells, Chain.ring(List.filled_by(count, sensor => sensor)))
}

// Random triangles with no geometry, which is the worst case, and a loop that they fill.
pub fn tangle(vertex_count: Int) -> Shape {
  var rng = random.new(3)
  cells = List.filled_by(vertex_count * vertex_count / 2, _ => {
    List.filled_by(3, _ => rng.below(vertex_count))
  })

  shuffled_with_some_border(cells)
}

// A grid of pipes, and a demand at one corner for what's supplied at the other.
pub fn pipes(side: Int) -> Shape {
  var cells = List<List<Int>>()
  for at in 0..side * side {
    if at % side > 0 { cells.push([at - 1, at]) }
    if at >= side { cells.push([at - side, at]) }
  }

  shuffled(cells, Chain<Int>.cell([0, side * side - 1]).boundary())
}

fn hears(a: (F64, F64), b: (F64, F64)) -> Bool { (a.0 - b.0).powi(2) + (a.1 - b.1).powi(2) < 6.0 }

fn grid(side: Int, vertex: fn(Int, Int) -> Int) -> List<List<Int>> {
  var cells = List<List<Int>>()
  for x in 0..side {
    for y in 0..side {
      cells.push([vertex(x, y), vertex(x + 1, y), vertex(x + 1, y + 1)])
      cells.push([vertex(x, y), vertex(x + 1, y + 1), vertex(x, y + 1)])
    }
  }

  cells
}

fn sum_of(cells: [List<Int>]) -> Chain<Int> {
  var sum = Chain<Int>.zero()
  for cell in cells { sum.add_cell(cell) }
  sum
}

// A lucky order mustn't be what makes a search fast.
fn shuffled(take cells: List<List<Int>>, take border: Chain<Int>) -> Shape {
  var rng = random.new(1)
  rng.shuffle(edit cells)
  Shape { cells, border }
}

// The border is the boundary of a hundred of the cells, so it has a patch.
fn shuffled_with_some_border(take cells: List<List<Int>>) -> Shape {
  var shape = shuffled(cells, Chain.zero())
  shape.border = sum_of(shape.cells.first_items(100)).boundary()
  shape
}
