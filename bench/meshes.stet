// Meshes and networks, whose cells come in the order that a program would build them.
import random

// The tetrahedra of a block of cubes. Each cube has one for each order of stepping along the axes.
pub fn block(length: Int, width: Int, height: Int) -> List<List<Int>> {
  (x, y, z) = ((width + 1) * (height + 1), height + 1, 1)
  var cells = List<List<Int>>()
  for at in 0..length * width * height {
    corner = at / (width * height) * x + at / height % width * y + at % height * z
    for (first, second) in [(x, y), (x, z), (y, x), (y, z), (z, x), (z, y)] {
      cells.push([corner, corner + first, corner + first + second, corner + x + y + z])
    }
  }

  cells
}

// The cells' faces, once each.
pub fn faces(cells: [List<Int>]) -> List<List<Int>> {
  var found = Set<List<Int>>()
  for cell in cells {
    for opposite in 0..cell.size { found.put(cell[..opposite] + cell[opposite + 1..]) }
  }

  found.into_list()
}

// Lines of pipes that run side by side, with a pipe across at every junction.
pub fn pipelines(length: Int, count: Int) -> List<List<Int>> {
  var cells = List<List<Int>>()
  for junction in 0..length * count {
    if junction % count > 0 { cells.push([junction - 1, junction]) }
    if junction >= count { cells.push([junction - count, junction]) }
  }

  cells
}

// A few random cells of one dimension, repeated along a line. Each copy shares half of its vertices
// with the next.
pub fn drawn_pattern(seed: Int, length: Int, dimension: Int) -> List<List<Int>> {
  var rng = random.new(seed)
  (step, size) = (2 + rng.below(5), dimension + 1)
  pattern = List.filled_by(step * size + rng.below(step * size), _ => {
    var vertices = List.filled_by(2 * step, vertex => vertex)
    rng.shuffle(edit vertices)
    vertices[..size].sorted()
  })

  var cells = Set<List<Int>>()
  for at in 0..length {
    for cell in pattern { cells.put(cell.map(vertex => vertex + at * step)) }
  }

  cells.into_list()
}

// A sheet of squares that are cut in two. A triangle's first vertex is its square's lowest corner,
// and they all run counterclockwise.
pub fn grid<V: Owned>(length: Int, width: Int, vertex: fn(Int, Int) -> V) -> List<List<V>> {
  var cells = List<List<V>>()
  for x in 0..length {
    for y in 0..width {
      cells.push([vertex(x, y), vertex(x + 1, y), vertex(x + 1, y + 1)])
      cells.push([vertex(x, y), vertex(x + 1, y + 1), vertex(x, y + 1)])
    }
  }

  cells
}

// Such a sheet, with every third square along its middle left out.
pub fn strip(length: Int, width: Int) -> List<List<Int>> {
  grid(length, width, (x, y) => x * (width + 1) + y).filter(cell => {
    (x, y) = (cell[0] / (width + 1), cell[0] % (width + 1))
    not (x % 3 == 1 and y == width / 2)
  })
}

// Lays each pipe as several in a row, through new junctions.
pub fn in_sections(pipes: [List<Int>], count: Int) -> List<List<Int>> {
  var cells = List<List<Int>>()
  for at, pipe in pipes {
    stops = [pipe[0]] + List.filled_by(count - 1, joint => -1 - at * count - joint) + [pipe[1]]
    for section in 0..count { cells.push(copy stops[section..=section + 1]) }
  }

  cells
}
