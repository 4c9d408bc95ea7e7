// Sets of available cells and borders that several tests share.
import chains { Chain }
import random
import /bench/cell_order { shuffled_and_turned }
import /bench/meshes { grid }

// In these three, each letter is a vertex, so "abc" is a triangle or the ring around it.
pub fn lettered(words: Str) -> List<List<Char>> { words.words().map(word => word.char_list()) }

pub fn ring(letters: Str) -> Chain<Char> { Chain.ring(letters.char_list()) }

pub fn cell(letters: Str) -> Chain<Char> { Chain.cell(letters.char_list()) }

// It has a gap of one square and a gap of four.
pub fn sheet_with_two_gaps() -> List<List<(Int, Int)>> {
  sheet_without([(1, 1), (4, 4), (4, 5), (5, 4), (5, 5)])
}

// A sheet of 7 by 7 squares, less some of them. All of its triangles run counterclockwise.
pub fn sheet_without(squares: [(Int, Int)]) -> List<List<(Int, Int)>> {
  grid(7, 7, (x, y) => (x, y)).filter(cell => not squares.has(cell[0]))
}

// That sheet's outer rim, running counterclockwise.
pub fn sheet_rim() -> List<(Int, Int)> {
  List.filled_by(7, at => (at, 0))
    + List.filled_by(7, at => (7, at))
    + List.filled_by(7, at => (7 - at, 7))
    + List.filled_by(7, at => (0, 7 - at))
}

pub fn torus() -> List<List<Int>> { turns([0, 1, 3], 7) + turns([0, 2, 3], 7) }

pub fn twisted_band() -> List<List<Int>> { turns([0, 1, 2], 5) }

pub fn projective_plane() -> List<List<Int>> {
  [123, 134, 145, 156, 162, 235, 346, 452, 563, 624].map(n => [n / 100, n / 10 % 10, n % 10])
}

fn turns(cell: [Int], count: Int) -> List<List<Int>> {
  List.filled_by(count, turn => cell.map(vertex => (vertex + turn) % count))
}

// Generated cells of any dimension. With so few vertices, they often meet, or repeat a vertex.
pub type Corner = Int where 0 <= it <= 6
pub type AnySet = List<SmallCell>
pub type SmallCell = List<Corner> where 1 <= it.size <= 5

pub fn numbered(set: AnySet) -> List<List<Int>> { set.map(cell => cell.map(corner => Int(corner))) }

// Generated lists seldom have cavities, long rings or fractional patches, so this draws shuffled
// sets that do.
pub fn drawn_set(seed: Int) -> List<List<Int>> {
  var rng = random.new(seed)
  var cells = match seed % 4 {
    0 => scattered(edit rng, 8, [rng.below(6), rng.below(8), rng.below(30), rng.below(8)])
    1 => scattered(edit rng, 16, [0, 12 + rng.below(10), rng.below(5)])
    2 => torn_surface(edit rng)
    else => thrice_wound_disk() + scattered(edit rng, 13, [0, rng.below(3), rng.below(3)])
  }

  if seed % 4 == 3 { _ = cells.swap_remove(rng.below(cells.size)) }
  shuffled_and_turned(cells, edit rng)
}

// `counts` says how many random cells to draw in each dimension.
fn scattered(edit rng: random.Rng, vertex_count: Int, counts: [Int]) -> List<List<Int>> {
  var cells = List<List<Int>>()
  for dimension, count in counts {
    for _ in 0..count {
      cells.push(List.filled_by(dimension + 1, _ => rng.below(vertex_count)))
    }
  }

  cells
}

// A torus or a Klein bottle, with some of its squares and triangles left out.
fn torn_surface(edit rng: random.Rng) -> List<List<Int>> {
  (width, height, is_twisted) = (3 + rng.below(3), 3 + rng.below(3), rng.below(2) == 0)
  rows = List.filled_by(width + 1, x => {
    List.filled_by(height + 1, y => {
      x % width * height + (if is_twisted and x == width { -y } else { y }).floor_mod(height)
    })
  })

  var cells = List<List<Int>>()
  for x in 0..width {
    for y in 0..height {
      if rng.below(5) == 0 { continue }
      cells.push([rows[x][y], rows[x + 1][y], rows[x + 1][y + 1]])
      if rng.below(8) > 0 { cells.push([rows[x][y], rows[x + 1][y + 1], rows[x][y + 1]]) }
    }
  }

  cells
}

// A disk whose rim goes three times around the ring 0, 1, 2, so that its patches have thirds.
pub fn thrice_wound_disk() -> List<List<Int>> {
  var cells = List<List<Int>>()
  for at in 0..9 {
    (inner, next) = (3 + at, 3 + (at + 1) % 9)
    cells.extend([[at % 3, (at + 1) % 3, inner], [(at + 1) % 3, next, inner], [inner, next, 12]])
  }

  cells
}
