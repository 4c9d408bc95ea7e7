// The order of the cells mustn't decide how long a call takes. Time and memory go with the size of
// an answer, which is the same on every machine, so these tests measure that.
import chains { CellSet, Chain, Hole }
import random
import /bench/cell_order { Order }
import /bench/meshes { block, drawn_pattern, faces, pipelines, strip }
import /bench/shapes { uneven_border }

test "a bar's cavities have small borders in any order" {
  holes = CellSet.of(each(Order.all).arrange(faces(block(100, 2, 2)))).holes(2).list
  expect holes.size == 2_400
  expect holes.sum(hole => hole.border.size()) <= 10 * holes.size
}

fn denominator_bits(patch: Chain<Int>) -> Int {
  patch.terms().sum(term => term.weight.denominator().magnitude.bit_length())
}

// Each of the border's weights comes from a few denominators of 20 bits.
fn expect_short_fractions(cells: [List<Int>], dimension: Int) {
  (set, border) = (CellSet.of(cells), uneven_border(cells))
  :patch(patch) = set.fill(border) else panic("the border is a boundary")
  expect patch.boundary() == border and denominator_bits(patch) <= 100 * cells.size

  :split(weights, rest) = set.holes(dimension).split(border) else panic("it's on the set")
  expect weights.all(weight => weight.is_zero())
  expect rest.boundary() == border and denominator_bits(rest) <= 100 * cells.size
}

test "a flow along pipelines has short fractions in any order" {
  expect_short_fractions(each(Order.all).arrange(pipelines(200, 3)), 0)
}

// However a long, thin shape is made, its answers need only be in proportion to its length.

test "any long shape's cavities have small borders in any order" {
  cells = each(Order.all).arrange(drawn_pattern(each(0..30), 100, 2))
  expect CellSet.of(cells).holes(2).list.sum(hole => hole.border.size()) <= 10 * cells.size
}

test "the cavities of a bar of any thickness have small borders in any order" {
  (width, height) = each((1, 1), (2, 1), (3, 1), (4, 1), (1, 3), (3, 3))
  cells = each(Order.all).arrange(faces(block(600 / (width * height), width, height)))
  expect CellSet.of(cells).holes(2).list.sum(hole => hole.border.size()) <= 5 * cells.size
}

test "any long shape's patches have short fractions in any order" {
  dimension = each(1, 2)
  cells = each(Order.all).arrange(drawn_pattern(each(0..12), 60, dimension))
  expect_short_fractions(cells, dimension - 1)
}

fn reading_count(holes: [Hole<Int>]) -> Int { holes.sum(hole => hole.measurement.terms().size) }

test "a strip's gaps have short measurements in any order" {
  holes = CellSet.of(each(Order.all).arrange(strip(300, 5))).holes(1).list
  expect holes.size == 100 and reading_count(holes) <= 30 * holes.size
}

test "the holes of strips and pipelines of any width have short measurements in any order" {
  width = each(2..9)
  cells = each(Order.all).arrange(each(strip(1_200 / width, width), pipelines(600 / width, width)))
  expect reading_count(CellSet.of(cells).holes(1).list) <= 5 * cells.size
}

test "a cube's loop holes have small measurements in any order" {
  cells = each(Order.all).arrange(each(block(7, 7, 7), faces(faces(block(7, 7, 7)))))
  holes = CellSet.of(cells).holes(1).list
  expect holes.size == 2_352 and reading_count(holes) <= 10 * holes.size
}

// A measurement may have to cross a block, but needn't go along it or spread over a whole slice.
test "the loop holes of any block's edges have small measurements, with or without diagonals" {
  seed = each(0..40)
  var rng = random.new(seed)
  (width, height) = (1 + rng.below(6), 1 + rng.below(6))
  steps = [1, height + 1, (width + 1) * (height + 1)]
  has_diagonals = rng.below(2) == 0
  edges = faces(faces(block(300 / (width * height), width, height)))
    .filter(edge => has_diagonals or steps.has(edge[1] - edge[0]))
  order = rng.choice(Order.all) else panic("there are several")
  holes = CellSet.of(order.arrange(edges, u64(seed))).holes(1).list
  expect reading_count(holes) <= 2 * (1 + width + height) * holes.size
}

// Some of these are like tubes, whose measurements have to be long. So this compares the orders.
test "no order makes a long shape's measurements far larger than another does" {
  pattern = drawn_pattern(each(0..25), 120, 2)
  counts =
    Order.all.map(order => reading_count(CellSet.of(order.arrange(copy pattern)).holes(1).list))
  for count in counts { expect counts.all(other => count <= 8 * other) }
}
