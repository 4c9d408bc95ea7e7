// The order of the cells mustn't decide how long a call takes. Time and memory go with the size of
// an answer, which is the same on every machine, so these tests measure that.
import chains { CellSet }
import /bench/long_shapes { Order, block, faces }

test "a bar's cavities have small borders in any order" {
  holes = CellSet.of(each(Order.all).arrange(faces(block(100, 2, 2)))).holes(2).list
  expect holes.size == 2_400
  expect holes.sum(hole => hole.border.size()) <= 10 * holes.size
}
