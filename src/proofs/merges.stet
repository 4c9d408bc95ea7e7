// What merging vertices does to a sum, and why it can be done before or after taking a boundary.
import ./alternating { AnyCell, is_alternating, sign_alternates, sign_between, sign_flips }
import ./formal_sums { Piece, same_totals, same_weights, weight_in }
import ./incidence { around, around_alternates, incidence, same_around }
import ./parity { swapped }
import ./stokes { boundary_weight, is_boundary, total_on_boundary }

// The sum with each vertex replaced by its image.
pub spec fn moved<V: Key, W: Key>(pieces: [Piece<V>], image: fn(V) -> W) -> [Piece<W>] {
  pieces.map(piece => Piece<W> { cell: piece.cell.map(image), count: piece.count })
}

pub proof fn moving_keeps_boundary<V: Key, W: Key>(
  whole: [Piece<V>],
  border: [Piece<V>],
  merged: [Piece<W>],
  image: fn(V) -> W,
  face: [W],
) {
  require is_boundary(border, whole), same_weights(merged, moved(whole, image))
  claim boundary_weight(merged, face) == weight_in(moved(border, image), face)

  sign_alternates(face)
  around_alternates<W>(each => sign_between(each, face))
  same_totals(merged, moved(whole, image), cell => around(cell, each => sign_between(each, face)))

  image_alternates(image, face)
  total_on_boundary(border, whole, cell => sign_between(cell.map(image), face))
  prove every piece in whole {
    around(piece.cell, cell => sign_between(cell.map(image), face))
      == incidence(piece.cell.map(image), face)
  } by {
    faces_move(piece.cell, image, face)
  }
}

proof fn faces_move<V: Key, W: Key>(whole: [V], image: fn(V) -> W, face: [W]) {
  claim around(whole, cell => sign_between(cell.map(image), face))
    == incidence(whole.map(image), face)

  prove every at in 0..whole.size { whole.without(at).map(image) == whole.map(image).without(at) }

  same_around(
    whole,
    whole.map(image),
    cell => sign_between(cell.map(image), face),
    each => sign_between(each, face),
  )
}

proof fn image_alternates<V: Key, W: Key>(image: fn(V) -> W, face: [W]) {
  claim is_alternating<V>(cell => sign_between(cell.map(image), face))

  prove every cell: AnyCell<V> {
    every at in 1..cell.vertices.size {
      sign_between(swapped(cell.vertices, at - 1, at).map(image), face)
        == -sign_between(cell.vertices.map(image), face)
    }
  } by {
    prove swapped(cell.vertices, at - 1, at).map(image)
      == swapped(cell.vertices.map(image), at - 1, at)
    sign_flips(cell.vertices.map(image), face, at - 1, at)
  }
}
