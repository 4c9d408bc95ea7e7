// Why only one choice of weights splits a border: each is its hole's measurement's total.
part of cell_set

import ./formal_sums { total }
import ./units { common_scale, units_of_equal, whole_at_common_scale, whole_at_multiple }

internal proof fn splits_agree<V: Key + Copy + Owned>(
  holes: Holes<V>,
  border: Chain<V>,
  weights: [Fraction],
  patch: Chain<V>,
  other_weights: [Fraction],
  other_patch: Chain<V>,
  at: Int,
) {
  require is_split(weights, patch, border, holes.list, holes.set.given.cells)
  require is_split(other_weights, other_patch, border, holes.list, holes.set.given.cells)
  require 0 <= at < holes.list.size
  claim weights[at].equals(other_weights[at].top(), other_weights[at].bottom())

  // Everything can be counted in the product of these scales.
  readings = holes.list[at].measurement.readings
  (a, b) = (scale_of(weights, patch, holes.list), scale_of(other_weights, other_patch, holes.list))
  (c, d) = (border.sum.common_scale(), readings.sum.common_scale())
  unit = Unit { scale: a * b * c * d }
  split_at_multiple(weights, patch, holes.list, b * c * d)
  split_at_multiple(other_weights, other_patch, holes.list, a * c * d)
  border.sum.whole_at_multiple(c, a * b * d)
  border.sum.whole_at_multiple(unit.scale, unit.scale)
  readings.sum.whole_at_multiple(d, a * b * c)

  weight_is_total(weights, patch, border, holes.list, holes.set.given.cells, at, unit)
  weight_is_total(other_weights, other_patch, border, holes.list, holes.set.given.cells, at, unit)
  units_of_equal(weights[at], other_weights[at], unit.scale)
}

// The measurement totals zero along the patch's boundary and the other holes' borders.
proof fn weight_is_total<V: Key + Copy + Owned>(
  weights: [Fraction],
  patch: Chain<V>,
  border: Chain<V>,
  holes: [Hole<V>],
  available: [List<V>],
  at: Int,
  unit: Unit,
) {
  spec square = unit.scale * unit.scale

  require is_split(weights, patch, border, holes, available), are_told_apart(holes, available)
  require are_whole_at(weights, patch, holes, unit.scale), border.is_whole_at(square)
  require 0 <= at < holes.size, holes[at].measurement.is_whole_at(unit.scale)

  claim dot(border.pieces(square), holes[at].measurement.pieces(unit.scale))
    == units(weights[at], unit.scale) * square

  readings = holes[at].measurement.pieces(unit.scale)
  rest = less_holes(border.pieces(square), weights, holes, holes.size, unit.scale)
  prove every face: AnyCell<V> {
    weight_in(rest, face.vertices) == boundary_weight(patch.pieces(square), face.vertices)
  } by {
    total_less_holes(
      border.pieces(square),
      weights,
      holes,
      holes.size,
      unit.scale,
      each => sign_between(each, face.vertices),
    )
  }

  zero_along_boundary(holes[at].measurement, rest, patch, available, square, unit.scale)
  total_less_holes(
    border.pieces(square),
    weights,
    holes,
    holes.size,
    unit.scale,
    cell => weight_in(readings, cell),
  )

  only_own_hole_counts(weights, holes, holes.size, unit.scale, readings, at)
}

proof fn only_own_hole_counts<V: Key + Copy + Owned>(
  weights: [Fraction],
  holes: [Hole<V>],
  count: Int,
  scale: Int,
  readings: [Piece<V>],
  at: Int,
) {
  require weights.size == holes.size, 0 <= count <= holes.size, 0 <= at < holes.size
  require every own in 0..holes.size {
    dot(holes[own].border.pieces(scale), readings) == if own == at { scale * scale } else { 0 }
  }

  claim over_holes(weights, holes, count, scale, cell => weight_in(readings, cell))
    == if at < count { units(weights[at], scale) * scale * scale } else { 0 }

  if count > 0 {
    only_own_hole_counts(weights, holes, count - 1, scale, readings, at)
  }
}

// The border, less the first few holes' borders times their weights, before anything cancels.
spec fn less_holes<V: Key + Copy + Owned>(
  border: [Piece<V>],
  weights: [Fraction],
  holes: [Hole<V>],
  count: Int,
  scale: Int,
) -> [Piece<V>] {
  if count <= 0 or count > holes.size or count > weights.size { return border }
  less_holes(border, weights, holes, count - 1, scale)
    + scaled(holes[count - 1].border.pieces(scale), -units(weights[count - 1], scale))
}

spec fn scaled<V: Key>(pieces: [Piece<V>], times: Int) -> [Piece<V>] {
  pieces.map(piece => Piece<V> { cell: piece.cell, count: times * piece.count })
}

proof fn total_less_holes<V: Key + Copy + Owned>(
  border: [Piece<V>],
  weights: [Fraction],
  holes: [Hole<V>],
  count: Int,
  scale: Int,
  value: fn([V]) -> Int,
) {
  require weights.size == holes.size, 0 <= count <= holes.size
  claim total(less_holes(border, weights, holes, count, scale), value)
    == total(border, value) - over_holes(weights, holes, count, scale, value)

  if count > 0 {
    total_less_holes(border, weights, holes, count - 1, scale, value)
    total_of_scaled(holes[count - 1].border.pieces(scale), -units(weights[count - 1], scale), value)
  }
}

proof fn total_of_scaled<V: Key>(pieces: [Piece<V>], times: Int, value: fn([V]) -> Int) {
  claim total(scaled(pieces, times), value) == times * total(pieces, value)

  if pieces.size > 0 { total_of_scaled(pieces[..pieces.size - 1], times, value) }
}

// Every split can be counted in some unit, so claims about such units leave none out.
spec fn scale_of<V: Key + Copy + Owned>(
  weights: [Fraction],
  patch: Chain<V>,
  holes: [Hole<V>],
) -> Int {
  claim result > 0

  common_scale(weights) * patch.sum.common_scale() * scale_of_borders(holes)
}

spec fn scale_of_borders<V: Key + Copy + Owned>(holes: [Hole<V>]) -> Int {
  claim result > 0

  last = holes.last() else return 1
  scale_of_borders(holes[..holes.size - 1]) * last.border.sum.common_scale()
}

proof fn split_at_multiple<V: Key + Copy + Owned>(
  weights: [Fraction],
  patch: Chain<V>,
  holes: [Hole<V>],
  times: Int,
) {
  require times > 0
  claim are_whole_at(weights, patch, holes, scale_of(weights, patch, holes) * times)

  (a, b, c) = (common_scale(weights), patch.sum.common_scale(), scale_of_borders(holes))
  scale = a * b * c * times
  prove every at in 0..weights.size { is_whole_at(weights[at], scale) } by {
    whole_at_common_scale(weights, at)
    whole_at_multiple(weights[at], a, b * c * times)
  }

  patch.sum.whole_at_multiple(b, a * c * times)
  patch.sum.whole_at_multiple(scale, scale)
  borders_at_multiple(holes, a * b * times)
}

proof fn borders_at_multiple<V: Key + Copy + Owned>(holes: [Hole<V>], times: Int) {
  require times > 0
  claim every hole in holes { hole.border.is_whole_at(scale_of_borders(holes) * times) }

  if holes.last() is some(last) {
    (others, own) = (holes[..holes.size - 1], last.border.sum.common_scale())
    borders_at_multiple(others, own * times)
    last.border.sum.whole_at_multiple(own, scale_of_borders(others) * times)
  }
}
