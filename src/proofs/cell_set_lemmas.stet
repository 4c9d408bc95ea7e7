// Why checking an answer against the cells that a set keeps covers all those that it was given,
// and why a refusal leaves no room for a patch.
part of cell_set

import ./reduced_sums { weight_of_piece }

// The measurement would total zero along the patch's boundary, but it doesn't along the border.
internal proof fn refusal_leaves_no_patch<V: Key + Copy + Owned>(
  measurement: Measurement<V>,
  patch: Chain<V>,
  border: Chain<V>,
  available: [List<V>],
) {
  require is_refusal(measurement, border, available)
  claim not is_patch(patch, border, available)

  (a, b, c) =
    (patch.sum.common_scale(), border.sum.common_scale(), measurement.readings.sum.common_scale())

  // All three can be counted in the product of their scales.
  patch.sum.whole_at_multiple(a, b * c)
  border.sum.whole_at_multiple(b, a * c)
  measurement.readings.sum.whole_at_multiple(c, a * b)
  no_patch_in_unit(measurement, patch, border, available, Unit { scale: a * b * c })
}

proof fn no_patch_in_unit<V: Key + Copy + Owned>(
  measurement: Measurement<V>,
  patch: Chain<V>,
  border: Chain<V>,
  available: [List<V>],
  unit: Unit,
) {
  require is_refusal(measurement, border, available), measurement.is_whole_at(unit.scale)
  require patch.is_whole_at(unit.scale), border.is_whole_at(unit.scale)
  claim not is_patch(patch, border, available)

  if is_patch(patch, border, available) {
    zero_along_boundary(
      measurement,
      border.pieces(unit.scale),
      patch,
      available,
      unit.scale,
      unit.scale,
    )
  }
}

proof fn zero_along_boundary<V: Key + Copy + Owned>(
  measurement: Measurement<V>,
  border: [Piece<V>],
  patch: Chain<V>,
  available: [List<V>],
  patch_scale: Int,
  scale: Int,
) {
  spec pieces = patch.pieces(patch_scale)

  require patch.is_whole_at(patch_scale), is_boundary(border, pieces), uses_only(pieces, available)
  require every cell in available { measurement.units_around(cell, scale) == 0 }

  claim dot(border, measurement.pieces(scale)) == 0

  readings = measurement.pieces(scale)
  chain.pieces_are_reduced(patch, patch_scale)
  prove every at in 0..pieces.size { measurement.units_around(pieces[at].cell, scale) == 0 } by {
    // A stored cell has a weight, so it has to be an available one.
    weight_of_piece(pieces, at)
    zero_around_used_cell(
      measurement,
      pieces,
      available,
      AnyCell { vertices: pieces[at].cell },
      scale,
    )
  }

  weights_alternate(readings)
  total_on_boundary(border, pieces, face => weight_in(readings, face))
}

proof fn zero_around_used_cell<V: Key + Copy + Owned>(
  measurement: Measurement<V>,
  pieces: [Piece<V>],
  available: [List<V>],
  used: AnyCell<V>,
  scale: Int,
) {
  require uses_only(pieces, available), weight_in(pieces, used.vertices) != 0
  require every cell in available { measurement.units_around(cell, scale) == 0 }
  claim measurement.units_around(used.vertices, scale) == 0

  if available.find_where(cell => sign_between(cell, used.vertices) != 0) is some(at) {
    zero_around_any_order(measurement.pieces(scale), available[at], used.vertices)
  }
}

proof fn given_by_numbers<V: Key + Copy + Owned>(set: CellSet<V>, cell: AnyCell<V>) {
  spec numbers = set.numbering.numbered(cell.vertices)

  claim is_among(set.given.cells, cell.vertices)
    == any key in set.cells { sign_between<Int>(key, numbers) != 0 }
  claim if numbers.has(-1) { not is_among(set.given.cells, cell.vertices) }

  prove every key in set.cells {
    sign_between(set.numbering.named(key), cell.vertices) == sign_between<Int>(key, numbers)
  } by {
    set.numbering.keeps_signs(key, cell.vertices)
  }
}

proof fn terms_cover_chain<V: Key + Copy + Owned>(
  chain: Chain<V>,
  terms: [Term<V>],
  available: [List<V>],
  scale: Int,
) {
  require every term in terms { is_among(available, term.cell) }
  require every probe: Probe<V> {
    if probe.scale == scale {
      terms.sum(term => probe.share(term.cell, term.weight)) == chain.answer(probe)
    }
  }

  claim uses_only(chain.pieces(scale), available)

  prove every cell: AnyCell<V> {
    if not is_among(available, cell.vertices) { weight_in(chain.pieces(scale), cell.vertices) == 0 }
  } by {
    probe = Probe { cell: cell.vertices, scale }
    prove every term in terms { sign_between(term.cell, cell.vertices) == 0 } by {
      among_in_any_order(available, term.cell, cell.vertices)
    }

    prove chain.answer(probe) == 0
  }
}

proof fn among_in_any_order<V: Key>(listed: [List<V>], cell: [V], other: [V]) {
  claim if is_among(listed, cell) and sign_between(cell, other) != 0 { is_among(listed, other) }

  if listed.find_where(each => sign_between(each, cell) != 0) is some(at) {
    alternating.signs_multiply(listed[at], cell, other)
  }
}

proof fn kept_cells_cover_given<V: Key + Copy + Owned>(
  set: CellSet<V>,
  measurement: Measurement<V>,
  scale: Int,
) {
  require every key in set.cells.keys() {
    measurement.units_around(set.numbering.named(key), scale) == 0
  }

  claim every cell in set.given.cells { measurement.units_around(cell, scale) == 0 }

  prove every cell in set.given.cells { measurement.units_around(cell, scale) == 0 } by {
    sign_with_itself(cell)
    zero_around_any_order(measurement.pieces(scale), cell, cell)
    prove every key in set.cells { sign_between(set.numbering.named(key), cell) == 0 } by {
      zero_around_any_order(measurement.pieces(scale), set.numbering.named(key), cell)
    }
  }
}
