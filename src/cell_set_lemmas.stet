// Why checking an answer against the cells that a set keeps covers all those that it was given.
part of cell_set

proof fn given_by_numbers<V: Key + Copy + Owned>(set: CellSet<V>, cell: AnyCell<V>) {
  spec numbers = set.numbering.numbered(cell.vertices)

  claim is_among(set.given.cells, cell.vertices)
    == any key in set.cells { sign_between<Int>(key, numbers) != 0 }
  claim if numbers.has(-1) { not is_among(set.given.cells, cell.vertices) }

  prove every key in set.cells {
    sign_between(set.numbering.named(key), cell.vertices) == sign_between<Int>(key, numbers)
  } by {
    set.numbering.keeps_signs(key, cell.vertices)
  }

  prove every key in set.cells { not numbers.has(-1) or sign_between<Int>(key, numbers) == 0 } by {
    sign_is_symmetric<Int>(key, numbers)
  }
}

proof fn terms_cover_chain<V: Key + Copy + Owned>(
  chain: Chain<V>,
  terms: [Term<V>],
  available: [List<V>],
  scale: Int,
) {
  require every term in terms { is_among(available, term.cell) }
  require every probe: Probe<V> {
    if probe.scale == scale {
      terms.sum(term => probe.share(term.cell, term.weight)) == chain.answer(probe)
    }
  }

  claim uses_only(chain.pieces(scale), available)

  prove every cell: AnyCell<V> {
    if not is_among(available, cell.vertices) { weight_in(chain.pieces(scale), cell.vertices) == 0 }
  } by {
    probe = Probe { cell: cell.vertices, scale }
    prove every term in terms { sign_between(term.cell, cell.vertices) == 0 } by {
      among_in_any_order(available, term.cell, cell.vertices)
    }

    prove chain.answer(probe) == 0
  }
}

proof fn among_in_any_order<V: Key>(listed: [List<V>], cell: [V], other: [V]) {
  claim if is_among(listed, cell) and sign_between(cell, other) != 0 { is_among(listed, other) }

  if listed.find_where(each => sign_between(each, cell) != 0) is some(at) {
    alternating.signs_multiply(listed[at], cell, other)
  }
}

proof fn kept_cells_cover_given<V: Key + Copy + Owned>(
  set: CellSet<V>,
  measurement: Measurement<V>,
  scale: Int,
) {
  require every key in set.cells.keys() {
    measurement.units_around(set.numbering.named(key), scale) == 0
  }

  claim every cell in set.given.cells { measurement.units_around(cell, scale) == 0 }

  prove every cell in set.given.cells { measurement.units_around(cell, scale) == 0 } by {
    sign_with_itself(cell)
    zero_around_any_order(measurement.pieces(scale), cell, cell)
    given_is_held(set, AnyCell { vertices: cell })
    prove every key in set.cells { sign_between(set.numbering.named(key), cell) == 0 } by {
      zero_around_any_order(measurement.pieces(scale), set.numbering.named(key), cell)
    }
  }
}

proof fn given_is_held<V: Key + Copy + Owned>(set: CellSet<V>, cell: AnyCell<V>) {
  claim is_among(set.given.cells, cell.vertices) == holds(set.cells, set.numbering, cell.vertices)
}
