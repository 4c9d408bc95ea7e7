// Why checking an answer against the cells that a set keeps covers all those that it was given.
part of cell_set

proof fn given_by_numbers<V: Key + Copy + Owned>(set: CellSet<V>, cell: AnyCell<V>) {
  spec numbers = set.numbering.numbered(cell.vertices)

  claim is_among(set.given.cells, cell.vertices)
    == any key in set.cells { sign_between<Int>(key, numbers) != 0 }
  claim if numbers.has(-1) { not is_among(set.given.cells, cell.vertices) }

  prove every key in set.cells {
    sign_between(set.numbering.named(key), cell.vertices) == sign_between<Int>(key, numbers)
  } by {
    set.numbering.keeps_signs(key, cell.vertices)
  }

  prove every key in set.cells { not numbers.has(-1) or sign_between<Int>(key, numbers) == 0 } by {
    sign_is_symmetric<Int>(key, numbers)
  }
}
