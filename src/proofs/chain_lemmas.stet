// Why a chain's weights don't depend on how its vertices were numbered.
part of chain

import ./alternating { AnyCell, sign_between, sign_flips, sign_from_ascending }
import ./incidence { incidence }
import ./parity { zero_means_repeat }

spec fn by_numbers<V: Key + Copy + Owned>(probe: Probe<V>, numbering: Numbering<V>) -> Probe<Int> {
  Probe { cell: numbering.numbered(probe.cell), scale: probe.scale }
}

// `later` is the chain's numbering, or one that has gone on to number more vertices.
proof fn answer_by_numbers<V: Key + Copy + Owned>(
  chain: Chain<V>,
  later: Numbering<V>,
  probe: Probe<V>,
) {
  require chain.numbering.known().is_prefix_of(later.known())
  claim chain.answer(probe) == chain.sum.answer(by_numbers(probe, later))

  prove every entry in chain.sum.weights.entry_list() {
    sign_between(chain.numbering.named(entry.key), probe.cell)
      == sign_between<Int>(entry.key, later.numbered(probe.cell))
  } by {
    prove chain.numbering.named(entry.key) == later.named(entry.key)
    later.keeps_signs(entry.key, probe.cell)
  }
}

proof fn unknown_vertex_has_no_weight<V: Key + Copy + Owned>(chain: Chain<V>, probe: Probe<V>) {
  claim if chain.numbering.numbered(probe.cell).has(-1) {
    chain.sum.answer(by_numbers(probe, chain.numbering)) == 0
  }

  numbers = chain.numbering.numbered(probe.cell)
  if numbers.has(-1) {
    prove every entry in chain.sum.weights.entry_list() {
      sign_between<Int>(entry.key, numbers) == 0
    }
  }
}

// A cell has no weight unless its vertices' numbers, in ascending order, are one of the keys.
internal proof fn weight_needs_key<V: Key + Copy + Owned>(chain: Chain<V>, probe: Probe<V>) {
  spec numbers = chain.numbering.numbered(probe.cell)

  require probe.cell.size <= Size.max_items()

  claim chain.answer(probe) == 0
    or (not numbers.has(-1) and chain.sum.weights.has(numbers.sorted()))

  answer_by_numbers(chain, chain.numbering, probe)
  zero_means_repeat(numbers)
  sums.answer_is_stored(chain.sum, by_numbers(probe, chain.numbering), numbers.sorted())
}

internal proof fn pieces_are_reduced<V: Key + Copy + Owned>(chain: Chain<V>, scale: Int) {
  require chain.is_whole_at(scale)
  claim is_reduced(chain.pieces(scale))

  (pieces, entries) = (chain.pieces(scale), chain.sum.weights.entry_list())

  prove every i in 0..pieces.size {
    every j in 0..pieces.size { sign_between(pieces[i].cell, pieces[j].cell) == Int(i == j) }
  } by {
    chain.numbering.keeps_signs(entries[i].key, pieces[j].cell)
    chain.numbering.keeps_signs(entries[j].key, pieces[j].cell)
    sign_from_ascending(entries[i].key, entries[j].key, entries[j].key)
  }
}

proof fn boundary_by_vertices<V: Key + Copy + Owned>(
  border: Chain<V>,
  whole: Chain<V>,
  scale: Int,
) {
  require border.sum.is_boundary_of(whole.sum), identical(border.numbering, whole.numbering)
  require whole.is_whole_at(scale)
  claim border.is_whole_at(scale) and is_boundary(border.pieces(scale), whole.pieces(scale))

  prove every face: AnyCell<V> {
    weight_in(border.pieces(scale), face.vertices)
      == boundary_weight(whole.pieces(scale), face.vertices)
  } by {
    answer_by_numbers(border, whole.numbering, Probe { cell: face.vertices, scale })

    // Both sides are then about the numbered sums, where they're known to agree.
    boundary_by_numbers(whole, Probe { cell: face.vertices, scale })
  }
}

proof fn boundary_by_numbers<V: Key + Copy + Owned>(chain: Chain<V>, probe: Probe<V>) {
  claim boundary_weight(chain.pieces(probe.scale), probe.cell)
    == chain.sum.boundary_answer(by_numbers(probe, chain.numbering))

  prove every entry in chain.sum.weights.entry_list() {
    incidence(chain.numbering.named(entry.key), probe.cell)
      == incidence<Int>(entry.key, chain.numbering.numbered(probe.cell))
  } by {
    chain.numbering.keeps_incidence(entry.key, probe.cell)
  }
}

spec fn Chain.are_images<V: Key + Copy + Owned, W: Key + Copy + Owned>(
  self,
  images: Map<Int, W>,
  image: fn(V) -> W,
) -> Bool {
  every number, vertex in @numbering.known() {
    if images.get(number) is some(held) { held == image(vertex) }
  }
}

proof fn all_answers<V: Key + Copy + Owned>(chain: Chain<V>, pieces: [Piece<V>], scale: Int) {
  require every probe: Probe<V> {
    if probe.scale == scale { chain.answers(probe, weight_in(pieces, probe.cell)) }
  }

  claim chain.is_whole_at(scale) and same_weights(chain.pieces(scale), pieces)

  prove every cell: AnyCell<V> {
    weight_in(chain.pieces(scale), cell.vertices) == weight_in(pieces, cell.vertices)
  } by {
    prove chain.answers(Probe { cell: cell.vertices, scale }, weight_in(pieces, cell.vertices))
  }
}
