// Why a chain's weights don't depend on how its vertices were numbered.
part of chain

import ./alternating { sign_between, sign_is_symmetric }

spec fn by_numbers<V: Key + Copy + Owned>(probe: Probe<V>, numbering: Numbering<V>) -> Probe<Int> {
  Probe { cell: numbering.numbered(probe.cell), scale: probe.scale }
}

// `later` is the chain's numbering, or one that has gone on to number more vertices.
proof fn answer_by_numbers<V: Key + Copy + Owned>(
  chain: Chain<V>,
  later: Numbering<V>,
  probe: Probe<V>,
) {
  require chain.numbering.known().is_prefix_of(later.known())
  claim chain.answer(probe) == chain.sum.answer(by_numbers(probe, later))

  prove every entry in chain.sum.weights.entry_list() {
    sign_between(chain.numbering.named(entry.key), probe.cell)
      == sign_between<Int>(entry.key, later.numbered(probe.cell))
  } by {
    prove chain.numbering.named(entry.key) == later.named(entry.key)
    later.keeps_signs(entry.key, probe.cell)
  }
}

proof fn unknown_vertex_has_no_weight<V: Key + Copy + Owned>(chain: Chain<V>, probe: Probe<V>) {
  claim if chain.numbering.numbered(probe.cell).has(-1) {
    chain.sum.answer(by_numbers(probe, chain.numbering)) == 0
  }

  numbers = chain.numbering.numbered(probe.cell)
  if numbers.has(-1) {
    prove every entry in chain.sum.weights.entry_list() {
      sign_between<Int>(entry.key, numbers) == 0
    } by {
      sign_is_symmetric<Int>(entry.key, numbers)
    }
  }
}
