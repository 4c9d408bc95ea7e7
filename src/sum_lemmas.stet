// Why a cell's weight can be looked up by one key, and why the boundary of a boundary has no cells.
part of sums

import ./alternating { AnyCell, sign_from_ascending }
import ./formal_sums { weight_in }
import ./parity { parity }
import ./stokes { boundary_weight, is_boundary, second_boundary_cancels }
import ./units { common_scale, whole_at_common_scale }

// Every sum can be counted in some unit, so claims about such units leave no sum out.
pub spec fn Sum.common_scale(self) -> Int {
  claim @is_whole_at(result)

  weights = @weights.entry_list().map(entry => entry.value)
  prove every at in 0..weights.size { is_whole_at(weights[at], common_scale(weights)) } by {
    whole_at_common_scale(weights, at)
  }

  common_scale(weights)
}

// If any cell were left, a probe for it would find both its weight and zero.
pub proof fn second_boundary_is_zero(sum: Sum, once: Sum, twice: Sum) {
  require once.is_boundary_of(sum), twice.is_boundary_of(once)
  claim twice.is_zero()

  scale = sum.common_scale()
  if twice.weights.entry_list().first() is some(left) {
    probe = Probe<Int> { cell: left.key, scale }
    pieces_of_boundary(sum, once, scale)
    second_boundary_cancels(sum.pieces(scale), once.pieces(scale), left.key)
    answers_from_pieces(once, probe)
    prove twice.is_whole_at(scale) and twice.answer(probe) == 0
    answer_is_stored(twice, probe, left.key)
    sign_from_ascending(left.key, left.key, left.key)
    units_of_zero(left.value, scale)
  }
}

proof fn answer_is_stored(sum: Sum, probe: Probe<Int>, key: List<Int>) {
  require is_permutation(key, probe.cell), parity(probe.cell) == 0 or is_ascending(key)
  claim sum.answer(probe) == parity(probe.cell) * sum.units_on(key, probe.scale)

  prove every entry in sum.weights.entry_list() {
    sign_between<Int>(entry.key, probe.cell)
      == if entry.key == key { parity(probe.cell) } else { 0 }
  } by {
    sign_from_ascending(entry.key, probe.cell, key)
  }
}

spec fn Sum.pieces(self, scale: Int) -> [Piece<Int>] {
  @weights.entry_list()
    .map(entry => Piece<Int> { cell: entry.key, count: units(entry.value, scale) })
}

proof fn answers_from_pieces(sum: Sum, probe: Probe<Int>) {
  claim sum.answer(probe) == weight_in(sum.pieces(probe.scale), probe.cell)
  claim sum.boundary_answer(probe) == boundary_weight(sum.pieces(probe.scale), probe.cell)
}

proof fn pieces_of_boundary(sum: Sum, once: Sum, scale: Int) {
  require once.is_boundary_of(sum), sum.is_whole_at(scale)
  claim is_boundary(once.pieces(scale), sum.pieces(scale))

  prove every face: AnyCell<Int> {
    weight_in(once.pieces(scale), face.vertices)
      == boundary_weight(sum.pieces(scale), face.vertices)
  } by {
    answers_from_pieces(sum, Probe { cell: face.vertices, scale })
    answers_from_pieces(once, Probe { cell: face.vertices, scale })
  }
}
