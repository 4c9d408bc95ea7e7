// Why a cell's weight can be looked up by one key, and a unit to count any sum in.
part of sums

import ./alternating { AnyCell, sign_from_ascending }
import ./formal_sums { weight_in }
import ./parity { parity }
import ./stokes { boundary_weight, is_boundary, second_boundary_cancels }
import ./units { common_scale, whole_at_common_scale }

// Every sum can be counted in some unit, so claims about such units leave no sum out.
pub spec fn Sum.common_scale(self) -> Int {
  claim @is_whole_at(result)

  weights = @weights.entry_list().map(entry => entry.value)
  prove every at in 0..weights.size { is_whole_at(weights[at], common_scale(weights)) } by {
    whole_at_common_scale(weights, at)
  }

  common_scale(weights)
}

proof fn answer_is_stored(sum: Sum, probe: Probe<Int>, key: List<Int>) {
  require is_permutation(key, probe.cell), parity(probe.cell) == 0 or is_ascending(key)
  claim sum.answer(probe) == parity(probe.cell) * sum.units_on(key, probe.scale)

  prove every entry in sum.weights.entry_list() {
    sign_between<Int>(entry.key, probe.cell)
      == if entry.key == key { parity(probe.cell) } else { 0 }
  } by {
    sign_from_ascending(entry.key, probe.cell, key)
  }
}
