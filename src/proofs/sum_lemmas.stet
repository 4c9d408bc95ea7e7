// Why a cell's weight can be looked up by one key, and a unit to count any sum in.
part of sums

import ./alternating { sign_from_ascending }
import ./parity { parity }
import ./units { common_scale, whole_at_common_scale, whole_at_multiple }

// Every sum can be counted in some unit, so claims about such units leave no sum out.
pub spec fn Sum.common_scale(self) -> Int {
  claim @is_whole_at(result)

  weights = @weights.entry_list().map(entry => entry.value)
  prove every at in 0..weights.size { is_whole_at(weights[at], common_scale(weights)) } by {
    whole_at_common_scale(weights, at)
  }

  common_scale(weights)
}

// So several sums can be counted in one unit, by multiplying their scales.
pub proof fn Sum.whole_at_multiple(self, scale: Int, times: Int) {
  require @is_whole_at(scale), times > 0
  claim @is_whole_at(scale * times)

  prove every _, weight in @weights { is_whole_at(weight, scale * times) } by {
    whole_at_multiple(weight, scale, times)
  }
}

pub proof fn answer_is_stored(sum: Sum, probe: Probe<Int>, key: List<Int>) {
  require is_permutation(key, probe.cell), parity(probe.cell) == 0 or is_ascending(key)
  claim sum.answer(probe) == parity(probe.cell) * sum.units_on(key, probe.scale)

  prove every entry in sum.weights.entry_list() {
    sign_between<Int>(entry.key, probe.cell)
      == if entry.key == key { parity(probe.cell) } else { 0 }
  } by {
    sign_from_ascending(entry.key, probe.cell, key)
  }
}
