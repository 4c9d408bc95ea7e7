// Why the boundary of a boundary has no cells.
part of sums

import ./incidence { faces_of_faces_cancel }
import ./units { common_scale, whole_at_common_scale }

// If any cell were left, a probe for it would find both its weight and zero.
pub proof fn second_boundary_is_zero(sum: Sum, once: Sum, twice: Sum) {
  require once.is_boundary_of(sum), twice.is_boundary_of(once)
  claim twice.is_zero()

  weights = sum.weights.entry_list().map(entry => entry.value)
  scale = common_scale(weights)
  prove every at in 0..weights.size { is_whole_at(weights[at], scale) } by {
    whole_at_common_scale(weights, at)
  }

  if twice.weights.entry_list().first() is some(left) {
    probe = Probe { cell: left.key, depth: 0, scale }
    answer_is_weight(twice, left.key, scale)
    nothing_at_depth_two(sum, probe.deeper().deeper())

    // A probe of the second boundary is a probe of the sum, two levels deeper.
    prove twice.answer(probe) == 0
    units_of_zero(left.value, scale)
  }
}

proof fn answer_is_weight(sum: Sum, cell: List<Int>, scale: Int) {
  claim sum.answer(Probe { cell, depth: 0, scale }) == sum.units_on(cell, scale)
}

proof fn nothing_at_depth_two(sum: Sum, probe: Probe) {
  require probe.depth == 2
  claim sum.answer(probe) == 0

  prove every entry in sum.weights.entry_list() { probe.share(entry.key, entry.value) == 0 } by {
    faces_of_faces_cancel(entry.key, probe.cell)
  }
}
