// Weighted sums of cells whose vertices are numbers. This is the algebra beneath a chain, and is
// the same for every type of vertex.
part proofs/sum_lemmas

import ./cells { is_below }
import ./fraction { Fraction }
import ./proofs/alternating { sign_after_sorting, sign_between }
import ./proofs/incidence { incidence, over_faces }
import ./proofs/parity { is_ascending }
import ./proofs/units {
  has_units, is_whole_at, units, units_of_scaled, units_of_signed, units_of_sum, units_of_zero,
}

pub type Sum {
  pub readonly weights: Map<List<Int>, Fraction>,
  widest: Size,  // No cell has more vertices than this.
}
  // A cell that cancels out is gone.
  claim every _, weight in @weights { weight.top() != 0 }
  // A cell has one key, whatever order its vertices came in, and none repeats a vertex.
  claim every cell, _ in @weights { is_ascending(cell) }

pub fn Sum.zero() -> Sum { Sum { weights: Map(), widest: 0 } }

pub fn Sum.is_zero(self) -> Bool { @weights.is_empty() }

// The cells use at most this many different vertices.
pub fn Sum.vertex_bound(self) -> Int { @weights.size * @widest }

// The weight of a cell, in the orientation that its vertices are given in.
pub fn Sum.weight(self, vertices: [Int]) -> Fraction {
  claim every probe: Probe<Int> {
    if probe.cell == vertices and @is_whole_at(probe.scale) {
      has_units(result, probe.scale, @answer(probe))
    }
  }

  (sign, key) = (cells.orientation(vertices), cells.ascending(vertices))
  weight = if sign != 0 and @weights.get(key) is some(stored) {
    stored.times_sign(sign)
  } else {
    Fraction(0)
  }

  prove every probe: Probe<Int> {
    if probe.cell == vertices and @is_whole_at(probe.scale) {
      has_units(weight, probe.scale, @answer(probe))
    }
  } by {
    answer_is_stored(self, probe, key)
    if sign != 0 and @weights.get(key) is some(stored) {
      units_of_signed(stored, sign, weight, probe.scale)
    } else {
      units_of_zero(weight, probe.scale)
    }
  }

  weight
}

// Adds a cell whose vertices are in any order.
pub fn Sum.add_cell(edit self, vertices: [Int], weight: Fraction) {
  claim every limit: Int {
    if (old self).is_below(limit) and is_below(vertices, limit) { @is_below(limit) }
  }

  claim every probe: Probe<Int> {
    if (old self).is_whole_at(probe.scale) and is_whole_at(weight, probe.scale) {
      @is_whole_at(probe.scale)
        and @answer(probe) == (old self).answer(probe) + probe.share(vertices, weight)
    }
  }

  (sign, key) = (cells.orientation(vertices), cells.ascending(vertices))
  prove every probe: Probe<Int> {
    sign_between(vertices, probe.cell) == sign * sign_between(key, probe.cell)
  } by {
    sign_after_sorting(vertices, key, probe.cell)
  }

  if sign == 0 { return }
  signed = weight.times_sign(sign)
  prove every probe: Probe<Int> {
    if is_whole_at(weight, probe.scale) {
      has_units(signed, probe.scale, sign * units(weight, probe.scale))
    }
  } by {
    units_of_signed(weight, sign, signed, probe.scale)
  }

  @add_ascending(key, signed)
}

fn Sum.add_ascending(edit self, take cell: List<Int>, weight: Fraction) {
  proved require is_ascending(cell)
  claim every limit: Int {
    if (old self).is_below(limit) and is_below(cell, limit) { @is_below(limit) }
  }

  claim every probe: Probe<Int> {
    if (old self).is_whole_at(probe.scale) and is_whole_at(weight, probe.scale) {
      @is_whole_at(probe.scale)
        and @answer(probe) == (old self).answer(probe) + probe.share(old cell, weight)
    }
  }

  @widest = max(@widest, cell.size)
  total = if @weights.get(cell) is some(held) { held.add(weight) } else { weight }
  prove every probe: Probe<Int> {
    if @is_whole_at(probe.scale) and is_whole_at(weight, probe.scale) {
      is_whole_at(total, probe.scale)
        and units(total, probe.scale) == @units_on(cell, probe.scale) + units(weight, probe.scale)
        and (total.top() != 0 or units(total, probe.scale) == 0)
    }
  } by {
    if @weights.get(cell) is some(held) { units_of_sum(held, weight, total, probe.scale) }
    units_of_zero(total, probe.scale)
  }

  if total.is_zero() { @weights.swap_remove(cell) } else { @weights.put(cell, total) }
}

pub fn Sum.scale(self, factor: Fraction) -> Sum {
  claim every limit: Int {
    if @is_below(limit) { result.is_below(limit) }
  }

  claim every probe: Probe<Int> {
    if @is_whole_at(probe.scale) {
      finer = probe.finer(factor.bottom())
      result.is_whole_at(finer.scale) and result.answer(finer) == factor.top() * @answer(probe)
    }
  }

  var scaled = Sum.zero()
  for at in 0..@weights.size {
    invariant every probe: Probe<Int> {
      if @is_whole_at(probe.scale) {
        finer = probe.finer(factor.bottom())
        done = @weights.entry_list()[..at].sum(entry => probe.share(entry.key, entry.value))
        scaled.is_whole_at(finer.scale) and scaled.answer(finer) == factor.top() * done
      }
    }

    (cell, weight) = (@weights.key_at(at), @weights.value_at(at))
    product = weight.mul(factor)
    prove every probe: Probe<Int> {
      if is_whole_at(weight, probe.scale) {
        has_units(product, probe.scale * factor.bottom(), factor.top() * units(weight, probe.scale))
      }
    } by {
      units_of_scaled(weight, factor, product, probe.scale)
    }

    // The invariant's proof is slow without this.
    prove every probe: Probe<Int> {
      if is_whole_at(weight, probe.scale) {
        probe.finer(factor.bottom()).share(cell, product)
          == factor.top() * probe.share(cell, weight)
      }
    }

    scaled.add_ascending(copy cell, product)
  }

  scaled
}

pub fn Sum.boundary(self) -> Sum {
  claim result.is_boundary_of(self)
  claim every limit: Int {
    if @is_below(limit) { result.is_below(limit) }
  }

  var boundary = Sum.zero()
  for at in 0..@weights.size {
    invariant every probe: Probe<Int> {
      if @is_whole_at(probe.scale) {
        done =
          @weights.entry_list()[..at].sum(entry => probe.boundary_share(entry.key, entry.value))
        boundary.is_whole_at(probe.scale) and boundary.answer(probe) == done
      }
    }

    boundary.add_faces(@weights.key_at(at), @weights.value_at(at))
  }

  boundary
}

fn Sum.add_faces(edit self, cell: [Int], weight: Fraction) {
  proved require is_ascending(cell)
  claim every limit: Int {
    if (old self).is_below(limit) and is_below(cell, limit) { @is_below(limit) }
  }

  claim every probe: Probe<Int> {
    if (old self).is_whole_at(probe.scale) and is_whole_at(weight, probe.scale) {
      @is_whole_at(probe.scale)
        and @answer(probe) == (old self).answer(probe) + probe.boundary_share(cell, weight)
    }
  }

  for opposite in 0..cells.face_count(cell) {
    invariant every probe: Probe<Int> {
      if (old self).is_whole_at(probe.scale) and is_whole_at(weight, probe.scale) {
        added = units(weight, probe.scale)
          * over_faces(cell, opposite, each => sign_between(each, probe.cell))
        @is_whole_at(probe.scale) and @answer(probe) == (old self).answer(probe) + added
      }
    }

    sign = cells.face_sign(opposite)
    signed = weight.times_sign(sign)
    prove every probe: Probe<Int> {
      if is_whole_at(weight, probe.scale) {
        is_whole_at(signed, probe.scale)
          and units(signed, probe.scale) == sign * units(weight, probe.scale)
      }
    }

    @add_ascending(cells.face(cell, opposite), signed)
  }
}

// The claims above are written in terms of these definitions.

pub spec fn Sum.is_below(self, limit: Int) -> Bool {
  every cell, _ in @weights { is_below(cell, limit) }
}

// A question about a sum: what weight does `cell` have in this orientation, in units of 1/scale?
pub spec data Probe<V: Key> { cell: List<V>, scale: Int }

// The same question, in units that are `times` as small.
pub spec fn Probe.finer(self, times: Int) -> Probe<V> { Probe { ..self, scale: @scale * times } }

// What one weighted cell adds to the answer.
pub spec fn Probe.share(self, cell: [V], weight: Fraction) -> Int {
  units(weight, @scale) * sign_between(cell, @cell)
}

// What its boundary adds.
spec fn Probe.boundary_share(self, cell: [V], weight: Fraction) -> Int {
  units(weight, @scale) * incidence(cell, @cell)
}

pub spec fn Sum.answer(self, probe: Probe<Int>) -> Int {
  @weights.entry_list().sum(entry => probe.share(entry.key, entry.value))
}

pub spec fn Sum.boundary_answer(self, probe: Probe<Int>) -> Int {
  @weights.entry_list().sum(entry => probe.boundary_share(entry.key, entry.value))
}

pub spec fn Sum.is_whole_at(self, scale: Int) -> Bool {
  scale > 0 and every _, weight in @weights { is_whole_at(weight, scale) }
}

spec fn Sum.units_on(self, cell: List<Int>, scale: Int) -> Int {
  if @weights.get(cell) is some(weight) { units(weight, scale) } else { 0 }
}

// Each face's weight is the signed total of the cells that it borders.
pub spec fn Sum.is_boundary_of(self, whole: Sum) -> Bool {
  every probe: Probe<Int> {
    if whole.is_whole_at(probe.scale) {
      @is_whole_at(probe.scale) and @answer(probe) == whole.boundary_answer(probe)
    }
  }
}
