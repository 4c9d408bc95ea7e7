// Laws about several calls, each as a function that makes them. Nothing imports this module. It's
// only here for its proofs, which are for vertices of type Int and of type Text.
import ./alternating { AnyCell }
import ./chain { Chain }
import ./formal_sums { weight_in }
import ./fraction { Fraction }
import ./parity { swap_flips, swapped }
import ./stokes { second_boundary_cancels }
import ./units { Unit }

// The boundary of a boundary is exactly zero.
fn boundary_of_boundary<V: Key + Copy + Owned>(chain: Chain<V>) -> Chain<V> {
  claim result.is_zero()

  once = chain.boundary()
  twice = once.boundary()
  spec unit = Unit { scale: chain.sum.common_scale() }
  prove once.is_whole_at(unit.scale) and twice.is_whole_at(unit.scale)
  prove every part: AnyCell<V> { weight_in(twice.pieces(unit.scale), part.vertices) == 0 } by {
    second_boundary_cancels(chain.pieces(unit.scale), once.pieces(unit.scale), part.vertices)
  }

  twice
}

// Swapping any two of a cell's vertices flips the sign of its weight, in every chain.
fn weights_around_swap<V: Key + Copy + Owned>(
  chain: Chain<V>,
  cell: [V],
  i: Int,
  j: Int,
) -> (Fraction, Fraction) {
  require 0 <= i < j < cell.size
  claim result.1.top() == -result.0.top() and result.1.bottom() == result.0.bottom()

  var reversed = copy cell
  reversed.swap(i, j)
  weights = (chain.weight(cell), chain.weight(reversed))
  proof if chain.numbering.find(cell) is some(before)
      and chain.numbering.find(reversed) is some(after) {
    prove after == swapped(before, i, j)
    swap_flips(before, i, j)
    prove is_permutation(after, before)
    prove after.sorted() == before.sorted()
  }

  weights
}

// A generic function is proved for the types that it's called with.
pub fn laws_for_numbers(chain: Chain<Int>, cell: [Int], i: Int, j: Int) {
  _ = boundary_of_boundary(chain)
  if 0 <= i < j < cell.size { _ = weights_around_swap(chain, cell, i, j) }
}

pub fn laws_for_names(chain: Chain<Text>, cell: [Text], i: Int, j: Int) {
  _ = boundary_of_boundary(chain)
  if 0 <= i < j < cell.size { _ = weights_around_swap(chain, cell, i, j) }
}
