// Laws about several calls, each as a function that makes them. Nothing imports this module. It's
// only here for its proofs, which are for vertices of type Int and of type Text.
import ./alternating { AnyCell }
import ../cell_set {
  CellSet, Filling, Holes, Splitting, is_patch, is_split, refusal_leaves_no_patch, splits_agree,
}
import ../chain { Chain }
import ./formal_sums { weight_in }
import ./merges { moving_keeps_boundary }
import ../fraction { Fraction }
import ../measurement { Measurement }
import ./parity { swap_flips, swapped }
import ./stokes { second_boundary_cancels }
import ./units { Unit }

// The boundary of a boundary is exactly zero.
fn boundary_of_boundary<V: Key + Copy + Owned>(chain: Chain<V>) -> Chain<V> {
  claim result.is_zero()

  once = chain.boundary()
  twice = once.boundary()
  spec unit = Unit { scale: chain.sum.common_scale() }
  prove every part: AnyCell<V> { weight_in(twice.pieces(unit.scale), part.vertices) == 0 } by {
    second_boundary_cancels(chain.pieces(unit.scale), once.pieces(unit.scale), part.vertices)
  }

  twice
}

// Swapping any two of a cell's vertices flips the sign of its weight, in every chain.
fn weights_around_swap<V: Key + Copy + Owned>(
  chain: Chain<V>,
  cell: [V],
  i: Int,
  j: Int,
) -> (Fraction, Fraction) {
  require 0 <= i < j < cell.size
  claim result.1.top() == -result.0.top() and result.1.bottom() == result.0.bottom()

  var reversed = copy cell
  reversed.swap(i, j)
  weights = (chain.weight(cell), chain.weight(reversed))
  proof if chain.numbering.find(cell) is some(before)
      and chain.numbering.find(reversed) is some(after) {
    prove after == swapped(before, i, j)
    swap_flips(before, i, j)
    prove is_permutation(after, before)
    prove after.sorted() == before.sorted()
  }

  weights
}

// Merging vertices and then taking the boundary gives the same as taking the boundary and then
// merging.
fn merges_around_boundary<V: Key + Copy + Owned, W: Key + Copy + Owned>(
  chain: Chain<V>,
  image: fn(V) -> W,
) -> Bool {
  claim result

  (border, merged) = (chain.boundary(), chain.map_vertices(image))
  (merged_first, merged_last) = (merged.boundary(), border.map_vertices(image))
  spec unit = Unit { scale: chain.sum.common_scale() }
  spec scale = unit.scale
  prove every face: AnyCell<W> {
    weight_in(merged_first.pieces(scale), face.vertices)
      == weight_in(merged_last.pieces(scale), face.vertices)
  } by {
    moving_keeps_boundary(
      chain.pieces(scale),
      border.pieces(scale),
      merged.pieces(scale),
      image,
      face.vertices,
    )
  }

  merged_first == merged_last
}

// A border that the listed cells can fill is never refused.
fn fill_with_known_patch<V: Key + Copy + Owned>(
  available: [List<V>],
  border: Chain<V>,
  _patch: Chain<V>,
) -> Filling<V> {
  claim if is_patch(_patch, border, available) { result is :patch(_) }

  filling = CellSet.of(available).fill(border)
  proof if filling is :hole(measurement) | :not_closed(measurement) {
    refusal_leaves_no_patch(measurement, _patch, border, available)
  }

  filling
}

// Whatever weights and patch add up to a border, `split` returns those weights and no others.
fn split_with_known_weights<V: Key + Copy + Owned>(
  holes: Holes<V>,
  border: Chain<V>,
  _weights: [Fraction],
  _patch: Chain<V>,
) -> Splitting<V> {
  claim every at in 0..holes.list.size {
    if result is :split(weights, _)
        and is_split(_weights, _patch, border, holes.list, holes.set.given.cells) {
      weights[at].equals(_weights[at].top(), _weights[at].bottom())
    }
  } by {
    if result is :split(weights, patch)
        and is_split(_weights, _patch, border, holes.list, holes.set.given.cells) {
      splits_agree(holes, border, weights, patch, _weights, _patch, at)
    }
  }

  holes.split(border)
}

// A generic function is proved for the types and closures that it's called with, so the rest of
// this file makes every call. A chain has finitely many vertices, so a Map can stand for any merge.
pub data Inputs<V: Key + Copy + Owned> {
  chain: Chain<V>,
  other: Chain<V>,
  cell: List<V>,
  swap: (Int, Int),
  weight: Fraction,
  images: Map<V, V>,
  available: List<List<V>>,
  dimension: Int,
  weights: List<Fraction>,
}

pub fn laws_for_numbers(inputs: Inputs<Int>) { make_every_call(inputs) }

pub fn laws_for_names(inputs: Inputs<Text>) { make_every_call(inputs) }

fn make_every_call<V: Key + Copy + Owned>(inputs: Inputs<V>) {
  Inputs { chain, other, cell, swap: (i, j), weight, images, available, dimension, weights } =
    inputs
  _ = boundary_of_boundary(chain)
  if 0 <= i < j < cell.size { _ = weights_around_swap(chain, cell, i, j) }
  _ = merges_around_boundary<V, V>(chain, vertex => images.get(vertex) else vertex)
  _ = fill_with_known_patch(available, chain, other)
  _ = split_with_known_weights(CellSet.of(available).holes(dimension), chain, weights, other)

  _ = Chain.cell(cell, weight).sub(Chain.ring(cell))
  var measurement = Measurement<V>.zero()
  measurement.set(cell, weight)
  _ = measurement.terms()
}
