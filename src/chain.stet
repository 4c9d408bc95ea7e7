// Weighted sums of oriented cells over the caller's own vertices.
part proofs/chain_lemmas

import ./fraction { Fraction }
import ./numbering { Numbering }
import ./sums { Probe, Sum }
import ./proofs/formal_sums { Piece, dot, same_weights, weight_in }
import ./proofs/merges { moved }
import ./proofs/reduced_sums { compare_one_way, is_part_of, is_reduced }
import ./proofs/stokes { boundary_weight, is_boundary }
import ./proofs/units {
  Unit, has_units, is_whole_at, units, units_of_equal, units_of_product, units_of_signed,
  units_of_sum,
}

pub type Chain<V: Key + Copy + Owned> {
  internal readonly numbering: Numbering<V>,
  internal readonly sum: Sum,
}
  // Every number in the sum is one that the numbering gave out.
  claim @sum.is_below(@numbering.count())

// One cell of a chain, and its weight there.
pub data Term<V> { cell: List<V>, weight: Fraction }

// Chains are equal if they give each cell the same weight, however they were built.
pub Chain<V> is Equal {
  fn equals(self, other: Self) -> Bool {
    claim every unit: Unit {
      if @is_whole_at(unit.scale) and other.is_whole_at(unit.scale) {
        result == same_weights(@pieces(unit.scale), other.pieces(unit.scale))
      }
    } by {
      // Neither chain stores a cell twice, so equal sizes leave `other` no room for another.
      pieces_are_reduced(other, unit.scale)
      pieces_are_reduced(self, unit.scale)
      compare_one_way(@pieces(unit.scale), other.pieces(unit.scale))
    }

    @size() == other.size() and @is_part_of(other)
  }
}

fn Chain.is_part_of(self, other: Chain<V>) -> Bool {
  claim every unit: Unit {
    if @is_whole_at(unit.scale) and other.is_whole_at(unit.scale) {
      result == is_part_of(@pieces(unit.scale), other.pieces(unit.scale))
    }
  }

  for at in 0..@size() {
    if not other.has_weight(@cell_at(at), @weight_at(at)) { return false }
  }

  true
}

// This compares by value, since `==` on fractions relies on lowest terms, which aren't proved.
fn Chain.has_weight(self, cell: [V], weight: Fraction) -> Bool {
  claim every unit: Unit {
    if @is_whole_at(unit.scale) and is_whole_at(weight, unit.scale) {
      result == (weight_in(@pieces(unit.scale), cell) == units(weight, unit.scale))
    }
  }

  held = @weight(cell)
  prove every unit: Unit {
    if @is_whole_at(unit.scale) and is_whole_at(weight, unit.scale) {
      held.equals(weight.top(), weight.bottom())
        == (units(held, unit.scale) == units(weight, unit.scale))
    }
  } by {
    units_of_equal(held, weight, unit.scale)
  }

  held.compare(weight) == 0
}

// Prints as "[a, b] + 1/2 [b, c]", or as "0".
Chain<V: Key + Copy + Owned + Shown> is Shown {
  fn text(self) -> Text {
    if @is_zero() { return "0" }
    var text = ""
    for term in @terms() {
      is_negative = term.weight.sign() < 0
      if not text.is_empty() {
        text.add(if is_negative { " - " } else { " + " })
      } else if is_negative {
        text.add("-")
      }

      amount = if is_negative { term.weight.neg() } else { term.weight }
      if amount != Fraction(1) { text.add("{amount} ") }
      text.add("[{term.cell.map(vertex => "{vertex}").join(", ")}]")
    }

    text
  }
}

pub fn Chain.zero() -> Chain<V> {
  claim every probe: Probe<V> {
    if probe.scale > 0 { result.answers(probe, 0) }
  }

  Chain { numbering: Numbering<V>.new(), sum: Sum.zero() }
}

// A single cell: a vertex, an edge from its first vertex to its second, a triangle, a tetrahedron
// and so on. Swapping two vertices flips its sign, and a cell that repeats a vertex is zero.
pub fn Chain.cell(vertices: [V], weight: Fraction = Fraction(1)) -> Chain<V> {
  require not vertices.is_empty()
  claim every probe: Probe<V> {
    if probe.scale > 0 and is_whole_at(weight, probe.scale) {
      result.answers(probe, probe.share(vertices, weight))
    }
  }

  var chain = Chain<V>.zero()
  chain.add_cell(vertices, weight)
  chain
}

// The edges from each vertex to the next.
pub fn Chain.path(vertices: [V]) -> Chain<V> {
  claim every probe: Probe<V> {
    if probe.scale > 0 {
      result.answers(probe, probe.scale * crossings(vertices, probe.cell))
    }
  }

  var path = Chain<V>.zero()
  for end in 1..vertices.size { path.add_edge(vertices[end - 1..=end]) }

  path
}

// The edges from each vertex to the next, and from the last back to the first.
pub fn Chain.ring(vertices: [V]) -> Chain<V> {
  claim result.is_ring(vertices)

  var ring = Chain<V>.path(vertices)
  if not vertices.is_empty() { ring.add_edge([vertices[vertices.size - 1], vertices[0]]) }
  ring
}

fn Chain.add_edge(edit self, ends: [V]) {
  claim every probe: Probe<V> {
    if (old self).is_whole_at(probe.scale) {
      @answers(probe, (old self).answer(probe) + probe.scale * sign_between(ends, probe.cell))
    }
  }

  one = Fraction(1)
  prove every probe: Probe<V> { has_units(one, probe.scale, probe.scale) }

  @add_cell(ends, one)
}

// Adds to the weight of one cell, in place.
pub fn Chain.add_cell(edit self, vertices: [V], weight: Fraction = Fraction(1)) {
  require not vertices.is_empty()
  claim @is_one_cell_more(old self, vertices, weight)

  @forget_unused_vertices()
  @number_and_add(vertices, weight)
}

fn Chain.number_and_add(edit self, vertices: [V], weight: Fraction) {
  claim @is_one_cell_more(old self, vertices, weight)

  spec before = self
  numbers = @numbering.assign(vertices)
  @sum.add_cell(numbers, weight)
  prove every probe: Probe<V> {
    if before.is_whole_at(probe.scale) and is_whole_at(weight, probe.scale) {
      @answers(probe, before.answer(probe) + probe.share(vertices, weight))
    }
  } by {
    answer_by_numbers(before, @numbering, probe)
    answer_by_numbers(self, @numbering, probe)
    @numbering.keeps_signs(numbers, probe.cell)
  }
}

// Vertices keep their numbers when their cells cancel out. Once most are unused, this numbers the
// rest again, so that a chain which keeps changing only needs memory for what it holds now.
fn Chain.forget_unused_vertices(edit self) {
  claim every probe: Probe<V> {
    if (old self).is_whole_at(probe.scale) { @answers(probe, (old self).answer(probe)) }
  }

  if @numbering.count() <= 2 * @sum.vertex_bound() { return }
  var renumbered = Chain<V>.zero()
  for at in 0..@size() {
    invariant every probe: Probe<V> {
      if @is_whole_at(probe.scale) { renumbered.answers(probe, @answer_of_first(at, probe)) }
    }

    renumbered.number_and_add(@cell_at(at), @weight_at(at))
  }

  self = renumbered
}

// Adds another chain in place, in time that depends on that chain's size and not on this one's.
pub fn Chain.add_chain(edit self, other: Chain<V>) {
  claim every probe: Probe<V> {
    if (old self).is_whole_at(probe.scale) and other.is_whole_at(probe.scale) {
      @answers(probe, (old self).answer(probe) + other.answer(probe))
    }
  }

  for at in 0..other.size() {
    invariant every probe: Probe<V> {
      if (old self).is_whole_at(probe.scale) and other.is_whole_at(probe.scale) {
        @answers(probe, (old self).answer(probe) + other.answer_of_first(at, probe))
      }
    }

    @add_cell(other.cell_at(at), other.weight_at(at))
  }
}

// Adds another chain times `factor`, in place.
internal fn Chain.add_multiple(edit self, other: Chain<V>, factor: Fraction) {
  claim every probe: Probe<V> {
    fine = probe.finer(probe.scale)
    if (old self).is_whole_at(fine.scale)
        and other.is_whole_at(probe.scale)
        and is_whole_at(factor, probe.scale) {
      @answers(fine, (old self).answer(fine) + units(factor, probe.scale) * other.answer(probe))
    }
  }

  if factor.is_zero() { return }

  for at in 0..other.size() {
    invariant every probe: Probe<V> {
      fine = probe.finer(probe.scale)
      if (old self).is_whole_at(fine.scale)
          and other.is_whole_at(probe.scale)
          and is_whole_at(factor, probe.scale) {
        @answers(
          fine,
          (old self).answer(fine) + units(factor, probe.scale) * other.answer_of_first(at, probe),
        )
      }
    }

    @add_scaled_cell(other.cell_at(at), other.weight_at(at), factor)
  }
}

// Adds one cell with its weight times `factor`, in place.
fn Chain.add_scaled_cell(edit self, vertices: [V], weight: Fraction, factor: Fraction) {
  claim every probe: Probe<V> {
    fine = probe.finer(probe.scale)
    if (old self).is_whole_at(fine.scale)
        and is_whole_at(weight, probe.scale)
        and is_whole_at(factor, probe.scale) {
      @answers(
        fine,
        (old self).answer(fine) + units(factor, probe.scale) * probe.share(vertices, weight),
      )
    }
  } by {
    units_of_product(weight, factor, weight.mul(factor), probe.scale)
  }

  @add_cell(vertices, weight.mul(factor))
}

// Returns the sum. To add up many chains, use `add_chain`, which doesn't copy.
pub fn Chain.add(self, other: Chain<V>) -> Chain<V> {
  claim every probe: Probe<V> {
    if @is_whole_at(probe.scale) and other.is_whole_at(probe.scale) {
      result.answers(probe, @answer(probe) + other.answer(probe))
    }
  }

  var total = copy self
  total.add_chain(other)
  total
}

pub fn Chain.sub(self, other: Chain<V>) -> Chain<V> {
  claim every probe: Probe<V> {
    if @is_whole_at(probe.scale) and other.is_whole_at(probe.scale) {
      result.answers(probe, @answer(probe) - other.answer(probe))
    }
  }

  @add(other.neg())
}

// Returns the chain with every cell reversed.
pub fn Chain.neg(self) -> Chain<V> {
  claim every probe: Probe<V> {
    if @is_whole_at(probe.scale) { result.answers(probe, -@answer(probe)) }
  }

  @scale(Fraction(-1))
}

// Returns the chain with every weight multiplied by `factor`.
pub fn Chain.scale(self, factor: Fraction) -> Chain<V> {
  claim every probe: Probe<V> {
    if @is_whole_at(probe.scale) {
      result.answers(probe.finer(factor.bottom()), factor.top() * @answer(probe))
    }
  } by {
    answer_by_numbers(self, @numbering, probe)
    answer_by_numbers(result, @numbering, probe.finer(factor.bottom()))
  }

  Chain { numbering: @numbering, sum: @sum.scale(factor) }
}

// Replaces each vertex with its image, which merges the vertices that share one. Cells that land on
// each other add up, and a cell that collapses is dropped. `image` is called once for each vertex.
pub fn Chain.map_vertices<V: Key + Copy + Owned, W: Key + Copy + Owned, E>(
  self,
  image: fn(V) -> W fails E,
) -> Chain<W> fails E {
  claim every unit: Unit {
    if succeeds and @is_whole_at(unit.scale) {
      result.is_whole_at(unit.scale)
        and same_weights(result.pieces(unit.scale), moved(@pieces(unit.scale), image))
    }
  }

  var mapped = Chain<W>.zero(), images = Map<Int, W>()
  for at in 0..@size() {
    invariant @are_images(images, image)
    invariant every probe: Probe<W> {
      if @is_whole_at(probe.scale) {
        mapped.answers(probe, weight_in(moved(@pieces(probe.scale), image)[..at], probe.cell))
      }
    }

    cell = @sum.weights.key_at(at)
    var vertices = List<W>()
    for corner, number in cell {
      invariant identical(vertices, @numbering.named(cell)[..corner].map(image))

      vertices.push(images.get_or_insert_by(number, () => image(@numbering.vertex(number))))
    }

    mapped.add_cell(vertices, @weight_at(at))
  }

  prove every unit: Unit {
    if @is_whole_at(unit.scale) {
      mapped.is_whole_at(unit.scale)
        and same_weights(mapped.pieces(unit.scale), moved(@pieces(unit.scale), image))
    }
  } by {
    all_answers(mapped, moved(@pieces(unit.scale), image), unit.scale)
  }

  mapped
}

// The number of cells whose weight isn't zero.
pub fn Chain.size(self) -> Int {
  claim every unit: Unit { result == @pieces(unit.scale).size }

  @sum.weights.size
}

pub fn Chain.is_zero(self) -> Bool {
  claim every unit: Unit {
    if @is_whole_at(unit.scale) { result == same_weights(@pieces(unit.scale), []) }
  } by {
    pieces_are_reduced(self, unit.scale)
    compare_one_way(@pieces(unit.scale), [])
  }

  @sum.is_zero()
}

// The weight of a cell in the orientation given, which is zero if the chain doesn't have the cell.
pub fn Chain.weight(self, vertices: [V]) -> Fraction {
  claim every unit: Unit {
    if @is_whole_at(unit.scale) {
      has_units(result, unit.scale, weight_in(@pieces(unit.scale), vertices))
    }
  } by {
    probe = Probe { cell: vertices, scale: unit.scale }
    answer_by_numbers(self, @numbering, probe)
    unknown_vertex_has_no_weight(self, probe)
  }

  @sum.weight(@numbering.find(vertices) else return Fraction(0))
}

// Lists the cells in no particular order. Each is oriented so that its weight is positive, apart
// from a lone vertex, which can't be reversed. So a flow's edges point the way that it runs.
pub fn Chain.terms(self) -> List<Term<V>> {
  // The terms add up to the chain, and there are no more of them than it has cells.
  claim result.size == @size()
  claim every probe: Probe<V> {
    if @is_whole_at(probe.scale) {
      result.all(term => is_whole_at(term.weight, probe.scale))
        and result.sum(term => probe.share(term.cell, term.weight)) == @answer(probe)
    }
  }

  var terms = List<Term<V>>()
  terms.reserve(@size())
  for at in 0..@size() {
    invariant every probe: Probe<V> {
      if @is_whole_at(probe.scale) {
        terms.all(term => is_whole_at(term.weight, probe.scale))
          and terms.sum(term => probe.share(term.cell, term.weight)) == @answer_of_first(at, probe)
      }
    }

    terms.push(forward_term(@cell_at(at), @weight_at(at)))
  }

  terms
}

fn forward_term<V: Key + Copy + Owned>(take cell: List<V>, weight: Fraction) -> Term<V> {
  claim every probe: Probe<V> {
    if is_whole_at(weight, probe.scale) {
      is_whole_at(result.weight, probe.scale)
        and probe.share(result.cell, result.weight) == probe.share(old cell, weight)
    }
  }

  if weight.sign() > 0 or cell.size < 2 { return Term { cell, weight } }
  cell.swap(cell.size - 2, cell.size - 1)
  flipped = weight.neg()
  prove every probe: Probe<V> {
    if is_whole_at(weight, probe.scale) {
      is_whole_at(flipped, probe.scale)
        and probe.share(cell, flipped) == probe.share(old cell, weight)
    }
  } by {
    sign_flips(old cell, probe.cell, cell.size - 2, cell.size - 1)
    units_of_signed(weight, -1, flipped, probe.scale)
  }

  Term { cell, weight: flipped }
}

// An edge's boundary is its end minus its start, a triangle's is the ring of its edges, and so on.
// A vertex has none. For a flow, it's the amount that each vertex gains.
pub fn Chain.boundary(self) -> Chain<V> {
  claim result.sum.is_boundary_of(@sum) and identical(result.numbering, @numbering)
  claim every unit: Unit {
    if @is_whole_at(unit.scale) {
      result.is_whole_at(unit.scale) and is_boundary(result.pieces(unit.scale), @pieces(unit.scale))
    }
  } by {
    boundary_by_vertices(result, self, unit.scale)
  }

  Chain { numbering: @numbering, sum: @sum.boundary() }
}

// Whether the boundary is zero, as it is for a loop, a watertight surface or a balanced flow.
pub fn Chain.is_closed(self) -> Bool {
  claim every unit: Unit {
    if @is_whole_at(unit.scale) { result == is_boundary([], @pieces(unit.scale)) }
  }

  @boundary().is_zero()
}

// Multiplies the two chains' weights cell by cell, and adds up the products.
internal fn Chain.dot(self, other: Chain<V>) -> Fraction {
  claim every unit: Unit {
    if @is_whole_at(unit.scale) and other.is_whole_at(unit.scale) {
      has_units(result, unit.scale * unit.scale, dot(@pieces(unit.scale), other.pieces(unit.scale)))
    }
  }

  var total = Fraction(0)
  for at in 0..@size() {
    invariant every unit: Unit {
      if @is_whole_at(unit.scale) and other.is_whole_at(unit.scale) {
        has_units(
          total,
          unit.scale * unit.scale,
          dot(@pieces(unit.scale)[..at], other.pieces(unit.scale)),
        )
      }
    }

    total = plus_product(total, @weight_at(at), other.weight(@cell_at(at)))
  }

  total
}

// Returns `total + left * right`.
fn plus_product(total: Fraction, left: Fraction, right: Fraction) -> Fraction {
  claim every unit: Unit {
    (scale, square) = (unit.scale, unit.scale * unit.scale)
    if is_whole_at(total, square) and is_whole_at(left, scale) and is_whole_at(right, scale) {
      has_units(result, square, units(total, square) + units(left, scale) * units(right, scale))
    }
  } by {
    units_of_product(left, right, left.mul(right), unit.scale)
    units_of_sum(total, left.mul(right), result, unit.scale * unit.scale)
  }

  total.add(left.mul(right))
}

internal fn Chain.from_sum(take numbering: Numbering<V>, take sum: Sum) -> Chain<V> {
  proved require sum.is_below(numbering.count())

  Chain { numbering, sum }
}

internal fn Chain.cell_at(self, at: Int) -> List<V> {
  claim 0 <= at < @size() and identical(result, @numbering.named(@sum.weights.entry_list()[at].key))

  @numbering.vertices_of(@sum.weights.key_at(at))
}

fn Chain.weight_at(self, at: Int) -> read Fraction { @sum.weights.value_at(at) }

// The claims above are written in terms of these definitions. Each holds for every scale that makes
// its inputs whole, and `Sum.common_scale` shows that there always is one.

// What a chain means: its stored cells over the caller's vertices, in units of 1/scale.
internal spec fn Chain.pieces(self, scale: Int) -> [Piece<V>] {
  @sum.weights.entry_list()
    .map(entry => Piece<V> { cell: @numbering.named(entry.key), count: units(entry.value, scale) })
}

internal spec fn Chain.is_whole_at(self, scale: Int) -> Bool { @sum.is_whole_at(scale) }

internal spec fn Chain.answer(self, probe: Probe<V>) -> Int {
  weight_in(@pieces(probe.scale), probe.cell)
}

spec fn Chain.answer_of_first(self, count: Int, probe: Probe<V>) -> Int {
  require 0 <= count <= @sum.weights.size

  weight_in(@pieces(probe.scale)[..count], probe.cell)
}

// Whether the probe's cell has a weight of exactly `count` units.
internal spec fn Chain.answers(self, probe: Probe<V>, count: Int) -> Bool {
  @is_whole_at(probe.scale) and @answer(probe) == count
}

spec fn Chain.is_one_cell_more(self, before: Chain<V>, vertices: [V], weight: Fraction) -> Bool {
  every probe: Probe<V> {
    if before.is_whole_at(probe.scale) and is_whole_at(weight, probe.scale) {
      @answers(probe, before.answer(probe) + probe.share(vertices, weight))
    }
  }
}

// Whether the chain is just the edges from each vertex to the next, and back to the first.
internal spec fn Chain.is_ring(self, vertices: [V]) -> Bool {
  every probe: Probe<V> {
    if probe.scale > 0 {
      @answers(
        probe,
        probe.scale * crossings(vertices + vertices[..min(1, vertices.size)], probe.cell),
      )
    }
  }
}

// How often a walk goes along an edge, less how often it goes against it.
spec fn crossings<V: Key>(walk: [V], edge: [V]) -> Int {
  if walk.size < 2 { return 0 }
  crossings(walk[..walk.size - 1], edge) + sign_between(walk[walk.size - 2..], edge)
}
