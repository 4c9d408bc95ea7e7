import chains { CellSet, Chain, Fraction, Hole }
import random
import ./hole_model { adds_up, listed_in, lying_on }
import ./sets { AnySet, cell, lettered, ring }

// A ring may run either way. This is 1 if it runs along the edge, and -1 if it runs against it.
fn direction<V: Key + Copy + Owned>(hole: Hole<V>, edge: [V]) -> Fraction {
  hole.border.weight(edge)
}

test "a loop splits into its turns around a hole, and a patch" {
  holes = CellSet.of(lettered("abc cd da")).holes(1)
  expect holes.split(ring("abcd")) == :split([direction(holes.list[0], ['a', 'c'])], cell("abc"))
  expect holes.split(ring("abc")) == :split([Fraction(0)], cell("abc"))
  expect holes.split(Chain.zero()) == :split([Fraction(0)], Chain.zero())
}

test "a border is refused for its loose ends, or else for a cell that's off the set" {
  holes = CellSet.of(lettered("abc cd da")).holes(1)
  expect holes.split(Chain<Char>.path(['a', 'b', 'd'])) == :not_closed
  expect holes.split(cell("abc")) == :not_closed
  expect holes.split(ring("abd")) == :off_set(['b', 'd'])
  expect holes.split(ring("abz")) is :off_set(edge) and edge.has('z')
  expect holes.split(cell("a")) == :off_set(['a'])
  expect holes.split(ring("abc").add(cell("d"))) == :off_set(['d'])
}

test "where there are no cells, only the zero chain splits" {
  holes = CellSet.of(lettered("abc")).holes(each(Int.min_value(), -2, -1, 3, Int.max_value()))
  expect holes.split(Chain.zero()) == :split([], Chain.zero())
  expect holes.split(ring("abc")) is :off_set(_) and holes.split(cell("a")) == :off_set(['a'])
}

test "a cell that repeats a vertex puts nothing on the set" {
  expect CellSet.of(lettered("ab ccd")).holes(0).split(cell("d")) == :off_set(['d'])
}

test "a sheet's rim goes once around each gap" {
  sheet = sets.sheet_with_two_gaps()
  rim = sets.sheet_rim()
  holes = CellSet.of(sheet).holes(1)
  :split(weights, patch) = holes.split(Chain.ring(rim)) else panic("the rim is on the sheet")
  expect weights
    == [direction(holes.list[0], [(1, 1), (2, 1)]), direction(holes.list[1], [(4, 4), (5, 4)])]
  expect patch.size() == 88 and sheet.all(triangle => patch.weight(triangle) == Fraction(1))
}

test "a loop in the projective plane splits into no weights, and a patch of halves" {
  holes = CellSet.of(sets.projective_plane()).holes(1)
  :split(weights, patch) = holes.split(Chain<Int>.ring([1, 2, 4])) else panic("it's on the plane")
  expect weights.is_empty() and patch.size() == 10
  expect patch.terms().all(term => term.weight == Fraction(1, 2))
}

test "a twisted band's rim goes around it twice" {
  holes = CellSet.of(sets.twisted_band()).holes(1)
  :split(weights, patch) = holes.split(Chain<Int>.ring([0, 2, 4, 1, 3])) else panic("it's the rim")
  expect (weights == [Fraction(2)] or weights == [Fraction(-2)]) and patch.size() == 5
}

test "gains split into how far each part is out" {
  holes = CellSet.of(lettered("ab bc de f")).holes(0)
  gains = cell("a")
    .scale(Fraction(-5))
    .add(cell("c").scale(Fraction(3)))
    .add(cell("e").scale(Fraction(2)))
  :split(weights, _) = holes.split(gains) else panic("they're on the set")
  expect weights.size == 3
  for (part, out) in [("abc", -2), ("de", 2), ("f", 0)] {
    at = holes.list.find_where(hole => part.char_list().has(hole.border.terms()[0].cell[0]))
      else panic("each part is a hole")
    expect weights[at] == Fraction(out)
  }
}

test "weights can be far too large or too small for an Int" {
  most = Fraction(Int.max_value())
  weight = each(most.mul(most), Fraction(1, Int.max_value()).mul(Fraction(1, 3)))
  holes = CellSet.of(lettered("abc cd da")).holes(1)
  turns = weight.mul(direction(holes.list[0], ['a', 'c']))
  expect holes.split(ring("abcd").scale(weight)) == :split([turns], cell("abc").scale(weight))
}

// Weighted sums of these make every closed border on the set, and none comes from its holes. The
// set's own cells close each one, after some of them are set aside as a forest.
fn closed_borders(lying: [List<Int>]) -> List<Chain<Int>> {
  var forest = List<List<Int>>(), borders = List<Chain<Int>>()
  for next in lying {
    match CellSet.of(forest).fill(Chain.cell(next).boundary()) {
      :patch(patch) => borders.push(Chain.cell(next).sub(patch))
      else => forest.push(next)
    }
  }

  borders
}

fn expect_exact_splits(listed: [List<Int>], dimension: Int) {
  (set, available) = (CellSet.of(listed), listed_in(listed, dimension + 1))
  holes = set.holes(dimension)
  var borders = closed_borders(lying_on(listed, dimension))
  var mixed = Chain<Int>.zero()
  var rng = random.new(1)
  for border in borders {
    mixed.add_chain(border.scale(Fraction(rng.below(7) - 3, 1 + rng.below(4))))
  }

  borders.push(mixed)
  for border in borders {
    :split(weights, patch) = holes.split(border) else panic("it's closed, and on the set")
    expect adds_up(border, holes.list, weights, patch)
    expect patch.terms().all(term => available.has(term.cell.sorted()))
    expect weights == holes.list.map(hole => hole.measurement.total(border))
    expect weights.all(weight => weight.is_zero()) == (set.fill(border) is :patch(_))
  }
}

test "every closed border on any set splits exactly" (set: AnySet) {
  for dimension in 0..3 { expect_exact_splits(sets.numbered(set), dimension) }
}

test "every closed border on a surface or a network splits exactly" {
  expect_exact_splits(sets.drawn_set(each(0..80)), each(0..3))
}

test "a border is only refused for a true reason" (set: AnySet, cells: AnySet, is_closed: Bool) {
  listed = sets.numbered(set)
  var border = Chain<Int>.zero()
  for vertices in sets.numbered(cells) { border.add_cell(vertices) }
  if is_closed { border = border.boundary() }
  for dimension in 0..3 {
    lying = lying_on(listed, dimension)
    match CellSet.of(listed).holes(dimension).split(border) {
      :not_closed => expect not border.is_closed()
      :off_set(off) => expect border.is_closed()
        and not border.weight(off).is_zero()
        and not lying.has(off.sorted())
      :split(_, _) =>
        expect border.is_closed() and border.terms().all(term => lying.has(term.cell.sorted()))
    }
  }
}
