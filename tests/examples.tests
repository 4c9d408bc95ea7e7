// Worked examples, each of which goes through several calls. A cell is written as its vertices in
// order, so abc is a triangle.
import chains { CellSet, Chain, Fraction, Measurement }
import ./sets { cell, lettered, ring }

test "a border of mixed dimensions gets a patch of mixed dimensions, or is refused as a whole" {
  border = ring("abc").add(cell("e").sub(cell("d")).scale(Fraction(2)))
  expect CellSet.of(lettered("abc de")).fill(border)
    == :patch(cell("abc").add(cell("de").scale(Fraction(2))))
  expect CellSet.of(lettered("abc")).fill(border) is :hole(_)
}

test "five tetrahedra enclose a hole of dimension 3, unless the cell within them is listed" {
  shell = lettered("abcd abce abde acde bcde")
  set = CellSet.of(shell)
  expect List.filled_by(5, dimension => set.hole_count(dimension)) == [5, 6, 0, 1, 0]

  [hole] = set.holes(3).list else panic("it has one")
  expect hole.border.terms().map(term => term.cell.sorted()).sorted() == shell

  solid = CellSet.of(shell + lettered("abcde"))
  expect solid.hole_count(3) == 0 and solid.holes(3).list.is_empty()
}

test "a square's known ring gives way to its two triangles, and splits into them" {
  holes = CellSet.of(lettered("ab bc cd da ac")).holes(1, lettered("abcd acd cba"))
  expect holes.list.map(hole => hole.ring) == [['a', 'c', 'd'], ['c', 'b', 'a']]
  expect holes.list.map(hole => hole.known) == [1, 2]
  expect holes.split(ring("abcd").scale(Fraction(3, 2)))
    == :split([Fraction(3, 2), Fraction(-3, 2)], Chain.zero())
}

test "a merge that folds one triangle onto another leaves the difference of their weights" {
  square = cell("abc").scale(Fraction(1, 2)).add(cell("acd").scale(Fraction(1, 3)))
  folded = square.map_vertices(vertex => if vertex == 'd' { 'b' } else { vertex })
  expect folded == cell("abc").scale(Fraction(1, 6))
  expect folded.boundary() == ring("abc").scale(Fraction(1, 6))
}

test "readings on vertices count around an edge, but not along it" {
  var height = Measurement<Char>.zero()
  height.set(['a'], Fraction(10))
  height.set(['b'], Fraction(25, 2))
  height.set(['c'], Fraction(7))
  expect height.total_around(['a', 'b']) == Fraction(5, 2) and height.total_around(['a']).is_zero()

  path = Chain<Char>.path(['a', 'b', 'c'])
  expect height.total(path).is_zero() and height.total(path.boundary()) == Fraction(-3)
}

test "adding to a patch doesn't change the set that it came from" {
  set = CellSet.of(lettered("abc"))
  :patch(found) = set.fill(ring("abc")) else panic("the triangle fills it")
  var patch = found
  patch.add_cell(['a', 'c', 'z'])
  expect patch == cell("abc").add(cell("acz"))
  expect not set.has(['a', 'c', 'z']) and set.hole_count(0) == 3
  expect set.fill(ring("abc")) == :patch(cell("abc"))
}
