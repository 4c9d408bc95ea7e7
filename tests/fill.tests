import chains { CellSet, Chain, Fraction, Measurement }
import ./model { Cell, Terms, Vertex, chain_of, model_around, model_of }
import ./sets

type Numbered = Chain<Int>

// The band between the inner ring 0, 1, 2 and the outer ring 3, 4, 5.
const band: List<List<Int>> = [[0, 1, 3], [1, 3, 4], [1, 2, 4], [2, 4, 5], [2, 0, 5], [0, 5, 3]]

test "a loop around a hole is refused, and its measurement counts the turns" {
  (inner, outer) = (Numbered.ring([0, 1, 2]), Numbered.ring([3, 4, 5]))
  :hole(turns) = CellSet.of(band).fill(outer) else panic("the band has a hole")
  expect band.all(cell => turns.total_around(cell).is_zero())
  expect not turns.total(outer).is_zero() and turns.total(inner) == turns.total(outer)
}

test "two loops around the same hole have a patch between them" {
  border = Numbered.ring([3, 4, 5]).sub(Numbered.ring([0, 1, 2]))
  :patch(patch) = CellSet.of(band).fill(border) else panic("the band lies between them")
  expect patch.boundary() == border and patch.size() == 6
  expect CellSet.of(band + [[2, 1, 0]]).fill(Numbered.ring([3, 4, 5])) is :patch(_)
}

test "a loop in the projective plane needs weights of a half" {
  plane = CellSet.of(sets.projective_plane())
  :patch(patch) = plane.fill(Numbered.ring([2, 3, 4])) else panic("halves fill it")
  expect patch.size() == 10 and patch.terms().all(term => term.weight == Fraction(1, 2))
}

test "a path with loose ends isn't taken for a hole" {
  path = Numbered.path([0, 1, 3])
  :not_closed(measurement) = CellSet.of(band).fill(path) else panic("it has loose ends")
  expect band.all(cell => measurement.total_around(cell).is_zero())
  expect not measurement.total(path).is_zero()
}

test "edges fill a demand with a flow, if they join it to the supply" {
  pipes = CellSet<Text>.of([["well", "joint"], ["tap", "joint"], ["shed", "barn"]])
  flow = Chain<Text>.path(["well", "joint", "tap"]).scale(Fraction(5, 2))
  expect pipes.fill(flow.boundary()) == :patch(flow)
  expect pipes.fill(Chain<Text>.cell(["well", "barn"]).boundary()) is :hole(_)
}

test "a tetrahedron fills its surface, but doesn't make its triangles available" {
  solid = Numbered.cell([3, 1, 0, 2])
  available = CellSet<Int>.of([[0, 1, 2, 3]])
  expect available.fill(solid.boundary()) == :patch(solid)
  expect available.fill(Numbered.ring([0, 1, 2])) is :hole(_)
}

test "a difference far too small for a float decides between a patch and a hole" {
  most = Fraction(Int.max_value())
  (huge, tiny) = (most.mul(most).mul(Fraction(1, 3)), Fraction(1, Int.max_value()))
  (inner, outer) = (Numbered.ring([0, 1, 2]), Numbered.ring([3, 4, 5]))
  border = outer.sub(inner).scale(huge)
  :patch(patch) = CellSet.of(band).fill(border) else panic("the band lies between them")
  expect patch.size() == 6 and patch.terms().all(term => term.weight == huge)
  expect CellSet.of(band).fill(border.add(inner.scale(tiny))) is :hole(_)
}

test "no cells fill only the empty border" {
  expect CellSet<Int>.of([]).fill(Numbered.zero()) == :patch(Numbered.zero())
  expect CellSet<Int>.of([]).fill(Numbered.ring([0, 1, 2])) is :hole(_)
}

test "a repeated cell counts once, and a collapsed one not at all" {
  available = CellSet<Int>.of([[0, 1, 2], [2, 1, 0], [0, 3, 3], [9]])
  expect available.has([1, 0, 2]) and available.has([9])
  expect not available.has([0, 3, 3]) and not available.has([0, 1]) and not available.has([7])
  expect available.fill(Numbered.ring([0, 1, 2])) == :patch(Numbered.cell([0, 1, 2]))
}

test "the boundary of available cells always gets a patch" (used: Terms, spare: List<Cell>) {
  available = spare.map(cell => copy cell[..]) + used.map(((cell, _)) => copy cell[..])
  :patch(patch) = CellSet.of(available).fill(chain_of(used).boundary()) else panic("there is one")
  expect model_of(used).boundary().matches(patch.boundary())
}

test "every border gets a patch or a measurement that rules one out" (
  terms: Terms,
  is_closed: Bool,
  listed: List<Cell>,
) {
  border = if is_closed { chain_of(terms).boundary() } else { chain_of(terms) }
  available = listed.map(cell => copy cell[..])
  model = if is_closed { model_of(terms).boundary() } else { model_of(terms) }
  filling = CellSet.of(available).fill(border)
  expect model.accepts(filling, available)

  // A caller who checks the answer with the package's own calls has to agree.
  match filling {
    :patch(patch) => expect patch.boundary() == border
    :hole(measurement) => expect border.is_closed() and rules_out(measurement, available, border)
    :not_closed(measurement) =>
      expect not border.is_closed() and rules_out(measurement, available, border)
  }
}

test "the model refuses wrong answers" {
  (border, edge) = (model_around<Int>([0, 1, 2]), Measurement.of(Numbered.cell([0, 1])))
  expect not border.accepts(:patch(Numbered.cell([1, 0, 2])), [[0, 1, 2]])
  expect not border.accepts(:patch(Numbered.cell([0, 1, 2])), [[0, 1, 3]])
  expect not border.accepts(:hole(edge), [[0, 1, 3]])
  expect not border.accepts(:hole(Measurement.zero()), [])
  expect not border.accepts(:not_closed(edge), []) and border.accepts(:hole(edge), [])
}

fn rules_out(
  measurement: Measurement<Vertex>,
  available: [List<Vertex>],
  border: Chain<Vertex>,
) -> Bool {
  available.all(cell => measurement.total(Chain.cell(cell).boundary()).is_zero())
    and not measurement.total(border).is_zero()
}
