import chains { Chain, Fraction, Term }

type Named = Chain<Text>

test "reversing a cell flips its sign" {
  expect Named.cell(["a", "b"]) == Named.cell(["b", "a"], Fraction(-1))
  expect Named.cell(["a", "b"]) != Named.cell(["b", "a"])
  expect Named.cell(["a", "b", "c"]) == Named.cell(["b", "c", "a"])
  expect Named.cell(["a", "b", "c"]).weight(["c", "b", "a"]) == Fraction(-1)
}

test "a triangle's boundary is the ring of its edges" {
  expect Named.cell(["a", "b", "c"]).boundary() == Named.ring(["a", "b", "c"])
  expect Named.ring(["a", "b", "c"]).is_closed() and not Named.path(["a", "b", "c"]).is_closed()
}

test "what goes nowhere is zero" {
  expect Named.cell(["a", "b", "a"]).is_zero() and Named.cell(["a"], Fraction(0)).is_zero()
  expect Named.path([]).is_zero() and Named.path(["a"]).is_zero()
  expect Named.ring([]).is_zero()
    and Named.ring(["a"]).is_zero()
    and Named.ring(["a", "b"]).is_zero()
  expect Named.cell(["a"]).boundary() == Named.zero()
}

test "a chain prints with each edge pointing the way that it runs" {
  var chain = Named.cell(["a", "b"])
  chain.add_cell(["b", "c"], Fraction(-1, 2))
  expect "{chain}" == "[a, b] + 1/2 [c, b]"
  expect "{Named.cell(["a", "b"], Fraction(-2)).boundary()}" == "-2 [b] + 2 [a]"
  expect "{Named.cell(["a", "b"]).boundary()}" == "[b] - [a]"
  expect "{Named.zero()}" == "0"
}

// A variant has no order, so this checks that vertices don't need one.
type Node = well | tap | joint(Int)

test "a flow's boundary shows where it leaks" {
  var flow = Chain<Node>.cell([:well, :joint(1)], Fraction(5))
  flow.add_cell([:joint(1), :tap], Fraction(9, 2))
  gains = flow.boundary()
  expect gains.weight([:well]) == Fraction(-5) and gains.weight([:joint(1)]) == Fraction(1, 2)
  expect gains.weight([:joint(2)]).is_zero()
  expect flow.terms().has(Term<Node> { cell: [:joint(1), :tap], weight: Fraction(9, 2) })
}

test "merging the vertices of a crack closes it" {
  halves = Named.cell(["a", "b", "c"]).add(Named.cell(["a2", "c2", "d"]))
  expect halves.boundary().size() == 6
  welded = halves.map_vertices(name => copy name.trim_suffix("2"))
  expect welded.boundary() == Named.ring(["a", "b", "c", "d"])
}

// A float can't be a vertex, but its exact value can.
fn point(x: F64, y: F64) -> List<Fraction> {
  [x, y].map(coordinate => Fraction.from_float(coordinate) else panic("it's finite"))
}

test "points made from floats are the same vertex only if they're equal" {
  expect Chain.path([point(0.0, 0.1), point(1e300, 2.0), point(-0.0, 0.1)]).is_zero()
  expect not Chain.path([point(0.0, 0.1), point(1e300, 2.0), point(1e-300, 0.1)]).is_closed()
}

data Unknown { name: Text }

test "a merge can change the type of vertex, and can fail" {
  expect Named.path(["1", "2", "02"]).map_vertices(number_of) == Chain<Int>.cell([1, 2])
  expect Named.path(["1", "x"]).map_vertices(number_of) fails Unknown { name: "x" }
}

fn number_of(name: Text) -> Int { name.to_int() else fail Unknown { name } }

test "a merge asks once about each vertex, and not about one that has canceled out" {
  var asked = List<Text>()
  chain = Named.ring(["a", "b", "c"]).add(Named.path(["a", "gone", "a"]))
  _ = chain.map_vertices(name => {
    asked.push(name)
    asked.size
  })

  expect asked.sorted() == ["a", "b", "c"]
}
