import chains { Chain, Fraction }
import ./model { Merge, Terms, Vertex, chain_of, model_of }

test "a chain and its boundary match the model" (terms: Terms) {
  expect model_of(terms).matches(chain_of(terms))
  expect model_of(terms).boundary().matches(chain_of(terms).boundary())
  expect chain_of(terms).boundary().boundary() == Chain<Vertex>.zero()
}

test "adding chains is adding their cells" (left: Terms, right: Terms) {
  total = chain_of(left).add(chain_of(right))
  expect model_of(left + right).matches(total)
  expect model_of(left).matches(total.sub(chain_of(right)))
}

test "chains are equal exactly when their weights are" (left: Terms, right: Terms) {
  expect chain_of(left) == chain_of(left.reversed())
  expect (chain_of(left) == chain_of(left + right)) == model_of(right).matches(Chain<Vertex>.zero())
}

test "scaling multiplies every weight" (terms: Terms, top: i8) {
  (chain, factor) = (chain_of(terms), Fraction(top, 7))
  scaled = chain.scale(factor)
  expect terms.all(((cell, _)) => scaled.weight(cell) == chain.weight(cell).mul(factor))
  expect scaled.size() == if top == 0 { 0 } else { chain.size() }
}

test "a chain can be rebuilt from its terms" (terms: Terms) {
  var rebuilt = Chain<Vertex>.zero()
  for term in chain_of(terms).terms() {
    expect term.cell.size == 1 or term.weight.sign() > 0
    rebuilt.add_cell(term.cell, term.weight)
  }

  expect model_of(terms).matches(rebuilt)
}

test "a merge moves each cell, and keeps boundaries" (terms: Terms, merge: Merge) {
  var moved = copy terms
  for edit term in moved { term.0 = term.0.map(vertex => merge[Int(vertex)]) }
  merged = chain_of(terms).map_vertices(vertex => merge[Int(vertex)])
  expect model_of(moved).matches(merged)
  expect merged.boundary() == chain_of(terms).boundary().map_vertices(vertex => merge[Int(vertex)])
}
