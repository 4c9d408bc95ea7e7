// A slow model of a chain, which shares no code with the package. It stores every order of every
// cell separately, and counts weights in whole sixths. To judge a patch or a measurement, it reads
// the terms, and only uses the package for arithmetic on their fractions.
import chains { Chain, Filling, Fraction, Measurement, Term }

// With so few vertices, generated cells often meet.
pub type Vertex = a | b | c | d | e
pub type Cell = List<Vertex> where 1 <= it.size <= 4
pub type Terms = List<(Cell, i8)>
pub type Merge = [Vertex; 5]

pub data Model<V: Key + Copy + Owned> { sixths: Map<List<V>, Int> = Map() }

pub fn chain_of(terms: Terms) -> Chain<Vertex> {
  var chain = Chain<Vertex>.zero()
  for (cell, sixths) in terms { chain.add_cell(cell, Fraction(sixths, 6)) }
  chain
}

pub fn model_of(terms: Terms) -> Model<Vertex> {
  var model = Model<Vertex> {}
  for (cell, sixths) in terms { model.add_cell(cell, sixths) }
  model
}

pub fn model_around<V: Key + Copy + Owned>(cell: [V]) -> Model<V> {
  var model = Model<V> {}
  model.add_cell(cell, 6)
  model.boundary()
}

pub fn Model.add_cell(edit self, cell: [V], sixths: Int) { @add_orders(cell, 0, sixths) }

// Adds each order of the vertices from `fixed` on, and flips the sign at each swap.
fn Model.add_orders(edit self, cell: [V], fixed: Int, sixths: Int) {
  if fixed == cell.size {
    @sixths.get_or_insert(cell, 0) += sixths
    return
  }

  for at in fixed..cell.size {
    var order = copy cell
    order.swap(fixed, at)
    @add_orders(order, fixed + 1, if at == fixed { sixths } else { -sixths })
  }
}

// A face's weight in the boundary is the total of the cells that put one more vertex before it.
pub fn Model.boundary(self) -> Model<V> {
  var boundary = Model<V> {}
  for cell, sixths in @sixths {
    if cell.size > 1 { boundary.sixths.get_or_insert(cell[1..], 0) += sixths }
  }

  boundary
}

pub fn Model.matches(self, chain: Chain<V>) -> Bool {
  @sixths.all((cell, sixths) => chain.weight(cell) == Fraction(sixths, 6))
    and chain.terms().all(term => term.weight == Fraction(@sixths.get(term.cell) else 0, 6))
    and chain.terms().all(term => not term.weight.is_zero())
}

pub fn Model.total(self, readings: [Term<V>]) -> Fraction {
  var total = Fraction(0)
  for reading in readings {
    total = total.add(reading.weight.mul(Fraction(@sixths.get(reading.cell) else 0, 6)))
  }

  total
}

// Whether `fill` may give this answer when the model is the border. A right patch and a right
// refusal rule each other out, so this needs no solver.
pub fn Model.accepts(self, filling: Filling<V>, available: [List<V>]) -> Bool {
  is_closed = @boundary().sixths.all((_, sixths) => sixths == 0)
  match filling {
    :patch(patch) =>
      @is_boundary_of(patch.terms()) and patch.terms().all(term => is_listed(term.cell, available))
    :hole(measurement) => is_closed and @is_ruled_out(measurement, available)
    :not_closed(measurement) => not is_closed and @is_ruled_out(measurement, available)
  }
}

fn Model.is_boundary_of(self, patch: [Term<V>]) -> Bool {
  var rest = Map<List<V>, Fraction>()
  for face, sixths in @sixths { rest[face] = Fraction(sixths, 6) }
  for term in patch {
    for face, sixths in model_around(term.cell).sixths {
      edit weight = rest.get_or_insert(face, Fraction(0))
      weight = weight.sub(term.weight.mul(Fraction(sixths, 6)))
    }
  }

  rest.all((_, weight) => weight.is_zero())
}

fn Model.is_ruled_out(self, measurement: Measurement<V>, available: [List<V>]) -> Bool {
  readings = measurement.terms()
  available.all(cell => model_around(cell).total(readings).is_zero())
    and not @total(readings).is_zero()
}

fn is_listed<V: Key + Copy + Owned>(cell: [V], available: [List<V>]) -> Bool {
  available.any(listed => listed.size == cell.size and Set.of(listed) == Set.of(cell))
}
