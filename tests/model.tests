// A slow model of a chain, which shares no code with the package. It stores every order of every
// cell separately, and counts weights in whole sixths.
import chains { Chain, Fraction }

// With so few vertices, generated cells often meet.
pub type Vertex = a | b | c | d | e
pub type Cell = List<Vertex> where 1 <= it.size <= 4
pub type Terms = List<(Cell, i8)>
pub type Merge = [Vertex; 5]

pub data Model { sixths: Map<List<Vertex>, Int> = Map() }

pub fn chain_of(terms: Terms) -> Chain<Vertex> {
  var chain = Chain<Vertex>.zero()
  for (cell, sixths) in terms { chain.add_cell(cell, Fraction(sixths, 6)) }
  chain
}

pub fn model_of(terms: Terms) -> Model {
  var model = Model {}
  for (cell, sixths) in terms { model.add_orders(cell, 0, sixths) }
  model
}

// Adds each order of the vertices from `fixed` on, and flips the sign at each swap.
fn Model.add_orders(edit self, cell: [Vertex], fixed: Int, sixths: Int) {
  if fixed == cell.size {
    @sixths.get_or_insert(cell, 0) += sixths
    return
  }

  for at in fixed..cell.size {
    var order = copy cell
    order.swap(fixed, at)
    @add_orders(order, fixed + 1, if at == fixed { sixths } else { -sixths })
  }
}

// A face's weight in the boundary is the total of the cells that put one more vertex before it.
pub fn Model.boundary(self) -> Model {
  var boundary = Model {}
  for cell, sixths in @sixths {
    if cell.size > 1 { boundary.sixths.get_or_insert(cell[1..], 0) += sixths }
  }

  boundary
}

pub fn Model.matches(self, chain: Chain<Vertex>) -> Bool {
  @sixths.all((cell, sixths) => chain.weight(cell) == Fraction(sixths, 6))
    and chain.terms().all(term => term.weight == Fraction(@sixths.get(term.cell) else 0, 6))
    and chain.terms().all(term => not term.weight.is_zero())
}
