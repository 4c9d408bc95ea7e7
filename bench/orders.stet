// Times large shapes with their cells in several orders, and checks each answer. Its arguments are
// the names of the cases to run. It fails if an answer is wrong or takes too long.
import chains { CellSet, Chain, Fraction }
import ./cell_order { Order }
import ./checks { check, rings_in, timed }
import ./meshes { block, faces, in_sections, pipelines, strip }
import ./shapes { uneven_border }

// A limit counts the time to prepare the set.
table Case   | limit: Duration {
  bar        | 5s
  long_bar   | 10s
  strip      | 5s
  cube       | 5s
  cube_edges | 5s
  flow       | 5s
  ladder     | 5s
}

const orders: List<Order> = [:built, :sorted, :built_reversed, :sorted_reversed, :shuffled]

fn main() -> u8 {
  var is_slow = false
  for name in Env.args() {
    case = Case.from_name("{name}") else {
      Log.line("the cases are {Case.all.map(case => case.name).join(", ")}")
      return 2
    }

    for order in orders {
      time = case.run(order)
      Console.print("{case.name}, {order.name}: {time.ms()} ms")
      if time >= case.limit { is_slow = true }
    }
  }

  if is_slow { Log.line("too slow") }
  u8(Int(is_slow))
}

fn Case.run(self, order: Order) -> Duration {
  match self {
    :bar => time_bar(1_500, order)
    :long_bar => time_bar(3_000, order)
    :strip => time_strip(order)
    :cube => time_cube(order.arrange(block(15, 15, 15)))
    :cube_edges => time_cube(order.arrange(faces(faces(block(15, 15, 15)))))
    :flow => time_flow(order)
    :ladder => time_ladder(order)
  }
}

fn time_bar(length: Int, order: Order) -> Duration {
  tetrahedra = block(length, 2, 2)
  cells = order.arrange(faces(tetrahedra))
  (holes, time) = timed(() => CellSet.of(cells).holes(2))
  check(cells.size == 56 * length + 8 and holes.list.size == 24 * length, "the counts")
  for at in [0, tetrahedra.size / 2, tetrahedra.size - 1] {
    :split(weights, patch) =
      holes.split(Chain.cell(tetrahedra[at]).boundary()) else panic("refused")
    check(patch.is_zero() and weights.any(weight => not weight.is_zero()), "a tetrahedron's split")
  }

  time
}

fn time_strip(order: Order) -> Duration {
  cells = order.arrange(strip(12_000, 5))
  (holes, time) = timed(() => CellSet.of(cells).holes(1))
  corners = List.filled_by(4_000, gap => 6 * (3 * gap + 1) + 2)
  squares: List<List<Int>> = corners.map(corner => [corner, corner + 1, corner + 6, corner + 7])
  check(rings_in(holes).map(ring => ring.sorted()).sorted() == squares, "the rings")

  rim = List.filled_by(12_000, x => 6 * x)
    + List.filled_by(5, y => 72_000 + y)
    + List.filled_by(12_000, x => 72_005 - 6 * x)
    + List.filled_by(5, y => 5 - y)
  :split(weights, patch) = holes.split(Chain.ring(rim)) else panic("refused")
  check(weights.all(weight => weight.mul(weight) == Fraction(1)), "the rim's weights")
  check(weights.size == 4_000 and patch.size() == 112_000, "the rim's patch")
  time
}

fn time_cube(cells: [List<Int>]) -> Duration {
  (holes, time) = timed(() => CellSet.of(cells).holes(1).list)
  check(holes.size == 21_600 and holes.all(hole => hole.border.size() == 3), "the rings")
  time
}

// This times both the fill and the split.
fn time_flow(order: Order) -> Duration {
  pipes = pipelines(20_000, 3)
  (cells, border) = (order.arrange(pipes), uneven_border(pipes))
  ((filling, splitting), time) = timed(() => {
    set = CellSet.of(cells)
    (set.fill(border), set.holes(0).split(border))
  })

  check(filling is :patch(patch) and patch.boundary() == border, "the patch")
  check(splitting is :split([weight], _) and weight.is_zero(), "the split")
  time
}

fn time_ladder(order: Order) -> Duration {
  cells = order.arrange(in_sections(pipelines(3_000, 2), 6))
  (holes, time) = timed(() => CellSet.of(cells).holes(1).list)
  check(holes.size == 2_999 and holes.all(hole => hole.border.size() == 24), "the rings")
  time
}
