// Times the search on one large shape. Its arguments are the shape's name and its side. If a
// dimension follows, it also times counting those holes, listing them and splitting the border. In
// dimension 1, it then gives the rings back to the same cells in another order.
import chains { CellSet, Chain }
import ./cell_order { Order }
import ./checks { count_kept_in_place, rings_in }
import ./shapes

fn main() -> u8 {
  args = Env.args()
  [name, size, ..] = args else return usage()
  if args.size > 3 { return usage() }
  dimension: Int? = if args.size == 3 { args[2].to_int() else return usage() } else { none }
  side = size.to_int() else return usage()
  if side < 3 { return usage() }
  shape = match "{name}"[..] {
    "sheet" => shapes.sheet(side, is_punctured: false)
    "punctured" => shapes.sheet(side, is_punctured: true)
    "gaps" => shapes.gaps(side, count: 200, widest: 3)
    "windows" => shapes.gaps(side, count: 200, widest: 18)
    "torus" => shapes.torus(side)
    "solid" => shapes.solid(side)
    "foam" => shapes.foam(side)
    "sensors" => shapes.sensors(side)
    "dropped" => shapes.dropped(side)
    "cluster" => shapes.cluster(side)
    "tangle" => shapes.tangle(side)
    "pipes" => shapes.pipes(side)
    else => return usage()
  }

  started = Clock.monotonic()
  available = CellSet.of(shape.cells)
  prepared = Clock.monotonic()
  answer = match available.fill(shape.border) {
    :patch(patch) => "a patch of {patch.size()} cells"
    :hole(_) => "a hole"
    :not_closed(_) => "loose ends"
  }

  times =
    "{(prepared - started).ms()} ms to prepare, {(Clock.monotonic() - prepared).ms()} ms to fill"
  Console.print("{name}: {shape.cells.size} cells, {times}, {answer}")
  if dimension is some(asked) {
    rings = time_holes(available, asked, shape.border)
    if asked == 1 { time_known_rings(shape, rings) }
  }

  0
}

// Returns the holes' rings.
fn time_holes(available: CellSet<Int>, dimension: Int, border: Chain<Int>) -> List<List<Int>> {
  started = Clock.monotonic()
  count = available.hole_count(dimension)
  counted = Clock.monotonic()
  Console.print("{count} holes, {(counted - started).ms()} ms to count")

  holes = available.holes(dimension)
  listed = Clock.monotonic()
  size = holes.list.sum(hole => hole.border.size())
  Console.print(
    "{holes.list.size} borders of {size} cells in all, {(listed - counted).ms()} ms to list"
  )

  answer = match holes.split(border) {
    :split(weights, _) => "around {weights.count(weight => not weight.is_zero())} holes"
    :not_closed => "loose ends"
    :off_set(_) => "off the set"
  }

  Console.print("{answer}, {(Clock.monotonic() - listed).ms()} ms to split")
  rings_in(holes)
}

fn time_known_rings(shape: shapes.Shape, rings: [List<Int>]) {
  available = CellSet.of(Order.shuffled.arrange(shape.cells, seed: 5))
  started = Clock.monotonic()
  holes = available.holes(1, rings)
  time = Clock.monotonic() - started
  kept = count_kept_in_place(rings, holes.list)
  Console.print("{kept} rings kept in place, {time.ms()} ms to list again")
}

fn usage() -> u8 {
  Log.line("usage: bench SHAPE SIDE [DIMENSION], with a SIDE of 3 or more")
  Log.line("shapes: sheet, punctured, gaps, windows, torus, solid, foam, sensors, dropped,")
  Log.line("        cluster, tangle, pipes")
  2
}
