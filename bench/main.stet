// Times the search on one large shape. Its arguments are the shape's name and its side.
import chains { CellSet }
import ./shapes

fn main() -> u8 {
  [name, size] = Env.args() else return usage()
  side = size.to_int() else return usage()
  if side < 3 { return usage() }
  shape = match "{name}"[..] {
    "sheet" => shapes.sheet(side, is_punctured: false)
    "punctured" => shapes.sheet(side, is_punctured: true)
    "torus" => shapes.torus(side)
    "solid" => shapes.solid(side)
    "foam" => shapes.foam(side)
    "sensors" => shapes.sensors(side)
    "cluster" => shapes.cluster(side)
    "tangle" => shapes.tangle(side)
    "pipes" => shapes.pipes(side)
    else => return usage()
  }

  started = Clock.monotonic()
  available = CellSet.of(shape.cells)
  prepared = Clock.monotonic()
  answer = match available.fill(shape.border) {
    :patch(patch) => "a patch of {patch.size()} cells"
    :hole(_) => "a hole"
    :not_closed(_) => "loose ends"
  }

  times =
    "{(prepared - started).ms()} ms to prepare, {(Clock.monotonic() - prepared).ms()} ms to fill"
  Console.print("{name}: {shape.cells.size} cells, {times}, {answer}")
  0
}

fn usage() -> u8 {
  Log.line("usage: bench SHAPE SIDE, with a SIDE of 3 or more")
  Log.line("shapes: sheet, punctured, torus, solid, foam, sensors, cluster, tangle, pipes")
  2
}
