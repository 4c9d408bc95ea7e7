// Gives sets their own rings back, with their cells in another order. It fails unless each keeps
// them all in place, in under 5 seconds and at most three times as long as listing without them.
import chains { CellSet }
import ./cell_order { Order }
import ./meshes { block, faces, pipelines, strip }

fn main() -> u8 {
  var is_right = true
  cube = block(15, 15, 15)
  rings = rings_of(cube.sorted())
  for order in [Order.built, :built_reversed, :sorted_reversed, :shuffled] {
    if not keeps_quickly("cube, {order.name}", order.arrange(copy cube), rings) { is_right = false }
  }

  for (name, cells) in [
    ("slab", block(40, 20, 4)),
    ("bar", faces(faces(block(200, 3, 3)))),
    ("grid", pipelines(100, 100)),
    ("ladder", pipelines(10_000, 2)),
    ("strip", strip(3_000, 5)),
  ] {
    (tidy, shuffled) = (cells.sorted(), Order.shuffled.arrange(copy cells))
    if not keeps_quickly("{name}, shuffled", shuffled, rings_of(tidy)) { is_right = false }
    if not keeps_quickly("{name}, sorted", tidy, rings_of(shuffled)) { is_right = false }
  }

  u8(Int(not is_right))
}

fn rings_of(cells: [List<Int>]) -> List<List<Int>> {
  CellSet.of(cells).holes(1).list.filter_map(hole => hole.ring)
}

fn keeps_quickly(name: Str, cells: [List<Int>], rings: [List<Int>]) -> Bool {
  // A busy machine can slow any one run, so this compares the quickest of two.
  plain = min(time_listing(cells, []), time_listing(cells, []))
  given = min(time_listing(cells, rings), time_listing(cells, rings))
  Console.print("{name}: {plain.ms()} ms without rings, {given.ms()} ms with them")
  given < 5s and given <= plain * 3
}

fn time_listing(cells: [List<Int>], rings: [List<Int>]) -> Duration {
  started = Clock.monotonic()
  holes = CellSet.of(cells).holes(1, rings).list
  time = Clock.monotonic() - started
  for at, ring in rings {
    if holes[at].known != at or holes[at].ring != ring { panic("ring {at} wasn't kept in place") }
  }

  time
}
