// Gives sets their own rings back, with their cells in another order. It fails unless each keeps
// them all in place, in under 5 seconds and at most three times as long as listing without them.
import chains { CellSet }
import ./cell_order { Order }
import ./checks { check, count_kept_in_place, rings_in, timed }
import ./meshes { block, faces, pipelines, strip }

fn main() -> u8 {
  var is_right = true
  cube = block(15, 15, 15)
  rings = rings_in(CellSet.of(cube.sorted()).holes(1))
  for order in [Order.built, :built_reversed, :sorted_reversed, :shuffled] {
    if not keeps_quickly("cube, {order.name}", order.arrange(copy cube), rings) { is_right = false }
  }

  for (name, cells) in [
    ("slab", block(40, 20, 4)),
    ("bar", faces(faces(block(200, 3, 3)))),
    ("grid", pipelines(100, 100)),
    ("ladder", pipelines(10_000, 2)),
    ("strip", strip(3_000, 5)),
  ] {
    (tidy, shuffled) = (cells.sorted(), Order.shuffled.arrange(copy cells))
    for (order, now, before) in [("shuffled", shuffled, tidy), ("sorted", tidy, shuffled)] {
      known = rings_in(CellSet.of(before).holes(1))
      if not keeps_quickly("{name}, {order}", now, known) { is_right = false }
    }
  }

  u8(Int(not is_right))
}

fn keeps_quickly(name: Str, cells: [List<Int>], rings: [List<Int>]) -> Bool {
  // A busy machine can slow any one run, so this compares the quickest of two.
  plain = min(time_listing(cells, []), time_listing(cells, []))
  given = min(time_listing(cells, rings), time_listing(cells, rings))
  Console.print("{name}: {plain.ms()} ms without rings, {given.ms()} ms with them")
  given < 5s and given <= plain * 3
}

fn time_listing(cells: [List<Int>], rings: [List<Int>]) -> Duration {
  (holes, time) = timed(() => CellSet.of(cells).holes(1, rings).list)
  check(count_kept_in_place(rings, holes) == rings.size, "the rings that were kept")
  time
}
