// Lists the loop holes of a sheet of about 180,000 triangles with 200 gaps, and of 3,000 sensors
// with about 50,000 triangles. It fails unless each takes under 20 seconds. Given those rings back,
// with its cells shuffled and turned, each has to keep them in place, in at most twice the time.
import chains { CellSet }
import ./cell_order { Order }
import ./checks { check, count_kept_in_place, rings_in, timed }
import ./shapes { Shape }

fn main() -> u8 {
  // The gaps are 1, 2 and 3 squares wide in turn: 67 rings of 4 edges, 67 of 8 and 66 of 12.
  sheet = lists_quickly("sheet", shapes.gaps(302, count: 200, widest: 3), rings: 200, edges: 1_596)
  sensors = lists_quickly("sensors", shapes.dropped(3_000), rings: 132, edges: 788)
  u8(Int(not (sheet and sensors)))
}

fn lists_quickly(name: Str, shape: Shape, rings: Int, edges: Int) -> Bool {
  var first: Duration = forever, again: Duration = forever
  for _ in 0..3 {
    (found, time) = time_listing(shape, rings, edges)
    time_again = time_listing_again(shape, found)
    Console.print("{name}: {time.ms()} ms without rings, {time_again.ms()} ms with them")
    if time >= 20s { return false }
    (first, again) = (min(first, time), min(again, time_again))
  }

  // A busy machine can slow any one run, so this compares the quickest of each.
  again <= first * 2
}

fn time_listing(shape: Shape, rings: Int, edges: Int) -> (List<List<Int>>, Duration) {
  set = CellSet.of(shape.cells)
  (holes, time) = timed(() => set.holes(1))
  check(holes.list.size == rings and set.hole_count(1) == rings, "the count")
  check(holes.list.sum(hole => hole.border.size()) == edges, "the rings")

  :split(weights, _) = holes.split(shape.border) else panic("refused")
  is_filled = set.fill(shape.border) is :patch(_)
  check(is_filled == weights.all(weight => weight.is_zero()), "the border's split")
  (rings_in(holes), time)
}

fn time_listing_again(shape: Shape, rings: [List<Int>]) -> Duration {
  set = CellSet.of(Order.shuffled.arrange(shape.cells, seed: 5))
  started = Clock.monotonic()
  holes = set.holes(1, rings)  // Inside `timed`, this would have to copy the set.
  time = Clock.monotonic() - started
  check(count_kept_in_place(rings, holes.list) == rings.size, "the rings that were kept")
  time
}
