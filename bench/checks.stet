// What the benchmarks share, to time a call and check its answer.
import chains { Hole, Holes }

pub fn timed<T: Owned>(work: fn() -> T) -> (T, Duration) {
  started = Clock.monotonic()
  answer = work()
  (answer, Clock.monotonic() - started)
}

pub fn check(is_right: Bool, what: Str) {
  if not is_right { panic("something's wrong with {what}") }
}

pub fn rings_in<V: Key + Copy + Owned>(holes: Holes<V>) -> List<List<V>> {
  holes.list.filter_map(hole => hole.ring)
}

// How many of the rings are marked as known, and listed at the position where they were given.
pub fn count_kept_in_place(rings: [List<Int>], holes: [Hole<Int>]) -> Int {
  var kept = 0
  for at, hole in holes {
    if hole.known == at and hole.ring == rings[at] { kept += 1 }
  }

  kept
}
