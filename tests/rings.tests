import chains { CellSet, Chain }
import /bench/checks { rings_in }
import ./hole_model { expect_holes, model_ring_sizes }
import ./sets { AnySet, lettered }

// The set's rings, once it's checked that each hole has one, which is its border and repeats no
// vertex.
fn checked_rings<V: Key + Copy + Owned>(listed: [List<V>]) -> List<List<V>> {
  holes = CellSet.of(listed).holes(1)
  rings = rings_in(holes)
  expect holes.list.map(hole => hole.border) == rings.map(ring => Chain.ring(ring))
  expect rings.all(ring => Set.of(ring).size == ring.size)
  rings
}

fn sizes_of(listed: [List<Int>]) -> List<Int> { checked_rings(listed).map(ring => ring.size) }

test "a ring cuts across an available triangle" {
  expect checked_rings(lettered("abc cd da")).map(ring => ring.sorted()) == lettered("acd")
}

test "a sheet's rings hug its gaps, and the smaller comes first" {
  expect checked_rings(sets.sheet_with_two_gaps()).map(ring => ring.sorted()) == [
    [(1, 1), (1, 2), (2, 1), (2, 2)],
    [(4, 4), (4, 5), (4, 6), (5, 4), (5, 6), (6, 4), (6, 5), (6, 6)],
  ]
}

expect sizes_of(sets.torus()) == [3, 3]
expect sizes_of(sets.twisted_band()) == [3]
expect sizes_of([[0, 1, 2, 3]]) == [3, 3, 3]

test "a ring may be of any length, and take in every vertex" {
  size = each(3..40)
  expect sizes_of(List.filled_by(size, at => [at, (at + 1) % size])) == [size]
}

fn expect_fewest_edges(listed: [List<Int>]) { expect sizes_of(listed) == model_ring_sizes(listed) }

test "any set's rings are as short as the model's" (set: AnySet) {
  expect_fewest_edges(sets.numbered(set))
}

test "the rings of surfaces and networks are as short as the model's" {
  expect_fewest_edges(sets.drawn_set(each(0..400)))
}

test "a short ring that thirds can fill is passed over for a long one that they can't" {
  listed = sets.thrice_wound_disk() + [[0, 20], [20, 21], [21, 22], [22, 12]]
  expect sizes_of(listed) == [6]
  expect_holes(CellSet.of(listed).holes(1).list, listed, 1)
}
