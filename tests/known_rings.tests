import chains { CellSet, Chain, Fraction, Holes }
import random
import /bench/cell_order { shuffled_and_turned }
import /bench/checks { rings_in }
import ./hole_model { adds_up, expect_holes, lying_on, model_rings }
import ./sets { AnySet, cell, lettered, ring }

fn holes_of(cells: Str, known: Str) -> Holes<Char> {
  CellSet.of(lettered(cells)).holes(1, lettered(known))
}

fn marks_in<V: Key + Copy + Owned>(holes: Holes<V>) -> List<Int?> {
  holes.list.map(hole => hole.known)
}

test "a known ring keeps its first vertex and its direction, which a split's weight follows" {
  (known, weight) = each(("dac", 1), ("dca", -1))
  holes = holes_of("abc cd da", known)
  expect rings_in(holes) == lettered(known) and marks_in(holes) == [0]
  expect holes.split(ring("abcd")) == :split([Fraction(weight)], cell("abc"))
}

test "either of two rings that tie is kept" {
  (known, patch) = each(("abcd", Chain<Char>.zero()), ("axcd", cell("abx").add(cell("bcx"))))
  holes = holes_of("abx bcx cd da", known)
  expect rings_in(holes) == lettered(known) and marks_in(holes) == [0]
  expect holes.split(ring("abcd")) == :split([Fraction(1)], patch)
}

test "rings come shortest first, and known ones first among those of one length" {
  sheet = sets.sheet_without([(1, 1), (4, 1), (4, 4), (4, 5), (5, 4), (5, 5)])
  known: List<List<(Int, Int)>> = [
    [(4, 4), (5, 4), (6, 4), (6, 5), (6, 6), (5, 6), (4, 6), (4, 5)],
    [(5, 2), (5, 1), (4, 1), (4, 2)],
  ]

  holes = CellSet.of(sheet).holes(1, known)
  rings = rings_in(holes)
  expect marks_in(holes) == [1, none, 0] and rings[0] == known[1] and rings[2] == known[0]
  expect rings[1].sorted() == [(1, 1), (1, 2), (2, 1), (2, 2)]
  :split(weights, _) = holes.split(Chain.ring(sets.sheet_rim())) else panic("it's on the sheet")
  expect weights == [Fraction(-1), holes.list[1].border.weight([(1, 1), (2, 1)]), Fraction(1)]
}

test "a ring that's filled, off the set, too short or repeats a vertex is passed over" {
  set = CellSet.of(lettered("abc cd de ec"))
  known = ["abc", "cdz", "cd", "", "cdec", "edc"].map(word => word.char_list())
  (all, five) = (set.holes(1, known), set.holes(1, known[..5]))
  expect rings_in(all) == lettered("edc") and marks_in(all) == [5]
  expect marks_in(five) == [none] and rings_in(five)[0].sorted() == ['c', 'd', 'e']
}

test "a ring with a missing edge between the set's vertices, or a figure of eight, is passed over" {
  cells = "ab bc ca ad de ea pq qr rs st tu up xxy"
  known = each("abd", "bad", "dba", "pqrsut", "abx", "abcade", "abcabc", "aab", "a")
  expect holes_of(cells, known).list == holes_of(cells, "").list
}

test "a torus keeps two known rings, and splits by them" {
  holes = CellSet.of(sets.torus()).holes(1, [[0, 2, 4], [0, 1, 2]])
  expect rings_in(holes) == [[0, 2, 4], [0, 1, 2]] and marks_in(holes) == [0, 1]
  expect holes.split(Chain<Int>.ring([0, 1, 2, 3, 4, 5, 6])) is :split(weights, _)
    and weights == [Fraction(1), Fraction(3)]
}

test "a known ring that halves can fill is passed over" {
  expect CellSet.of(sets.projective_plane()).holes(1, [[1, 2, 4]]).list.is_empty()
}

test "of known rings that would count a hole twice, the first are kept" {
  expect rings_in(holes_of("abx bcx cd da", "axcd abcd")) == lettered("axcd")
  expect marks_in(holes_of("abx bcx cd da", "axcd {each("axcd", "dcxa", "abcd")}")) == [0]

  // Any three of a tetrahedron's rings add up to the fourth.
  expect marks_in(holes_of("abcd ef fg ge", "bcd abc acd abd gfe")) == [0, 1, 2, 4]
}

test "a known ring gives way to a shorter one, and a split says which" {
  holes = holes_of("abc cd da", "abcd")
  expect marks_in(holes) == [none] and rings_in(holes)[0].sorted() == ['a', 'c', 'd']
  expect holes.split(ring("abcd")) is :split([weight], _) and not weight.is_zero()
  expect marks_in(holes_of("abc cd da", "abcd dac")) == [1]
}

test "a known ring around two gaps is kept if it's as short as the ring of one" {
  expect marks_in(holes_of("ab bc ax xc cd de ea", "{each("abcde", "axcde")}")) == [none, 0]
}

test "known rings change nothing outside dimension 1" {
  (set, dimension) = (CellSet.of(sets.torus()), each(-1, 0, 2, 3))
  holes = set.holes(dimension, [[0], [0, 2, 4]]).list
  expect holes == set.holes(dimension).list and holes.all(hole => hole.known is none)
}

// Walks at random until it meets its own path. At a dead end, it returns a path that isn't a ring.
fn wander(edges: [List<Int>], edit rng: random.Rng) -> List<Int> {
  var path = copy (rng.choice(edges) else return [])
  loop {
    (before, last) = (path[path.size - 2], path[path.size - 1])
    onward = edges.filter(edge => edge.has(last) and not edge.has(before))
    next = (rng.choice(onward) else return path).sum() - last
    if path.find(next) is some(start) { return copy path[start..] }
    path.push(next)
  }
}

// Rings that tie, repeat, wander or can be filled, and those of a set that has since changed.
fn drawn_rings(listed: [List<Int>], edit rng: random.Rng) -> List<List<Int>> {
  edges = lying_on(listed, 1)
  var rings = List.filled_by(20, _ => wander(edges, edit rng))
  for _ in 0..2 {
    earlier = listed.filter(_ => rng.below(8) > 0) + [[rng.below(20), rng.below(20)]]
    rings.extend(rings_in(CellSet.of(shuffled_and_turned(earlier, edit rng)).holes(1)))
  }

  rng.shuffle(edit rings)
  rings.truncate(rng.below(rings.size + 1))
  rings
}

fn expect_known_rings(listed: [List<Int>], known: [List<Int>], edit rng: random.Rng) {
  set = CellSet.of(listed)
  (holes, usual) = (set.holes(1, known), rings_in(set.holes(1)))
  expect holes.list.map(hole => (hole.border.size(), hole.known)) == model_rings(listed, known)
  expect_holes(holes.list, listed, 1)

  var new = List<List<Int>>()
  for hole in holes.list {
    vertices = hole.ring else panic("every hole of dimension 1 has one")
    expect hole.border == Chain.ring(vertices)
    if hole.known is some(position) {
      expect vertices == known[position]
    } else {
      new.push(vertices)
    }
  }

  expect new == usual.filter(vertices => new.has(vertices))
  for border in usual.map(vertices => Chain.ring(vertices)) {
    expect holes.split(border) is :split(weights, patch)
      and adds_up(border, holes.list, weights, patch)
  }

  for own in [usual, rings_in(holes)] {
    again = CellSet.of(shuffled_and_turned(listed, edit rng)).holes(1, own)
    expect rings_in(again) == own
    for at, hole in again.list { expect hole.known == at }
  }
}

test "any set keeps the rings that the model does, and all of its own" (
  set: AnySet,
  others: AnySet,
) {
  listed = sets.numbered(set)
  var rng = random.new(1)
  known = sets.numbered(others) + drawn_rings(listed, edit rng)
  expect_known_rings(listed, known, edit rng)
}

test "surfaces and networks keep the rings that the model does, and all of their own" {
  seed = each(0..300)
  listed = sets.drawn_set(seed)
  var rng = random.new(seed)
  known = drawn_rings(listed, edit rng)
  expect_known_rings(listed, known, edit rng)
}
