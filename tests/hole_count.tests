import chains { CellSet }
import ./hole_model { model_count }
import ./sets { AnySet, lettered }

// The counts in dimensions 0 to 3.
fn counts<V: Key + Copy + Owned>(listed: [List<V>]) -> List<Int> {
  set = CellSet.of(listed)
  List.filled_by(4, dimension => set.hole_count(dimension))
}

expect counts(lettered("abc cd da")) == [2, 1, 0, 0]
expect counts(sets.sheet_with_two_gaps()) == [63, 2, 0, 0]
expect counts(sets.torus()) == [7, 2, 1, 0]
expect counts(sets.projective_plane()) == [6, 0, 0, 0]
expect counts(sets.twisted_band()) == [5, 1, 0, 0]
expect counts(lettered("ab bc de f")) == [3, 0, 0, 0]

test "a tetrahedron fills its cavity, but makes no edge or triangle available" {
  expect counts(lettered("abc abd acd bcd")) == [4, 0, 1, 0]
  expect counts(lettered("abc abd acd bcd abcd")) == [4, 0, 0, 0]
  expect counts(lettered("abcd")) == [4, 3, 0, 0]
}

test "no cells, and cells that repeat a vertex, make no holes" {
  expect counts(lettered(each("", "abb aa"))) == [0, 0, 0, 0]
}

test "a dimension with no cells, or below zero, has no holes" {
  dimension = each(Int.min_value(), -2, -1, 3, Int.max_value())
  expect CellSet.of(sets.torus()).hole_count(dimension) == 0
}

test "a wide cell isn't taken apart into the dimensions that weren't asked for" {
  set = CellSet<Int>.of([List.filled_by(60, vertex => vertex)])
  expect set.hole_count(1) == 59 * 58 / 2 and set.hole_count(57) == 59 and set.hole_count(58) == 0
}

fn matches_model(listed: [List<Int>]) -> Bool {
  counts(listed) == List.filled_by(4, dimension => model_count(listed, dimension))
}

test "any set has the model's counts" (set: AnySet) { expect matches_model(sets.numbered(set)) }

test "surfaces and networks have the model's counts" {
  expect matches_model(sets.drawn_set(each(0..200)))
}
