// What an orientation is, in terms for proofs, and why swapping two vertices flips it.

// The product of a sign for each pair of vertices.
pub spec fn parity(vertices: [Int]) -> Int {
  claim -1 <= result <= 1

  last = vertices.last() else return 1
  earlier = vertices[..vertices.size - 1]
  parity(earlier) * passing(earlier, last)
}

// The product for the pairs that end in one vertex.
pub spec fn passing(earlier: [Int], vertex: Int) -> Int {
  claim -1 <= result <= 1
  claim (result == 0) == earlier.has(vertex)

  last = earlier.last() else return 1
  passing(earlier[..earlier.size - 1], vertex) * pair_sign(last, vertex)
}

spec fn pair_sign(first: Int, second: Int) -> Int {
  if first < second { 1 } else if first > second { -1 } else { 0 }
}

pub spec fn swapped<V: Exact>(vertices: [V], i: Int, j: Int) -> [V] {
  require 0 <= i < j < vertices.size

  vertices.with_item_at(i, vertices[j]).with_item_at(j, vertices[i])
}

// A swap of distant vertices is a nearer one between two swaps of neighbors.
pub proof fn swap_flips(vertices: [Int], i: Int, j: Int) {
  require 0 <= i < j < vertices.size
  decreases j - i
  claim parity(swapped(vertices, i, j)) == -parity(vertices)

  neighbors_flip(vertices, j)
  if i < j - 1 {
    first = swapped(vertices, j - 1, j)
    second = swapped(first, i, j - 1)
    swap_flips(first, i, j - 1)
    neighbors_flip(second, j)
  }
}

proof fn neighbors_flip(vertices: [Int], at: Int) {
  require 0 < at < vertices.size
  claim parity(swapped(vertices, at - 1, at)) == -parity(vertices)

  end = vertices.size - 1
  if at < end {
    neighbors_flip(vertices[..end], at)
    passing_ignores_order(vertices[..end], at, vertices[end])
  } else {
    (rest, a, b) = (vertices[..end - 1], vertices[end - 1], vertices[end])
    last_two(rest, a, b)
    last_two(rest, b, a)
  }
}

proof fn last_two(rest: [Int], a: Int, b: Int) {
  claim parity(rest + [a, b])
    == parity(rest) * passing(rest, a) * passing(rest, b) * pair_sign(a, b)
}

proof fn passing_ignores_order(earlier: [Int], at: Int, vertex: Int) {
  require 0 < at < earlier.size
  claim passing(swapped(earlier, at - 1, at), vertex) == passing(earlier, vertex)

  end = earlier.size - 1
  if at < end { passing_ignores_order(earlier[..end], at, vertex) }
}

pub spec fn is_ascending(vertices: [Int]) -> Bool {
  every j in 0..vertices.size {
    every i in 0..j { vertices[i] < vertices[j] }
  }
}

pub spec fn has_no_repeats<V: Exact>(vertices: [V]) -> Bool {
  vertices.all_distinct(vertex => vertex)
}

pub proof fn zero_means_repeat(vertices: [Int]) {
  claim (parity(vertices) != 0) == has_no_repeats(vertices)

  if vertices.size > 0 { zero_means_repeat(vertices[..vertices.size - 1]) }
}
