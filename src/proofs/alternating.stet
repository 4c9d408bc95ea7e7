// What it means for two lists of any vertices to be the same cell, or each other's reverse. Nothing
// here depends on how a chain numbers or stores its vertices.
import ./parity {
  has_no_repeats, is_ascending, parity, passing, swap_flips, swapped, zero_means_repeat,
}

// Lets a claim range over lists of any length, and not only those that fit in memory.
pub spec data AnyCell<V> { vertices: List<V> }

// Returns 1 if an even number of swaps turns `cell` into `other`, and -1 if an odd number does.
// Returns 0 if their vertices differ, or if one is repeated.
pub spec fn sign_between<V: Key>(cell: [V], other: [V]) -> Int {
  opaque

  claim -1 <= result <= 1

  if is_permutation(cell, other) { parity(positions(cell, other)) } else { 0 }
}

pub spec fn positions<V: Key>(cell: [V], other: [V]) -> [Int] {
  cell.map(vertex => other.find(vertex) else -1)
}

// Whether a number on each cell changes its sign whenever two neighboring vertices are swapped.
pub spec fn is_alternating<V: Key>(value: fn([V]) -> Int) -> Bool {
  opaque

  every cell: AnyCell<V> {
    every at in 1..cell.vertices.size {
      value(swapped(cell.vertices, at - 1, at)) == -value(cell.vertices)
    }
  }
}

pub proof fn flips<V: Key>(value: fn([V]) -> Int, cell: [V], i: Int, j: Int) {
  require is_alternating(value), 0 <= i < j < cell.size
  decreases j - i
  claim value(swapped(cell, i, j)) == -value(cell)

  if i < j - 1 {
    first = swapped(cell, j - 1, j)
    second = swapped(first, i, j - 1)
    flips(value, cell, j - 1, j)
    flips(value, first, i, j - 1)
    flips(value, second, j - 1, j)
    prove swapped(second, j - 1, j) == swapped(cell, i, j)
  } else {
    neighbors(value, AnyCell { vertices: cell }, j)
  }
}

proof fn neighbors<V: Key>(value: fn([V]) -> Int, cell: AnyCell<V>, at: Int) {
  require is_alternating(value), 0 < at < cell.vertices.size
  claim value(swapped(cell.vertices, at - 1, at)) == -value(cell.vertices)
}

pub proof fn sign_alternates<V: Key>(other: [V]) {
  claim is_alternating<V>(cell => sign_between(cell, other))

  prove every cell: AnyCell<V> {
    every at in 1..cell.vertices.size {
      sign_between(swapped(cell.vertices, at - 1, at), other) == -sign_between(cell.vertices, other)
    }
  } by {
    sign_flips(cell.vertices, other, at - 1, at)
  }
}

pub proof fn sign_flips<V: Key>(cell: [V], other: [V], i: Int, j: Int) {
  require 0 <= i < j < cell.size
  claim sign_between(swapped(cell, i, j), other) == -sign_between(cell, other)
  claim is_permutation(swapped(cell, i, j), other) == is_permutation(cell, other)

  prove is_permutation(swapped(cell, i, j), cell)
  prove positions(swapped(cell, i, j), other) == swapped(positions(cell, other), i, j)

  swap_flips(positions(cell, other), i, j)
}

proof fn ascending_is_even(vertices: [Int]) {
  require is_ascending(vertices)
  claim parity(vertices) == 1

  if vertices.last() is some(last) {
    ascending_is_even(vertices[..vertices.size - 1])
    passes_nothing(vertices[..vertices.size - 1], last)
  }
}

proof fn passes_nothing(earlier: [Int], vertex: Int) {
  require every other in earlier { other < vertex }
  claim passing(earlier, vertex) == 1
}

pub proof fn sign_with_itself<V: Key>(cell: [V]) {
  claim sign_between(cell, cell) == if has_no_repeats(cell) { 1 } else { 0 }

  if has_no_repeats(cell) {
    ascending_is_even(positions(cell, cell))
  } else {
    zero_means_repeat(positions(cell, cell))
  }
}

// A cell that repeats a vertex is its own reverse.
pub proof fn repeat_is_zero<V: Key>(value: fn([V]) -> Int, cell: [V]) {
  require is_alternating(value)
  claim has_no_repeats(cell) or value(cell) == 0

  prove every j in 0..cell.size {
    every i in 0..j { cell[i] != cell[j] or value(cell) == 0 }
  } by {
    flips(value, cell, i, j)
    prove swapped(cell, i, j) == cell
  }
}

pub proof fn reordering<V: Key>(value: fn([V]) -> Int, cell: [V], other: [V]) {
  require is_alternating(value), is_permutation(cell, other)
  claim value(cell) == sign_between(cell, other) * value(other)

  reordering_from(value, cell, other, 0)
}

// Swaps the vertices into place, one at a time.
proof fn reordering_from<V: Key>(value: fn([V]) -> Int, cell: [V], other: [V], at: Int) {
  require is_alternating(value), is_permutation(cell, other), cell.size == other.size
  require 0 <= at <= cell.size, cell[..at] == other[..at]
  decreases cell.size - at
  claim value(cell) == sign_between(cell, other) * value(other)

  if at == cell.size {
    prove cell == other
    sign_with_itself(cell)
    repeat_is_zero(value, cell)
  } else if cell[at] == other[at] {
    reordering_from(value, cell, other, at + 1)
  } else {
    comes_later(cell, other, at)
    later = at + (cell[at..].find(other[at]) else 0)
    flips(value, cell, at, later)
    sign_flips(cell, other, at, later)
    reordering_from(value, swapped(cell, at, later), other, at + 1)
  }
}

proof fn comes_later<V: Key>(cell: [V], other: [V], at: Int) {
  require is_permutation(cell, other),
    0 <= at < cell.size,
    at < other.size,
    cell[..at] == other[..at]
  claim cell[at..].has(other[at])

  permutation_count_of(cell, other, other[at])
}

pub proof fn sign_is_symmetric<V: Key>(cell: [V], other: [V]) {
  claim sign_between(cell, other) == sign_between(other, cell)
  claim (sign_between(cell, other) != 0) == (is_permutation(cell, other) and has_no_repeats(cell))

  if is_permutation(cell, other) {
    sign_alternates(other)
    sign_with_itself(cell)
    reordering<V>(each => sign_between(each, cell), cell, other)
  }
}

pub proof fn signs_multiply<V: Key>(first: [V], second: [V], third: [V]) {
  claim if sign_between(first, second) != 0 {
    sign_between(first, third) == sign_between(first, second) * sign_between(second, third)
  }

  sign_alternates(third)
  if sign_between(first, second) != 0 {
    reordering<V>(each => sign_between(each, third), first, second)
  }
}

// Of all ascending cells, only `key` has the same vertices as `cell`.
pub proof fn sign_from_ascending(stored: [Int], cell: [Int], key: [Int]) {
  require is_ascending(stored), is_permutation(key, cell), parity(cell) == 0 or is_ascending(key)
  claim sign_between(stored, cell) == if stored == key { parity(cell) } else { 0 }
  claim parity(stored) == 1

  ascending_is_even(stored)
  if is_permutation(stored, cell) {
    reordering<Int>(each => parity(each), cell, stored)
    if parity(cell) != 0 { permutation_sorted(stored, key, (a, b) => a < b) }
  }
}

pub proof fn sign_after_sorting(cell: [Int], key: [Int], other: [Int]) {
  require is_permutation(key, cell), parity(cell) == 0 or is_ascending(key)
  claim sign_between(cell, other) == parity(cell) * sign_between(key, other)

  sign_alternates(other)
  reordering<Int>(each => sign_between(each, other), cell, key)
  zero_means_repeat(cell)
  if parity(cell) != 0 { sign_from_ascending(key, cell, key) }
}

// Cells compare in the same way after each vertex is replaced with its position in a list.
pub proof fn renaming_keeps_signs<V: Key>(cell: [V], other: [V], known: [V]) {
  require known.size <= Int.max_value(), every vertex in cell { known.has(vertex) }
  claim sign_between(cell, other) == sign_between(positions(cell, known), positions(other, known))

  (numbers, other_numbers) = (positions(cell, known), positions(other, known))
  permutation_map(cell, other, vertex => known.find(vertex) else -1)
  if is_permutation(numbers, other_numbers) {
    prove every number in other_numbers { number >= 0 }
    if cell.size > 0 {
      prove numbers.map(number => known.get(number) else cell[0]) == cell
      prove other_numbers.map(number => known.get(number) else cell[0]) == other
      permutation_map(numbers, other_numbers, number => known.get(number) else cell[0])
    }

    prove is_permutation(cell, other)
    prove positions(numbers, other_numbers) == positions(cell, other)
  }
}
