import random
import /bench/cell_order { shuffled_and_turned }

// `fill` is only as sure as its checks, so these try them on wrong answers.

test "a patch with a cell that isn't available is caught" {
  available = CellSet<Int>.of([[0, 1, 2], [0, 2, 3]])
  expect available.has_cells_of(Chain<Int>.cell([2, 1, 0]))
  expect not available.has_cells_of(Chain<Int>.cell([0, 1, 2]).add(Chain<Int>.cell([0, 1, 3])))
}

test "a measurement that shows nothing is caught" {
  available = CellSet<Int>.of([[4, 5, 6], [0, 1, 3]])
  border = Chain<Int>.ring([0, 1, 2])
  expect available.is_refuted(border, Measurement.of(Chain<Int>.cell([1, 2])))
  expect not available.is_refuted(border, Measurement.of(Chain<Int>.cell([0, 1])))
  expect not available.is_refuted(border, Measurement<Int>.zero())
}

// Sensors along a corridor, with a cell for any `width` of them that are all within reach.
fn corridor(count: Int, reach: Int, width: Int) -> List<List<Int>> {
  if width == 1 { return List.filled_by(count, first => [first]) }
  var wider = List<List<Int>>()
  for cell in corridor(count, reach, width - 1) {
    for next in cell[cell.size - 1] + 1..min(cell[0] + reach + 1, count) {
      wider.push(cell + [next])
    }
  }

  wider
}

// How many of the matrix's entries the elimination changes, which sets its time and memory.
fn work_for(available: [List<Int>]) -> Int {
  CellSet.of(available).solver.steps.sum(step => (1 + step.multiples.size) * (1 + step.others.size))
}

test "sensors that all hear each other take a few changes for each cell, even when shuffled" {
  var available = corridor(40, 40, 3), rng = random.new(1)
  rng.shuffle(edit available)
  expect work_for(available) <= 12 * available.size
}

test "cells of any dimension and density take little more work in any order than in a tidy one" {
  (count, reach, width) =
    each((60, 60, 2), (100, 20, 2), (24, 24, 3), (30, 15, 3), (40, 8, 3), (14, 14, 4), (20, 9, 4))
  var available = corridor(count, reach, width), rng = random.new(1)
  tidy = work_for(available)
  for _ in 0..5 {
    available = shuffled_and_turned(available, edit rng)
    expect work_for(available) <= tidy + tidy / 4
  }
}

fn hole_with(border: Chain<Int>, edges: [List<Int>], set: CellSet<Int>) -> Hole<Int> {
  var readings = Sum.zero()
  for edge in edges {
    readings.add_cell(set.numbering.find(edge) else panic("it's known"), Fraction(1))
  }

  Hole { border, measurement: Measurement.of(Chain.from_sum(copy set.numbering, readings)) }
}

test "holes whose measurements or borders are wrong are caught" {
  set = CellSet<Int>.of([[0, 1, 2], [2, 3], [3, 0], [3, 4], [4, 0]])
  (near, far) = (Chain<Int>.ring([0, 2, 3]), Chain<Int>.ring([0, 3, 4]))
  first = hole_with(near, [[2, 3]], set)
  (second, is_right) = each(
    (hole_with(far, [[3, 4]], set), true),
    (hole_with(far, [], set), false),
    (hole_with(far, [[4, 3]], set), false),
    (hole_with(far, [[3, 4], [4, 0]], set), false),
    (hole_with(far, [[0, 3]], set), false),
    (hole_with(far, [[3, 4], [0, 1]], set), false),
    (hole_with(Chain<Int>.path([0, 3, 4]), [[3, 4]], set), false),
  )

  expect set.tells_apart([first, second]) == is_right
}

test "a split that's wrong is caught" {
  holes = CellSet<Int>.of([[0, 1, 2], [2, 3], [3, 0]]).holes(1)
  (border, patch) = (Chain<Int>.ring([0, 1, 2, 3]), Chain<Int>.cell([0, 1, 2]))
  turns = holes.list[0].border.weight([2, 3])
  expect holes.is_split_of(border, [turns], patch)
  expect not holes.is_split_of(border, [turns.neg()], patch)
  expect not holes.is_split_of(border, [turns], Chain.zero())
  expect not holes.is_split_of(border, [turns, Fraction(0)], patch)
  expect not holes.is_split_of(border, [Fraction(0)], patch.add(Chain<Int>.cell([0, 2, 3])))
}

// A split goes over its solver's steps.
fn work_to_split(holes: Holes<Int>) -> Int {
  holes.solver.steps.sum(step => 1 + step.others.size + step.multiples.size)
}

test "a split's work on a ladder is in proportion to the set" {
  ladder: List<List<Int>> =
    List.filled_by(200, at => [2 * at, 2 * at + 1]) + List.filled_by(398, at => [at, at + 2])
  expect work_to_split(CellSet.of(ladder).holes(1)) <= 2 * ladder.size
}

// A tube's only outside is its ends, so the measurement of each square has to run along it, and
// totaling them all would take quadratic time. It's five pipes around, so that a ring around it
// can't stand in for a square.
test "a split's work is in proportion to the set, however long the measurements are" {
  tube: List<List<Int>> = List.filled_by(500, at => [at, at / 5 * 5 + (at + 1) % 5])
    + List.filled_by(495, at => [at, at + 5])
  holes = CellSet.of(tube).holes(1)
  expect holes.list.sum(hole => hole.measurement.terms().size) >= 10 * tube.size
  expect work_to_split(holes) <= 2 * tube.size
}
