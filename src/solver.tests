import random
import ./elimination { first_independent }

fn sparse(entries: [Int]) -> Column {
  var column = Column()
  for row, entry in entries {
    if entry != 0 { column[row] = Fraction(entry) }
  }

  column
}

fn dense(entries: Entries, size: Size) -> List<Fraction> {
  var values = List.filled(size, Fraction(0))
  for (at, entry) in entries { values[at] = entry }
  values
}

fn total(entries: [Int], values: [Fraction]) -> Fraction {
  var total = Fraction(0)
  for at, entry in entries { total = total.add(values[at].mul(Fraction(entry))) }
  total
}

// Checks the answer against the whole matrix, and returns whether it was a solution. Either kind
// of answer rules out the other, so this needs no second solver.
fn is_solved(columns: [List<Int>], target: [Int]) -> Bool {
  match Solver(target.size, columns.map(column => sparse(column))).solve(sparse(target)) {
    :weights(weights) => {
      for row, entry in target {
        expect total(columns.map(column => column[row]), weights) == Fraction(entry)
      }

      true
    }
    :readings(readings) => {
      expect columns.all(column => total(column, readings).is_zero())
      expect not total(target, readings).is_zero()
      false
    }
  }
}

expect is_solved([], []) and is_solved([], [0]) and not is_solved([], [1])
expect is_solved([[2, 1], [1, 3]], [1, 0])
expect not is_solved([[1, 2], [2, 4], [0, 0]], [1, 0])

type Entry = Int where -2 <= it <= 2

test "every small system gets a right answer" (columns: List<[Entry; 5]>, target: [Entry; 5]) {
  _ = is_solved(columns.map(column => column.map(n => Int(n))), target.map(n => Int(n)))
}

test "readings single out each column that no others add up to" (drawn: List<[Entry; 5]>) {
  columns = drawn.map(column => column.map(n => Int(n)))
  needed = List
    .filled_by(columns.size, at => at)
    .filter(at => not is_solved(columns[..at] + columns[at + 1..], columns[at]))
  answers = Solver(5, columns.map(column => sparse(column))).readings_for_columns(needed)
  for answer, own in needed {
    readings = dense(answers[answer], 5)
    for at, column in columns { expect total(column, readings) == Fraction(Int(at == own)) }
  }
}

test "the first independent columns are those that no earlier ones add up to" (
  drawn: List<[Entry; 5]>,
) {
  columns = drawn.map(column => column.map(n => Int(n)))
  expect first_independent(Matrix(5, columns.map(column => sparse(column))))
    == List
      .filled_by(columns.size, at => at)
      .filter(at => not is_solved(columns[..at], columns[at]))
}

test "weights can outgrow an Int" {
  var rng = random.new(1)
  columns = List.filled_by(12, _ => List.filled_by(12, _ => rng.below(1 << 40)))
  target = List.filled_by(12, row => row)
  expect is_solved(columns, target) and not is_solved(columns[1..], target)
}
