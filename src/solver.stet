// Exact Gaussian elimination, which either writes a target as a weighted sum of some columns, or
// shows why that can't be done.
import ./fraction { Fraction }
import ./matrix { Column, Matrix, Step }

pub type Solver { row_count: Size, column_count: Size, internal readonly steps: List<Step> }

// `weights` has one for each column, and the weighted columns add up to the target. `readings` has
// one for each row, and they total zero on every column but not on the target.
pub type Answer = weights(List<Fraction>) | readings(List<Fraction>)

pub fn Solver.new(row_count: Size, take columns: List<Column>) -> Solver {
  column_count = columns.size
  var matrix = Matrix(row_count, columns), steps = List<Step>()
  while matrix.eliminate_next() is some(step) { steps.push(step) }

  Solver { row_count, column_count, steps }
}

pub fn Solver.solve(self, target: Column) -> Answer {
  var rest = List.filled(@row_count, Fraction(0)), weights = List.filled(@column_count, Fraction(0))
  for row, entry in target { rest[row] = entry }

  // Each step's column clears its row, and no later one has an entry there.
  for step in @steps {
    if rest[step.row].is_zero() { continue }
    weight = over_pivot(replace(edit rest[step.row], Fraction(0)), step)
    for (row, entry) in step.others { rest[row] = rest[row].sub(entry.mul(weight)) }
    weights[step.column] = weight
  }

  if rest.find_where(entry => not entry.is_zero()) is some(row) {
    return :readings(@readings_from(row))
  }

  // So far the weights are for the columns as they were at their steps, so undo the subtractions.
  for step in reverse @steps {
    weights[step.column] = weights[step.column].sub(dot(step.multiples, weights))
  }

  :weights(weights)
}

// Reads 1 on one row that has no pivot and 0 on the other such rows, and then gives each pivot's
// row the reading that makes its column total zero. The total on a target is then what's left of
// it in that one row.
fn Solver.readings_from(self, row: Int) -> List<Fraction> {
  var readings = List.filled(@row_count, Fraction(0))
  readings[row] = Fraction(1)
  for step in reverse @steps {
    readings[step.row] = over_pivot(dot(step.others, readings), step).neg()
  }

  readings
}

fn over_pivot(amount: Fraction, step: Step) -> Fraction {
  amount.div(step.pivot) else panic("no pivot is zero")
}

fn dot(entries: [(Int, Fraction)], values: [Fraction]) -> Fraction {
  var total = Fraction(0)
  for (at, entry) in entries {
    if not values[at].is_zero() { total = total.add(entry.mul(values[at])) }
  }

  total
}
