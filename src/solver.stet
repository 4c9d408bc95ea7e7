// Exact Gaussian elimination, which either writes a target as a weighted sum of some columns, or
// shows why that can't be done.
import ./elimination { Elimination }
import ./fraction { Fraction }
import ./matrix { Column, Entries, Matrix, Step }

pub type Solver { row_count: Size, column_count: Size, internal readonly steps: List<Step> }

// `weights` has one for each column, and the weighted columns add up to the target. `readings` has
// one for each row, and they total zero on every column but not on the target.
pub type Answer = weights(List<Fraction>) | readings(List<Fraction>)

pub fn Solver.new(row_count: Size, take columns: List<Column>) -> Solver {
  column_count = columns.size
  var elimination = Elimination(Matrix(row_count, columns)), steps = List<Step>()
  while elimination.next_step() is some(step) { steps.push(step) }

  Solver { row_count, column_count, steps }
}

pub fn Solver.solve(self, target: Column) -> Answer {
  var rest = List.filled(@row_count, Fraction(0)), weights = List.filled(@column_count, Fraction(0))
  for row, entry in target { rest[row] = entry }

  // Each step's column clears its row, and no later one has an entry there.
  for step in @steps {
    if rest[step.row].is_zero() { continue }
    weight = over_pivot(replace(edit rest[step.row], Fraction(0)), step)
    for (row, entry) in step.others { rest[row] = rest[row].sub(entry.mul(weight)) }
    weights[step.column] = weight
  }

  // These readings are 0 on every other row that has no pivot. So their total on the target is
  // what's left of it in this one.
  if rest.find_where(entry => not entry.is_zero()) is some(row) {
    var readings = List.filled(@row_count, Fraction(0))
    readings[row] = Fraction(1)
    return :readings(@complete_readings(readings))
  }

  // So far the weights are for the columns as they were at their steps, so undo the subtractions.
  for step in reverse @steps {
    weights[step.column] = weights[step.column].sub(dot(step.multiples, weights))
  }

  :weights(weights)
}

// The rows that have no pivot, in order.
pub fn Solver.rows_without_pivots(self) -> List<Int> {
  pivots = Set.of(@steps.map(step => step.row))
  List.filled_by(@row_count, row => row).filter(row => not pivots.has(row))
}

// For each of several rows that have no pivot, readings that total zero on every column. They're 1
// on that row, and 0 on the other rows that have no pivot.
pub fn Solver.readings_from_rows(self, rows: [Int]) -> List<Entries> {
  transposed(@complete_readings(ones_at(rows, @row_count)), rows.size)
}

// For each of several columns, readings that total 1 on it and 0 on every other column. None of
// those columns may be a weighted sum of the others in the matrix.
pub fn Solver.readings_for_columns(self, columns: [Int]) -> List<Entries> {
  transposed(@complete_readings(@totals_at_steps(columns)), columns.size)
}

// On each pivot's row, what the readings have to total on its column as it was at that step.
fn Solver.totals_at_steps(self, columns: [Int]) -> List<ByAnswer> {
  var by_column = ones_at(columns, @column_count), by_row = List.filled(@row_count, ByAnswer {})
  for step in @steps {
    own = replace(edit by_column[step.column], ByAnswer {})
    for (column, multiple) in step.multiples { by_column[column].subtract(own, multiple) }
    by_row[step.row] = own
  }

  by_row
}

// Takes the reading on each row that has no pivot, and on each pivot's row, the total that its
// column should have. It replaces those totals with the readings that give them.
fn Solver.complete_readings<T: Amount + Owned>(self, take by_row: List<T>) -> List<T> {
  for step in reverse @steps {
    for (row, entry) in step.others {
      by_row.edit_two(step.row, row, (own, other) => own.subtract(other, entry))
    }

    by_row[step.row].divide_by_pivot(step)
  }

  by_row
}

// For each of several columns that have no pivot, weights that make the columns add up to zero.
// That column has weight 1, and the others with no pivot have none.
pub fn Solver.zero_sums_with_columns(self, columns: [Int]) -> List<Entries> {
  var by_column = ones_at(columns, @column_count)
  for step in reverse @steps {
    for (column, multiple) in step.multiples {
      by_column.edit_two(step.column, column, (own, other) => own.subtract(other, multiple))
    }
  }

  transposed(by_column, columns.size)
}

// To begin with, each answer has just a 1, in its own row or column.
fn ones_at(own_lines: [Int], line_count: Size) -> List<ByAnswer> {
  var lines = List.filled(line_count, ByAnswer {})
  for answer, line in own_lines { lines[line].entries[answer] = Fraction(1) }
  lines
}

// What a row or a column holds while answers are worked out. For one answer that's just a fraction,
// since a table for each row would slow a refusal.
trait Amount {
  subtract(edit self, other: Self, times: Fraction)
  divide_by_pivot(edit self, step: Step)
}

Fraction is Amount {
  fn subtract(edit self, other: Self, times: Fraction) {
    if not other.is_zero() { self = @sub(other.mul(times)) }
  }

  fn divide_by_pivot(edit self, step: Step) {
    if not @is_zero() { self = over_pivot(self, step) }
  }
}

// One row's or column's entry in each of several answers, by the answer's position. Zeros are left
// out, so that finding all of the answers in one pass spends nothing on them.
type ByAnswer { entries: Map<Int, Fraction> = Map() }

ByAnswer is Amount {
  fn subtract(edit self, other: Self, times: Fraction) {
    for answer, entry in other.entries {
      edit held = @entries.get_or_insert(answer, Fraction(0))
      held = held.sub(entry.mul(times))
      if held.is_zero() { @entries.swap_remove(answer) }
    }
  }

  fn divide_by_pivot(edit self, step: Step) {
    for _, edit entry in @entries { entry = over_pivot(entry, step) }
  }
}

fn transposed(take lines: List<ByAnswer>, answer_count: Size) -> List<Entries> {
  var answers = List.filled(answer_count, Entries())
  for line, held in take lines {
    for answer, entry in held.entries { answers[answer].push((line, entry)) }
  }

  answers
}

fn over_pivot(amount: Fraction, step: Step) -> Fraction {
  amount.div(step.pivot) else panic("no pivot is zero")
}

fn dot(entries: Entries, values: [Fraction]) -> Fraction {
  var total = Fraction(0)
  for (at, entry) in entries {
    if not values[at].is_zero() { total = total.add(entry.mul(values[at])) }
  }

  total
}
