// Exact Gaussian elimination, which either writes a target as a weighted sum of some columns, or
// shows why that can't be done.
import ./elimination { Elimination }
import ./fraction { Fraction }
import ./matrix { Column, Matrix, Step }

pub type Solver { row_count: Size, column_count: Size, internal readonly steps: List<Step> }

// `weights` has one for each column, and the weighted columns add up to the target. `readings` has
// one for each row, and they total zero on every column but not on the target.
pub type Answer = weights(List<Fraction>) | readings(List<Fraction>)

pub fn Solver.new(row_count: Size, take columns: List<Column>) -> Solver {
  column_count = columns.size
  var elimination = Elimination(Matrix(row_count, columns)), steps = List<Step>()
  while elimination.next_step() is some(step) { steps.push(step) }

  Solver { row_count, column_count, steps }
}

pub fn Solver.solve(self, target: Column) -> Answer {
  var rest = List.filled(@row_count, Fraction(0)), weights = List.filled(@column_count, Fraction(0))
  for row, entry in target { rest[row] = entry }

  // Each step's column clears its row, and no later one has an entry there.
  for step in @steps {
    if rest[step.row].is_zero() { continue }
    weight = over_pivot(replace(edit rest[step.row], Fraction(0)), step)
    for (row, entry) in step.others { rest[row] = rest[row].sub(entry.mul(weight)) }
    weights[step.column] = weight
  }

  if rest.find_where(entry => not entry.is_zero()) is some(row) {
    return :readings(@readings_from(row))
  }

  // So far the weights are for the columns as they were at their steps, so undo the subtractions.
  for step in reverse @steps {
    weights[step.column] = weights[step.column].sub(dot(step.multiples, weights))
  }

  :weights(weights)
}

// Reads 1 on one row that has no pivot and 0 on the other such rows, and then gives each pivot's
// row the reading that makes its column total zero. The total on a target is then what's left of
// it in that one row.
fn Solver.readings_from(self, row: Int) -> List<Fraction> {
  var readings = List.filled(@row_count, Fraction(0))
  readings[row] = Fraction(1)
  for step in reverse @steps {
    readings[step.row] = over_pivot(dot(step.others, readings), step).neg()
  }

  readings
}

// What `readings_from` gives for each of several rows that have no pivot. They're found in one
// pass, which spends nothing on the readings that are zero.
pub fn Solver.readings_from_each(self, rows: [Int]) -> List<Column> {
  transposed(@complete_readings(ones_at(rows, @row_count)), rows.size)
}

// For each of several columns, readings that total 1 on it and 0 on every other column. None of
// those columns may be a weighted sum of the others in the matrix.
pub fn Solver.readings_for_each(self, columns: [Int]) -> List<Column> {
  transposed(@complete_readings(@pivot_readings_for(columns)), columns.size)
}

// The readings that would give those totals if each step's column had only its pivot.
fn Solver.pivot_readings_for(self, columns: [Int]) -> List<Column> {
  var totals = ones_at(columns, @column_count), by_row = List.filled(@row_count, Column())
  for step in @steps {
    own = replace(edit totals[step.column], Column())
    if own.is_empty() { continue }
    for (column, multiple) in step.multiples { subtract(edit totals[column], own, multiple) }
    subtract(edit by_row[step.row], own, over_pivot(Fraction(-1), step))
  }

  by_row
}

// Changes the readings on each pivot's row to make up for those on its column's other rows.
fn Solver.complete_readings(self, take by_row: List<Column>) -> List<Column> {
  for step in reverse @steps {
    for (row, entry) in step.others {
      if by_row[row].is_empty() { continue }
      by_row.edit_two(step.row, row, (own, other) => {
        subtract(edit own, other, over_pivot(entry, step))
      })
    }
  }

  by_row
}

// For each of several columns that have no pivot, weights that make the columns add up to zero.
// That column has weight 1, and the others with no pivot have none.
pub fn Solver.zero_sum_with_each(self, columns: [Int]) -> List<Column> {
  var by_column = ones_at(columns, @column_count)
  for step in reverse @steps {
    for (column, multiple) in step.multiples {
      by_column.edit_two(step.column, column, (own, other) => subtract(edit own, other, multiple))
    }
  }

  transposed(by_column, columns.size)
}

// Each line holds its entry in every answer. To begin with, an answer has just a 1 in its own line.
fn ones_at(own_lines: [Int], line_count: Size) -> List<Column> {
  var lines = List.filled(line_count, Column())
  for answer, line in own_lines { lines[line][answer] = Fraction(1) }
  lines
}

fn subtract(edit line: Column, other: Column, times: Fraction) {
  for answer, entry in other {
    edit held = line.get_or_insert(answer, Fraction(0))
    held = held.sub(entry.mul(times))
    if held.is_zero() { line.swap_remove(answer) }
  }
}

fn transposed(take lines: List<Column>, answer_count: Size) -> List<Column> {
  var answers = List.filled(answer_count, Column())
  for line, entries in take lines {
    for answer, entry in entries { answers[answer][line] = entry }
  }

  answers
}

fn over_pivot(amount: Fraction, step: Step) -> Fraction {
  amount.div(step.pivot) else panic("no pivot is zero")
}

fn dot(entries: [(Int, Fraction)], values: [Fraction]) -> Fraction {
  var total = Fraction(0)
  for (at, entry) in entries {
    if not values[at].is_zero() { total = total.add(entry.mul(values[at])) }
  }

  total
}
