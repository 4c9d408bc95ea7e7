// A sparse matrix of fractions that's taken apart one pivot at a time.
import ./fraction { Fraction }

// A column's entries by row. None of them is zero.
pub type Column = Map<Int, Fraction>

// Numbers that aren't zero, each with the position of its row or its column.
pub type Entries = List<(Int, Fraction)>

// One pivot. Multiples of its column were subtracted from the others to clear its row, and then
// the column was removed.
pub data Step {
  row: Int,
  column: Int,
  pivot: Fraction,
  others: Entries,     // The column's other entries at that time, by row.
  multiples: Entries,  // How much of it was subtracted, by column.
}

pub type Matrix {
  pub readonly columns: List<Column>,
  pub readonly rows: List<Set<Int>>,  // For each row, the columns that have an entry in it.
}

pub fn Matrix.new(row_count: Size, take columns: List<Column>) -> Matrix {
  var rows = List.filled(row_count, Set<Int>())
  for column, entries in columns {
    for row, _ in entries { rows[row].add(column) }
  }

  Matrix { columns, rows }
}

// Pivots on one entry, which empties its row and its column.
pub fn Matrix.eliminate(edit self, row: Int, column: Int) -> Step {
  var entries = @remove_column(column)
  pivot = entries.swap_remove(row) else panic("the pivot is in its column")
  others = entries.into_list()

  var multiples = Entries()
  for target in replace(edit @rows[row], Set()) {
    cleared = @columns[target].swap_remove(row) else panic("a row lists only its own columns")
    multiple = cleared.div(pivot) else panic("no entry is zero")
    for (changed, entry) in others { @subtract(changed, target, entry.mul(multiple)) }
    multiples.push((target, multiple))
  }

  Step { row, column, pivot, others, multiples }
}

// Each column's total along a target, leaving out those that are 0.
pub fn Matrix.totals_along(self, target: Column) -> Column {
  var totals = Column()
  for row, weight in target {
    for column in @rows[row] {
      edit total = totals.get_or_insert(column, Fraction(0))
      total = total.add(@columns[column][row].mul(weight))
    }
  }

  totals.retain((_, total) => not total.is_zero())
  totals
}

// Subtracts multiples of one column from the others so that they total 0 along a target, and then
// empties it. Its own total mustn't be 0. Returns the others that changed.
pub fn Matrix.use_up(edit self, own: Int, target: Column) -> List<Int> {
  var totals = @totals_along(target)
  own_total = totals.swap_remove(own) else panic("the column meets the target")
  entries = @remove_column(own)
  for column, total in totals {
    multiple = total.div(own_total) else panic("its total isn't zero")
    for row, entry in entries { @subtract(row, column, entry.mul(multiple)) }
  }

  totals.keys()
}

fn Matrix.remove_column(edit self, column: Int) -> Column {
  entries = replace(edit @columns[column], Column())
  for row, _ in entries { @rows[row].swap_remove(column) }
  entries
}

fn Matrix.subtract(edit self, row: Int, column: Int, amount: Fraction) {
  edit entries = @columns[column]
  rest = if entries.get(row) is some(entry) { entry.sub(amount) } else { amount.neg() }
  if rest.is_zero() {
    entries.swap_remove(row)
    @rows[row].swap_remove(column)
  } else if entries.put(row, rest) is none {
    @rows[row].add(column)
  }
}
