// A sparse matrix of fractions that's taken apart one pivot at a time.
import ./fraction { Fraction }

// A column's entries by row. None of them is zero.
pub type Column = Map<Int, Fraction>

// One pivot. Multiples of its column were subtracted from the others to clear its row, and then
// the column was removed.
pub data Step {
  row: Int,
  column: Int,
  pivot: Fraction,
  others: List<(Int, Fraction)>,     // The column's other entries at that time, by row.
  multiples: List<(Int, Fraction)>,  // How much of it was subtracted, by column.
}

// Rows or columns by their number of entries. A line is pushed again whenever it changes, so an
// item is out of date if its size is no longer the line's.
type Queue = Heap<(Int, Int)>

pub type Matrix {
  pub readonly columns: List<Column>,
  rows: List<Set<Int>>,  // For each row, the columns that have an entry in it.
  column_queue: Queue,
  row_queue: Queue,
}

pub fn Matrix.new(row_count: Size, take columns: List<Column>) -> Matrix {
  var rows = List.filled(row_count, Set<Int>())
  for column, entries in columns {
    for row, _ in entries { rows[row].add(column) }
  }

  column_queue = Heap.of(List.filled_by(columns.size, at => (columns[at].size, at)), is_shorter)
  row_queue = Heap.of(List.filled_by(row_count, at => (rows[at].size, at)), is_shorter)
  Matrix { columns, rows, column_queue, row_queue }
}

// Removes one row and one column, or returns none if no entries are left.
pub fn Matrix.eliminate_next(edit self) -> Step? {
  (row, column) = try @choose_pivot()
  var entries = replace(edit @columns[column], Column())
  for changed, _ in entries { @rows[changed].swap_remove(column) }
  pivot = entries.swap_remove(row) else panic("the pivot is in its column")
  others = entries.into_list()

  var multiples = List<(Int, Fraction)>()
  for target in replace(edit @rows[row], Set()) {
    cleared = @columns[target].swap_remove(row) else panic("a row lists only its own columns")
    multiple = cleared.div(pivot) else panic("no entry is zero")
    for (changed, entry) in others { @subtract(changed, target, entry.mul(multiple)) }
    @column_queue.push((@columns[target].size, target), is_shorter)
    multiples.push((target, multiple))
  }

  for (changed, _) in others { @row_queue.push((@rows[changed].size, changed), is_shorter) }

  Step { row, column, pivot, others, multiples }
}

// Each column's total along a target, leaving out those that are 0.
pub fn Matrix.totals_along(self, target: Column) -> Column {
  var totals = Column()
  for row, weight in target {
    for column in @rows[row] {
      edit total = totals.get_or_insert(column, Fraction(0))
      total = total.add(@columns[column][row].mul(weight))
    }
  }

  totals.retain((_, total) => not total.is_zero())
  totals
}

// Scales one column so that it totals 1 along a target, and subtracts multiples of it from the
// others so that they total 0. Its own total mustn't be 0 to begin with.
pub fn Matrix.single_out(edit self, own: Int, target: Column) {
  var totals = @totals_along(target)
  own_total = totals.swap_remove(own) else panic("the column meets the target")
  entries = @columns[own].map((row, entry) => {
    (row, entry.div(own_total) else panic("its total isn't zero"))
  })

  for column, total in totals {
    for (row, entry) in entries { @subtract(row, column, entry.mul(total)) }
    @column_queue.push((@columns[column].size, column), is_shorter)
  }

  for (row, entry) in entries {
    @columns[own][row] = entry
    @row_queue.push((@rows[row].size, row), is_shorter)
  }
}

// A pivot changes an entry for each pair of other entries in its row and its column, so this picks
// one with few of them (Markowitz's rule). On a mesh, most pivots are then alone in their row or
// column, and change nothing. Going in the order given can take quadratic time and memory.
fn Matrix.choose_pivot(edit self) -> (Int, Int)? {
  row = try shortest(edit @row_queue, at => @rows[at].size)
  column = try shortest(edit @column_queue, at => @columns[at].size)
  best_in_row = @rows[row].keys().min_by(at => @columns[at].size) else panic("it has entries")
  best_in_column = @columns[column].keys().min_by(at => @rows[at].size) else panic("it has entries")
  if @cost(row, best_in_row) <= @cost(best_in_column, column) {
    (row, best_in_row)
  } else {
    (best_in_column, column)
  }
}

fn Matrix.cost(self, row: Int, column: Int) -> Int {
  (@rows[row].size - 1) * (@columns[column].size - 1)
}

fn Matrix.subtract(edit self, row: Int, column: Int, amount: Fraction) {
  edit entries = @columns[column]
  rest = if entries.get(row) is some(entry) { entry.sub(amount) } else { amount.neg() }
  if rest.is_zero() {
    entries.swap_remove(row)
    @rows[row].swap_remove(column)
  } else if entries.put(row, rest) is none {
    @rows[row].add(column)
  }
}

// Returns the line with the fewest entries, of those that have any.
fn shortest(edit queue: Queue, size_of: fn(Int) -> Int) -> Int? {
  loop {
    (size, line) = try queue.peek()
    if size > 0 and size == size_of(line) { return line }
    queue.pop(is_shorter)
  }
}

fn is_shorter(a: (Int, Int), b: (Int, Int)) -> Bool { a < b }
