// Takes a matrix apart, choosing pivots that keep it sparse.
import ./matrix { Matrix, Step }

// Rows or columns by their number of entries. A line is pushed again whenever it changes, so an
// item is out of date if its size is no longer the line's.
type Queue = Heap<(Int, Int)>

pub type Elimination { matrix: Matrix, column_queue: Queue, row_queue: Queue }

pub fn Elimination.new(take matrix: Matrix) -> Elimination {
  columns = List.filled_by(matrix.columns.size, at => (matrix.columns[at].size, at))
  rows = List.filled_by(matrix.rows.size, at => (matrix.rows[at].size, at))
  Elimination {
    matrix,
    column_queue: Heap.of(columns, is_shorter),
    row_queue: Heap.of(rows, is_shorter),
  }
}

// Removes one row and one column, or returns none if no entries are left.
pub fn Elimination.next_step(edit self) -> Step? {
  (row, column) = try @choose_pivot()
  step = @matrix.eliminate(row, column)
  for (changed, _) in step.multiples {
    @column_queue.push((@matrix.columns[changed].size, changed), is_shorter)
  }

  for (changed, _) in step.others {
    @row_queue.push((@matrix.rows[changed].size, changed), is_shorter)
  }

  step
}

// A pivot changes an entry for each pair of other entries in its row and its column, so this picks
// one with few of them (Markowitz's rule). On a mesh, most pivots are then alone in their row or
// column, and change nothing. Going in the order given can take quadratic time and memory.
fn Elimination.choose_pivot(edit self) -> (Int, Int)? {
  rows = @matrix.rows
  columns = @matrix.columns
  row = try shortest(edit @row_queue, at => rows[at].size)
  column = try shortest(edit @column_queue, at => columns[at].size)
  best_in_row = rows[row].keys().min_by(at => columns[at].size) else panic("it has entries")
  best_in_column = columns[column].keys().min_by(at => rows[at].size) else panic("it has entries")
  if @cost(row, best_in_row) <= @cost(best_in_column, column) {
    (row, best_in_row)
  } else {
    (best_in_column, column)
  }
}

fn Elimination.cost(self, row: Int, column: Int) -> Int {
  (@matrix.rows[row].size - 1) * (@matrix.columns[column].size - 1)
}

// Returns the line with the fewest entries, of those that have any.
fn shortest(edit queue: Queue, size_of: fn(Int) -> Int) -> Int? {
  loop {
    (size, line) = try queue.peek()
    if size > 0 and size == size_of(line) { return line }
    queue.pop(is_shorter)
  }
}

fn is_shorter(a: (Int, Int), b: (Int, Int)) -> Bool { a < b }
