// Takes a matrix apart, choosing pivots that keep it sparse and its answers small.
//
// A pivot adds its column to others, so each column comes to stand for a sum of the first ones. Its
// *load* counts the terms in that sum, and a row's load counts likewise. Answers are made of those
// sums, so ties go to the lightest line. If they went by position alone, one sum could run the
// whole length of a long shape and be added to everything that it passed.
import ./matrix { Matrix, Step }
import ./scatter { scattered }

pub type Elimination { matrix: Matrix, rows: Lines, columns: Lines }

// The rows, or the columns. Lines with a single entry go first, in an order of their own, and the
// rest go by size. A line is queued again whenever it changes, so an item is out of date if it was
// queued at another size than the line has now.
type Lines { loads: List<Int>, singles: Heap<Item>, by_size: Heap<Item> }

// The lowest rank goes first, and then the first line. In `by_size`, the rank is the line's size.
data Item { rank: Int, line: Int }

// Ties among this many entries or fewer are scattered. Among more, the first wins, so that dense
// cells all grow from one vertex, which keeps the other columns short.
const most_scattered = 3

pub fn Elimination.new(take matrix: Matrix) -> Elimination {
  (row_count, column_count) = (matrix.rows.size, matrix.columns.size)
  var elimination = Elimination { matrix, rows: Lines(row_count), columns: Lines(column_count) }
  for row in 0..row_count { elimination.queue_row(row) }
  for column in 0..column_count { elimination.queue_column(column) }
  elimination
}

// Removes one row and one column, or returns none if no entries are left.
pub fn Elimination.next_step(edit self) -> Step? {
  (row, column) = try @choose_pivot()
  @step_at(row, column)
}

// Returns the columns that aren't weighted sums of earlier ones, in order.
pub fn first_independent(take matrix: Matrix) -> List<Int> {
  // The first column of any row is one of them. It's only subtracted from later columns, which
  // doesn't change which the rest are. So the rows can still be taken shortest first.
  var elimination = Elimination(matrix), found = List<Int>()
  while elimination.shortest_row() is some(row) {
    column = elimination.matrix.rows[row].keys().min() else panic("a queued line has entries")
    _ = elimination.step_at(row, column)
    found.push(column)
  }

  found.sorted()
}

fn Elimination.step_at(edit self, row: Int, column: Int) -> Step {
  step = @matrix.eliminate(row, column)
  for (line, _) in step.others {
    @rows.add_load(line, row)
    @queue_row(line)
  }

  for (line, _) in step.multiples {
    @columns.add_load(line, column)
    @queue_column(line)
  }

  step
}

// A pivot changes an entry for each pair of other entries in its row and its column, so this picks
// one with few of them (Markowitz's rule). On a mesh, most pivots are then alone in their row or
// column, and change nothing. Going in the order given can take quadratic time and memory.
fn Elimination.choose_pivot(edit self) -> (Int, Int)? {
  row = try @shortest_row()
  rows = @matrix.rows
  columns = @matrix.columns
  best_in_row = @columns.best_of(rows[row].keys(), line => columns[line].size)
  if @cost(row, best_in_row) == 0 { return (row, best_in_row) }

  column = try @columns.shortest(line => columns[line].size)
  best_in_column = @rows.best_of(columns[column].keys(), line => rows[line].size)
  if @cost(row, best_in_row) <= @cost(best_in_column, column) {
    (row, best_in_row)
  } else {
    (best_in_column, column)
  }
}

fn Elimination.shortest_row(edit self) -> Int? { @rows.shortest(line => @matrix.rows[line].size) }

fn Elimination.cost(self, row: Int, column: Int) -> Int {
  (@matrix.rows[row].size - 1) * (@matrix.columns[column].size - 1)
}

// A row with one entry is a face on the outside. Taking the lightest first peels a mesh evenly, so
// readings take the shortest way out.
fn Elimination.queue_row(edit self, row: Int) {
  @rows.queue(row, @matrix.rows[row].size, rank_if_single: @rows.loads[row])
}

// Columns with one entry grow a tree. Growing it evenly would run long branches side by side, and a
// patch would have to go all the way back to get from one to the next.
fn Elimination.queue_column(edit self, column: Int) {
  @columns.queue(column, @matrix.columns[column].size, rank_if_single: scattered(column))
}

fn Lines.new(count: Size) -> Lines {
  Lines { loads: List.filled(count, 1), singles: Heap(), by_size: Heap() }
}

// Terms that cancel are still counted, so a load can outgrow any Int. It only breaks ties.
fn Lines.add_load(edit self, line: Int, from: Int) {
  @loads[line] = @loads[line].saturating_add(@loads[from])
}

fn Lines.queue(edit self, line: Int, size: Int, rank_if_single: Int) {
  if size == 1 {
    @singles.push(Item { rank: rank_if_single, line }, is_before)
  } else if size > 1 {
    @by_size.push(Item { rank: size, line }, is_before)
  }
}

// Returns the line with the fewest entries, of those that have any.
fn Lines.shortest(edit self, size_of: fn(Int) -> Int) -> Int? {
  while @singles.peek() is some(Item { line, .. }) {
    if size_of(line) == 1 { return line }
    @singles.pop(is_before)
  }

  while @by_size.peek() is some(Item { rank, line }) {
    if size_of(line) == rank { return line }
    @by_size.pop(is_before)
  }

  none
}

fn Lines.best_of(self, lines: [Int], size_of: fn(Int) -> Int) -> Int {
  lines.min_by(line => {
    (size_of(line), @loads[line], if lines.size <= most_scattered { scattered(line) } else { line })
  }) else panic("a queued line has entries")
}

fn is_before(a: Item, b: Item) -> Bool { (a.rank, a.line) < (b.rank, b.line) }
