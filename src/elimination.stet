// Takes a matrix apart, choosing pivots that keep it sparse and its answers small.
//
// A pivot adds its column to others, so each column comes to stand for a sum of the first ones. Its
// *load* counts the terms in that sum, and a row's load counts likewise. Answers are made of those
// sums, so ties go to the lightest line. If they went by position alone, one sum could run the
// whole length of a long shape and be added to everything that it passed.
import ./matrix { Matrix, Step }
import ./scatter { scattered }

pub type Elimination { matrix: Matrix, rows: Lines, columns: Lines }

// A line is queued again whenever it changes, so an item is out of date if its size is no longer
// the line's.
type Lines { loads: List<Int>, queue: Heap<Item> }

// The key is the line's size. In place of 1, it's a negative number that orders such lines.
data Item { key: Int, line: Int }

// Ties among this many entries or fewer are scattered. Among more, the first wins, so that dense
// cells all grow from one vertex, which keeps the other columns short.
const most_scattered = 3

pub fn Elimination.new(take matrix: Matrix) -> Elimination {
  rows = Lines(matrix.rows.size, line => row_key(matrix.rows[line].size, 1))
  columns = Lines(matrix.columns.size, line => column_key(matrix.columns[line].size, line))
  Elimination { matrix, rows, columns }
}

// Removes one row and one column, or returns none if no entries are left.
pub fn Elimination.next_step(edit self) -> Step? {
  (row, column) = try @choose_pivot()
  @step_at(row, column)
}

// Returns the columns that aren't weighted sums of earlier ones, in order.
pub fn first_independent(take matrix: Matrix) -> List<Int> {
  // The first column of any row is one of them. It's only subtracted from later columns, which
  // doesn't change which the rest are. So the rows can still be taken shortest first.
  var elimination = Elimination(matrix), found = List<Int>()
  while elimination.shortest_row() is some(row) {
    column = elimination.matrix.rows[row].keys().min() else panic("a queued line has entries")
    _ = elimination.step_at(row, column)
    found.push(column)
  }

  found.sorted()
}

fn Elimination.step_at(edit self, row: Int, column: Int) -> Step {
  step = @matrix.eliminate(row, column)
  for (line, _) in step.others {
    @rows.add_load(line, row)
    @rows.push(line, row_key(@matrix.rows[line].size, @rows.loads[line]))
  }

  for (line, _) in step.multiples {
    @columns.add_load(line, column)
    @columns.push(line, column_key(@matrix.columns[line].size, line))
  }

  step
}

// A pivot changes an entry for each pair of other entries in its row and its column, so this picks
// one with few of them (Markowitz's rule). On a mesh, most pivots are then alone in their row or
// column, and change nothing. Going in the order given can take quadratic time and memory.
fn Elimination.choose_pivot(edit self) -> (Int, Int)? {
  row = try @shortest_row()
  rows = @matrix.rows
  columns = @matrix.columns
  best_in_row = @columns.best_of(rows[row].keys(), line => columns[line].size)
  if @cost(row, best_in_row) == 0 { return (row, best_in_row) }

  column = try @columns.shortest(line => columns[line].size)
  best_in_column = @rows.best_of(columns[column].keys(), line => rows[line].size)
  if @cost(row, best_in_row) <= @cost(best_in_column, column) {
    (row, best_in_row)
  } else {
    (best_in_column, column)
  }
}

fn Elimination.shortest_row(edit self) -> Int? { @rows.shortest(line => @matrix.rows[line].size) }

fn Elimination.cost(self, row: Int, column: Int) -> Int {
  (@matrix.rows[row].size - 1) * (@matrix.columns[column].size - 1)
}

// A row with one entry is a face on the outside. Taking the lightest first peels a mesh evenly, so
// readings take the shortest way out.
fn row_key(size: Int, load: Int) -> Int {
  if size == 1 { Int.min_value() + load } else { size }
}

// Columns with one entry grow a tree. Growing it evenly would run long branches side by side, and a
// patch would have to go all the way back to get from one to the next.
fn column_key(size: Int, line: Int) -> Int {
  if size == 1 { Int.min_value() + scattered(line) } else { size }
}

fn Lines.new(count: Size, key_of: fn(Int) -> Int) -> Lines {
  var items = List.filled_by(count, line => Item { key: key_of(line), line })
  items.retain(item => item.key != 0)
  Lines { loads: List.filled(count, 1), queue: Heap.of(items, is_before) }
}

// Terms that cancel are still counted, so a load can outgrow any Int. It only breaks ties.
fn Lines.add_load(edit self, line: Int, from: Int) {
  @loads[line] = @loads[line].saturating_add(@loads[from])
}

fn Lines.push(edit self, line: Int, key: Int) {
  if key != 0 { @queue.push(Item { key, line }, is_before) }
}

// Returns the line with the fewest entries, of those that have any.
fn Lines.shortest(edit self, size_of: fn(Int) -> Int) -> Int? {
  loop {
    Item { key, line } = try @queue.peek()
    if max(key, 1) == size_of(line) { return line }
    @queue.pop(is_before)
  }
}

fn Lines.best_of(self, lines: [Int], size_of: fn(Int) -> Int) -> Int {
  lines.min_by(line => {
    (size_of(line), @loads[line], if lines.size <= most_scattered { scattered(line) } else { line })
  }) else panic("a queued line has entries")
}

fn is_before(a: Item, b: Item) -> Bool { (a.key, a.line) < (b.key, b.line) }
