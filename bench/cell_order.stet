// The orders that a shape's cells are tried in.
import random

// `by_name` sorts the cells as if their vertices were texts, and `from_middle` starts halfway
// along. Only `shuffled` turns the cells as well.
pub table Order {
  built
  sorted
  built_reversed
  sorted_reversed
  by_name
  from_middle
  shuffled
}

pub fn Order.arrange(self, take cells: List<List<Int>>, seed: u64 = 1) -> List<List<Int>> {
  match self {
    :built => cells
    :sorted => cells.sorted()
    :built_reversed => cells.reversed()
    :sorted_reversed => cells.sorted().reversed()
    :by_name => cells.sorted_by(cell => cell.map(vertex => "{vertex}").sorted())
    :from_middle => {
      cells.sort()
      cells[cells.size / 2..] + cells[..cells.size / 2]
    }
    :shuffled => {
      var rng = random.new(seed)
      shuffled_and_turned(cells, edit rng)
    }
  }
}

// The same cells in another order, each with its vertices in another order too.
pub fn shuffled_and_turned(take cells: List<List<Int>>, edit rng: random.Rng) -> List<List<Int>> {
  rng.shuffle(edit cells)
  for edit cell in cells { rng.shuffle(edit cell) }
  cells
}
