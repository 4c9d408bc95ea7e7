// A slow model of a set's holes, which shares no code with the package. It calculates modulo a
// prime that's far too large to divide any weight in such small sets.
const prime = 1_000_000_007

// Weights by cell, with each cell's vertices in ascending order.
type Weights = Map<List<Int>, Int>

// All the weighted sums of what was added. Each row has 1 on its own cell, and 0 on earlier rows'.
type Span { rows: List<(List<Int>, Weights)> = [] }

// Returns whether the weights were new, and not a sum of earlier ones.
fn Span.add(edit self, take weights: Weights) -> Bool {
  for (own, row) in @rows {
    times = weights.get(own) else continue
    for cell, weight in row {
      edit held = weights.get_or_insert(cell, 0)
      held = (held - times * weight).floor_mod(prime)
    }
  }

  weights.retain((_, weight) => weight != 0)
  if weights.is_empty() { return false }
  (own, times) = (copy weights.key_at(0), inverse(weights.value_at(0)))
  @rows.push(
    (own, Map.of_pairs(weights.map((cell, weight) => (copy cell, weight * times % prime))))
  )
  true
}

fn inverse(number: Int) -> Int {
  var answer = 1, square = number.floor_mod(prime), exponent = prime - 2
  while exponent > 0 {
    if exponent % 2 == 1 { answer = answer * square % prime }
    square = square * square % prime
    exponent /= 2
  }

  answer
}

fn boundaries_of(cells: [List<Int>]) -> Span {
  var span = Span {}
  for cell in cells {
    var weights = Weights()
    for at, left_out in cell {
      if cell.size > 1 {
        weights[cell.filter(vertex => vertex != left_out)] = 1 - at % 2 * 2
      }
    }

    _ = span.add(weights)
  }

  span
}

fn proper_cells(listed: [List<Int>]) -> List<List<Int>> {
  listed.filter(cell => Set.of(cell).size == cell.size).map(cell => cell.sorted())
}

pub fn listed_in(listed: [List<Int>], dimension: Int) -> List<List<Int>> {
  proper_cells(listed).filter(cell => cell.size - 1 == dimension)
}

pub fn lying_on(listed: [List<Int>], dimension: Int) -> List<List<Int>> {
  var found = List<List<Int>>()
  for cell in proper_cells(listed) {
    for choice in 1..1 << cell.size {
      chosen = cell.filter(vertex => (choice >> cell.count(other => other < vertex)) % 2 == 1)
      if chosen.size - 1 == dimension { found.push_unique(chosen) }
    }
  }

  found
}

// The closed borders on the set, less those that can be filled.
pub fn model_count(listed: [List<Int>], dimension: Int) -> Int {
  lying = lying_on(listed, dimension)
  closed = lying.size - boundaries_of(lying).rows.size
  closed - boundaries_of(listed_in(listed, dimension + 1)).rows.size
}
