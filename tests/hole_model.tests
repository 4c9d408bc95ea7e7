// A slow model of a set's holes, which shares no code with the package. It calculates modulo a
// prime that's far too large to divide any weight in such small sets.
import chains { Chain, Fraction, Hole, Term }

const prime = 1_000_000_007

// Weights by cell, with each cell's vertices in ascending order.
type Weights = Map<List<Int>, Int>

// All the weighted sums of what was added. Each row has 1 on its own cell, and 0 on earlier rows'.
type Span { rows: List<(List<Int>, Weights)> = [] }

// Returns whether the weights were new, and not a sum of earlier ones.
fn Span.add(edit self, take weights: Weights) -> Bool {
  for (own, row) in @rows {
    times = weights.get(own) else continue
    for cell, weight in row {
      edit held = weights.get_or_insert(cell, 0)
      held = (held - times * weight).floor_mod(prime)
    }
  }

  weights.retain((_, weight) => weight != 0)
  if weights.is_empty() { return false }
  (own, times) = (copy weights.key_at(0), inverse(weights.value_at(0)))
  @rows.push(
    (own, Map.of_pairs(weights.map((cell, weight) => (copy cell, weight * times % prime))))
  )
  true
}

fn inverse(number: Int) -> Int {
  var answer = 1, square = number.floor_mod(prime), exponent = prime - 2
  while exponent > 0 {
    if exponent % 2 == 1 { answer = answer * square % prime }
    square = square * square % prime
    exponent /= 2
  }

  answer
}

fn boundaries_of(cells: [List<Int>]) -> Span {
  var span = Span {}
  for cell in cells {
    var weights = Weights()
    for at, left_out in cell {
      if cell.size > 1 {
        weights[cell.filter(vertex => vertex != left_out)] = 1 - at % 2 * 2
      }
    }

    _ = span.add(weights)
  }

  span
}

fn proper_cells(listed: [List<Int>]) -> List<List<Int>> {
  listed.filter(cell => Set.of(cell).size == cell.size).map(cell => cell.sorted())
}

pub fn listed_in(listed: [List<Int>], dimension: Int) -> List<List<Int>> {
  proper_cells(listed).filter(cell => cell.size - 1 == dimension)
}

pub fn lying_on(listed: [List<Int>], dimension: Int) -> List<List<Int>> {
  var found = List<List<Int>>()
  for cell in proper_cells(listed) {
    for choice in 1..1 << cell.size {
      chosen = cell.filter(vertex => (choice >> cell.count(other => other < vertex)) % 2 == 1)
      if chosen.size - 1 == dimension { found.push_unique(chosen) }
    }
  }

  found
}

// The closed borders on the set, less those that can be filled.
pub fn model_count(listed: [List<Int>], dimension: Int) -> Int {
  lying = lying_on(listed, dimension)
  closed = lying.size - boundaries_of(lying).rows.size
  closed - boundaries_of(listed_in(listed, dimension + 1)).rows.size
}

pub fn model_ring_sizes(listed: [List<Int>]) -> List<Int> {
  model_rings(listed, []).map(((size, _)) => size)
}

// The lengths of a best list of rings, and their positions among the known ones. It goes through
// every ring, shortest first and then known first, and keeps each one that isn't a sum of those
// that it kept and the boundaries of available triangles.
pub fn model_rings(listed: [List<Int>], known: [List<Int>]) -> List<(Int, Int?)> {
  (edges, count) = (lying_on(listed, 1), model_count(listed, 1))
  var span = boundaries_of(listed_in(listed, 2)), kept = List<(Int, Int?)>(), paths = copy edges
  while kept.size < count {
    paths = paths.flat_map(path => longer_paths(path, edges))
    expect not paths.is_empty()
    size = paths[0].size
    for position, ring in known {
      if ring.size == size and is_ring(ring, edges) and span.add(weights_along(ring)) {
        kept.push((size, position))
      }
    }

    for path in paths {
      if edges.has([path[0], path[size - 1]]) and span.add(weights_along(path)) {
        kept.push((size, none))
      }
    }
  }

  kept
}

fn is_ring(ring: [Int], edges: [List<Int>]) -> Bool {
  Set.of(ring).size == ring.size and weights_along(ring).all((edge, _) => edges.has(edge))
}

fn weights_along(ring: [Int]) -> Weights {
  var weights = Weights()
  for at, from in ring {
    to = ring[(at + 1) % ring.size]
    weights[[min(from, to), max(from, to)]] = (to - from).sign()
  }

  weights
}

// A path starts at its lowest vertex, and repeats none.
fn longer_paths(path: [Int], edges: [List<Int>]) -> List<List<Int>> {
  last = path[path.size - 1]
  edges
    .filter(edge => edge.has(last))
    .map(edge => edge.sum() - last)
    .filter(next => next > path[0] and not path.has(next))
    .map(next => path + [next])
}

// Checks all that's promised of a list of holes, except for the rules of dimensions 0 and 1.
pub fn expect_holes(holes: [Hole<Int>], listed: [List<Int>], dimension: Int) {
  expect holes.size == model_count(listed, dimension)
  lying = lying_on(listed, dimension)
  for own, hole in holes {
    (border, readings) = (hole.border.terms(), hole.measurement.terms())
    expect border.all(term => lying.has(term.cell.sorted())) and exact(faces_of(border)).is_empty()
    for cell in listed {
      expect total(readings, faces_of([Term { cell, weight: Fraction(1) }])).is_zero()
    }

    for at, other in holes {
      expect total(readings, other.border.terms()) == Fraction(Int(at == own))
    }
  }
}

// Whether the border is exactly the patch's boundary plus each hole's border times its weight.
pub fn adds_up(
  border: Chain<Int>,
  holes: [Hole<Int>],
  weights: [Fraction],
  patch: Chain<Int>,
) -> Bool {
  var parts = faces_of(patch.terms())
  for at, hole in holes {
    parts.extend(hole.border.terms()
      .map(term => Term { ..term, weight: term.weight.mul(weights[at]) }))
  }

  exact(parts) == exact(border.terms())
}

// The rest reads terms, and only uses the package for arithmetic on their fractions.
fn exact(terms: [Term<Int>]) -> Map<List<Int>, Fraction> {
  var sum = Map<List<Int>, Fraction>()
  for Term { cell, weight } in terms {
    var swaps = 0
    for at, vertex in cell { swaps += cell[..at].count(earlier => earlier > vertex) }
    edit held = sum.get_or_insert(cell.sorted(), Fraction(0))
    held = if swaps % 2 == 0 { held.add(weight) } else { held.sub(weight) }
  }

  sum.filter((cell, weight) => Set.of(cell).size == cell.size and not weight.is_zero())
}

fn faces_of(terms: [Term<Int>]) -> List<Term<Int>> {
  var faces = List<Term<Int>>()
  for Term { cell, weight } in terms {
    if cell.size == 1 { continue }
    for at in 0..cell.size {
      face = cell[..at] + cell[at + 1..]
      faces.push(Term { cell: face, weight: if at % 2 == 0 { weight } else { weight.neg() } })
    }
  }

  faces
}

fn total(readings: [Term<Int>], terms: [Term<Int>]) -> Fraction {
  var sum = Fraction(0)
  weights = exact(terms)
  for cell, reading in exact(readings) {
    if weights.get(cell) is some(weight) { sum = sum.add(reading.mul(weight)) }
  }

  sum
}
