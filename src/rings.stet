// Finds the shortest rings around a set's holes, by de Pina's method. It starts with any readings
// that tell the holes apart. For each set of them in turn, it takes the shortest ring that they
// don't total zero along, and then adjusts the remaining sets so that they do.
//
// No list of rings is shorter. Take a best list that has the rings found so far. The next one is a
// sum of that list's, so its readings must also see one of the rings in that sum, which can't be
// shorter and isn't one of those found. Exchanging the two leaves a best list.
//
// Where rings tie, the choice decides how large the measurements will be. So the holes are taken,
// and each vertex's links are tried, in the order that the forest grew. The rings then lie in
// layers.
//
// The rings that the caller already knows then go in that list, each before the new ones of its
// length. Dropping every ring that's a sum of earlier ones leaves a best list again.
import ./elimination { first_independent }
import ./forest { Forest, Link }
import ./fraction { Fraction }
import ./matrix { Column, Matrix }

// An edge is known by its position in `edges`, and runs from its lower vertex to its higher.
pub type Graph { edges: read Set<List<Int>>, links: List<List<Link>>, pub readonly forest: Forest }

// The ring that stands for a hole, and its position among the known rings if it's one.
pub data Ring { vertices: List<Int>, known: Int? }

pub fn Graph.new(vertex_count: Size, edges: read Set<List<Int>>) -> Graph {
  var links = List.filled(vertex_count, List<Link>())
  for edge in 0..edges.size {
    ends = edges.key_at(edge)
    links[ends[0]].push(Link { to: ends[1], edge })
    links[ends[1]].push(Link { to: ends[0], edge })
  }

  forest = Forest(links)
  for from in 0..links.size {
    links[from].sort_by(link => forest.edge_order(from, link.to))
  }

  Graph { edges, links, forest }
}

// Sorts edges in the order that the forest grew over them.
pub fn Graph.in_order(self, edges: [Int]) -> List<Int> {
  edges.sorted_by(edge => @forest.edge_order(@edges.key_at(edge)[0], @edges.key_at(edge)[1]))
}

// Returns a ring for each set of readings, using as many of the known rings as a best list can.
// They come shortest first, and known rings come first among those of one length, in their order.
// No weighted sum of the sets may total zero along every ring.
pub fn Graph.shortest_rings(self, take readings: List<Column>, known: [List<Int>?]) -> List<Ring> {
  claim every ring in result { is_at(ring.vertices, ring.known, known) }

  var rings = @rings_among(known)
  if rings.is_empty() { return @new_rings(readings) }
  rings.append(@new_rings(copy readings))
  rings.sort_by(ring => ring.vertices.size)

  // A ring is a sum of others, up to what the set can fill, exactly when its totals are. Exchanging
  // rings one at a time would be far slower, since a list that's half exchanged has large readings.
  matrix = Matrix(@edges.size, readings)
  totals = rings.map(ring => {
    matrix.totals_along(@signs_along(ring.vertices) else panic("each is a ring of the graph"))
  })

  first_independent(Matrix(matrix.columns.size, totals)).map(at => rings[at])
}

// The known rings that are rings of this graph, in their order.
fn Graph.rings_among(self, known: [List<Int>?]) -> List<Ring> {
  claim every ring in result { is_at(ring.vertices, ring.known, known) }

  var rings = List<Ring>()
  for position, ring in known {
    vertices = ring else continue
    if @signs_along(vertices) is not none { rings.push(Ring { vertices, known: position }) }
  }

  rings
}

// A best list of rings, shortest first.
fn Graph.new_rings(self, take readings: List<Column>) -> List<Ring> {
  claim every ring in result { ring.known is none }

  var matrix = Matrix(@edges.size, readings), search = Search(self), found = List<Ring>()

  // A set is searched from each of its readings and then added to others, so the smallest goes
  // first.
  var queue =
    Heap.of(List.filled_by(matrix.columns.size, at => (matrix.columns[at].size, at)), is_smaller)
  while queue.pop(is_smaller) is some((size, own)) {
    if size != matrix.columns[own].size { continue }
    vertices = search.shortest_ring(self, matrix.columns[own])
    signs = @signs_along(vertices) else panic("the search finds only rings")
    for at in matrix.use_up(own, signs) { queue.push((matrix.columns[at].size, at), is_smaller) }
    found.push(Ring { vertices, known: none })
  }

  found.sort_by(ring => ring.vertices.size)
  found
}

fn is_smaller(a: (Int, Int), b: (Int, Int)) -> Bool { a < b }

// If a ring has a position among the known rings, it's the one that's there.
spec fn is_at(vertices: [Int], position: Int?, known: [List<Int>?]) -> Bool {
  at = position else return true
  0 <= at < known.size and known[at] is some(ring) and ring == vertices
}

// The way that a ring runs along each of its edges, or none if it isn't a ring of this graph.
fn Graph.signs_along(self, ring: [Int]) -> Column? {
  if ring.size < 3 or Set.of(ring).size < ring.size { return none }
  var signs = Column()
  for at, from in ring {
    to = ring[(at + 1) % ring.size]
    edge = try @edges.position([min(from, to), max(from, to)])
    signs[edge] = Fraction((to - from).sign())
  }

  signs
}

// Memory that every search uses again, so that each only pays for the vertices that it reaches.
type Search {
  readings: List<Fraction>,  // By edge.
  marks: List<Mark>,         // By vertex.
  reached: List<Int>,        // The vertices of the latest tree, nearest first.
}

// `total` is what the readings add up to along the tree's path from its root. A vertex is `spent`
// once no ring through it can be short enough.
type Mark = unreached | spent | reached(Visit)

data Visit { depth: Int, parent: Int, total: Fraction }

fn Search.new(graph: Graph) -> Search {
  Search {
    readings: List.filled(graph.edges.size, Fraction(0)),
    marks: List.filled(graph.links.size, Mark.unreached),
    reached: [],
  }
}

// The shortest ring that the readings don't total zero along.
fn Search.shortest_ring(edit self, graph: Graph, readings: Column) -> List<Int> {
  for edge, reading in readings { @readings[edge] = reading }
  roots = graph.roots_for(readings)

  // Most of the roots may be far from a small hole, so none is searched further than it has to be.
  var limit = 4
  loop {
    if @shortest_within(graph, roots, limit) is some(ring) {
      for edge, _ in readings { @readings[edge] = Fraction(0) }
      return ring
    }

    if limit >= graph.links.size { panic("some readings total zero along every ring") }
    limit *= 2
  }
}

// One end of each edge that has a reading, since the ring has such an edge. Each root costs a
// search, so this takes the end that more of them share, or else the earlier.
fn Graph.roots_for(self, readings: Column) -> Set<Int> {
  var counts = Map<Int, Int>(), roots = Set<Int>()
  for edge, _ in readings {
    for end in @edges.key_at(edge) { counts.increment(end) }
  }

  for edge, _ in readings {
    ends = @edges.key_at(edge)
    if ends.any(end => roots.has(end)) { continue }
    root = ends.min_by(end => (-counts[end], @forest.place_of(end).turn))
    roots.add(root else panic("an edge has two ends"))
  }

  roots
}

fn Search.shortest_within(edit self, graph: Graph, roots: Set<Int>, longest: Int) -> List<Int>? {
  var best: List<Int>? = none, limit = longest
  for root in roots {
    while limit >= 3 and @ring_near(graph, root, limit) is some(ring) {
      limit = ring.size - 1
      best = ring
    }

    @forget_tree()
    @marks[root] = :spent
  }

  for root in roots { @marks[root] = :unreached }
  best
}

// Finds a ring of at most `limit` edges whose total isn't zero, if one goes through the root. It
// grows a breadth-first tree until two paths reach one vertex with different totals.
fn Search.ring_near(edit self, graph: Graph, root: Int, limit: Int) -> List<Int>? {
  @forget_tree()
  @reach(root, Visit { depth: 0, parent: root, total: Fraction(0) })
  var next = 0
  while next < @reached.size {
    from = @reached[next]
    next += 1
    Visit { depth, total, .. } = copy @visit(from)
    if 2 * depth + 1 > limit { break }
    for link in graph.links[from] {
      reading = @readings[link.edge]
      onward = if reading.is_zero() {
        total
      } else {
        total.add(reading.times_sign((link.to - from).sign()))
      }

      match @marks[link.to] {
        :unreached => @reach(link.to, Visit { depth: depth + 1, parent: from, total: onward })
        :reached(other) => {
          if depth + 1 + other.depth <= limit and other.total != onward {
            return @ring_across(from, link.to)
          }
        }
        :spent => {}
      }
    }
  }

  none
}

// The ring that an edge closes with the tree. The paths to its ends stop where they meet.
fn Search.ring_across(self, from: Int, to: Int) -> List<Int> {
  var out: List<Int> = [], back: List<Int> = [], left = from, right = to
  while left != right {
    if @visit(left).depth >= @visit(right).depth {
      out.push(left)
      left = @visit(left).parent
    } else {
      back.push(right)
      right = @visit(right).parent
    }
  }

  [left] + out.reversed() + back
}

fn Search.reach(edit self, vertex: Int, take visit: Visit) {
  @marks[vertex] = :reached(visit)
  @reached.push(vertex)
}

fn Search.visit(self, vertex: Int) -> read Visit {
  :reached(visit) = @marks[vertex] else panic("the vertex is in the tree")
  visit
}

fn Search.forget_tree(edit self) {
  for vertex in @reached { @marks[vertex] = :unreached }
  @reached.clear()
}
