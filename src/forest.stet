// A tree in each connected part of a graph, such that the way through it between two neighbors is
// short. Readings that are zero on such a tree keep to a thin, short line from their hole.
//
// A breadth-first tree does that well while it spreads out. But along a strip, its branches run
// side by side and never meet. So the tree is made of *bushes*, which are breadth-first trees that
// stop once they're hardly getting wider. Each new bush grows from one vertex beside an earlier
// one.
import ./scatter { scattered }

pub data Link { to: Int, edge: Int }

pub type Forest { pub readonly edges: Set<Int>, places: List<Place?>, count: Size = 0 }

// A bush is known by its root, and `turn` counts the vertices that were reached before this one.
pub data Place { bush: Int, turn: Int }

// Takes each vertex's links to its neighbors.
pub fn Forest.new(links: [List<Link>]) -> Forest {
  var forest = Forest { edges: Set(), places: List<Place?>.filled(links.size, none) }
  for root in 0..links.size {
    if not forest.has(root) { forest.grow_tree(root, links) }
  }

  forest
}

pub fn Forest.place_of(self, vertex: Int) -> Place {
  @places[vertex] else panic("the forest has every vertex")
}

// A key that sorts edges as the forest grew over them, with those between two bushes last. Most
// edges then close a short ring with earlier ones of their own bush.
pub fn Forest.edge_order(self, from: Int, to: Int) -> (Bool, Int, Int) {
  (a, b) = (@place_of(from), @place_of(to))
  (a.bush != b.bush, max(a.turn, b.turn), min(a.turn, b.turn))
}

fn Forest.grow_tree(edit self, root: Int, links: [List<Link>]) {
  var tips = Deque<Int>()
  for tip in @grow_bush(root, links) { tips.push_back(tip) }
  while tips.pop_front() is some(from) {
    for link in links[from] {
      if @has(link.to) { continue }
      @edges.add(link.edge)
      for tip in @grow_bush(link.to, links) { tips.push_back(tip) }
    }
  }
}

// Returns the vertices of its last level, scattered so that the next bush isn't a copy of this one.
fn Forest.grow_bush(edit self, root: Int, links: [List<Link>]) -> List<Int> {
  @add(root, bush: root)
  var level: List<Int> = [root], widths: List<Int> = [1]
  while is_widening(widths) {
    for from in replace(edit level, []) {
      for link in links[from] {
        if @has(link.to) { continue }
        @add(link.to, bush: root)
        @edges.add(link.edge)
        level.push(link.to)
      }
    }

    widths.push(level.size)
  }

  level.sorted_by(tip => scattered(tip))
}

fn Forest.add(edit self, vertex: Int, bush: Int) {
  @places[vertex] = Place { bush, turn: @count }
  @count += 1
}

fn Forest.has(self, vertex: Int) -> Bool { @places[vertex] is not none }

// Whether the last level is over a quarter wider than the one at half its depth. On an open sheet,
// it's twice as wide.
fn is_widening(widths: [Int]) -> Bool {
  depth = widths.size - 1
  depth < 2 or 4 * widths[depth] > 5 * widths[depth / 2]
}
