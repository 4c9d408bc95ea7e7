// A tree in each connected part of a graph, such that the way through it between two neighbors is
// short. Readings that are zero on such a tree keep to a thin, short line from their hole.
//
// A breadth-first tree does that well while it spreads out. But along a strip, its branches run
// side by side and never meet. So the tree is made of *bushes*, which are breadth-first trees that
// stop once they're hardly getting wider. Each new bush grows from one vertex beside an earlier
// one.

pub data Link { to: Int, edge: Int }

pub type Forest { pub readonly edges: Set<Int>, is_reached: List<Bool> }

// Takes each vertex's links to its neighbors.
pub fn Forest.new(links: [List<Link>]) -> Forest {
  var forest = Forest { edges: Set(), is_reached: List.filled(links.size, false) }
  for root in 0..links.size {
    if not forest.has(root) { forest.grow_tree(root, links) }
  }

  forest
}

fn Forest.grow_tree(edit self, root: Int, links: [List<Link>]) {
  var tips = Deque<Int>()
  for tip in @grow_bush(root, links) { tips.push_back(tip) }
  while tips.pop_front() is some(from) {
    for link in links[from] {
      if @has(link.to) { continue }
      @edges.add(link.edge)
      for tip in @grow_bush(link.to, links) { tips.push_back(tip) }
    }
  }
}

// Returns the vertices of its last level.
fn Forest.grow_bush(edit self, root: Int, links: [List<Link>]) -> List<Int> {
  @is_reached[root] = true
  var level: List<Int> = [root], widths: List<Int> = [1]
  while is_widening(widths) {
    for from in replace(edit level, []) {
      for link in links[from] {
        if @has(link.to) { continue }
        @is_reached[link.to] = true
        @edges.add(link.edge)
        level.push(link.to)
      }
    }

    widths.push(level.size)
  }

  level
}

fn Forest.has(self, vertex: Int) -> Bool { @is_reached[vertex] }

// Whether the last level is over a quarter wider than the one at half its depth. On an open sheet,
// it's twice as wide.
fn is_widening(widths: [Int]) -> Bool {
  depth = widths.size - 1
  depth < 2 or 4 * widths[depth] > 5 * widths[depth / 2]
}
