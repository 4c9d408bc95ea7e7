# chains
This Stet package helps you repair meshes, check sensor coverage and check flows. It can show where a mesh is open, whether some sensors leave a gap inside a fence, and where a network of pipes gains or loses water.

All three jobs depend on shared borders canceling out. You describe your shape as *cells*, such as edges and triangles, each of which is a list of your own vertices. A *chain* is a sum of cells with exact fractions as weights, and reversing a cell flips its sign. So when you take a chain's *boundary*, the edges that its triangles share cancel, and only its rim is left.

## Getting started
In your program's folder, run `stet add DIR local/chains`, where DIR is this package's folder. If you have no program yet, `stet new FOLDER tool empty` makes one.

The package's main job is to fill a loop with a *patch* of the cells that you have, or to show that the loop goes around a hole. Here each triangle is three sensors that cover the ground between them. Save this as src/main.stet, and run it with `stet run`:

```stet
import local/chains { CellSet, Chain }

fn check_coverage(covered: [List<Text>]) {
  fence = Chain<Text>.ring(["a", "b", "c", "d"])

  // The fence's own edges cover no ground, but a gap may run along them.
  available = CellSet<Text>.of(covered + fence.terms().map(term => term.cell))
  match available.fill(fence) {
    :patch(patch) => Console.print("The field is covered by {patch}.")
    :hole(_) => Console.print("The field isn't covered.")
    :not_closed(_) => Console.print("The fence has loose ends.")
  }

  for gap in available.holes(1).list {
    if gap.ring is some(ring) { Console.print("There's a gap between {ring.join(", ")}.") }
  }
}

fn main() {
  check_coverage([["a", "b", "c"], ["a", "c", "d"]])
  check_coverage([["a", "b", "c"]])
}
```

It prints:

```text
The field is covered by [a, b, c] + [a, c, d].
The field isn't covered.
There's a gap between c, a, d.
```

A refusal comes with its evidence, which this example ignores. That's a *measurement*, or a number on each edge, which totals zero around every available cell but not along the fence. It would total zero along any patch's boundary, so no patch can exist.

## What's proved, checked and tested
The arithmetic of chains is proved. The searches for patches and holes are only tested, but their answers go through proved checks on every call. [The calls](#the-calls) describes each name that's used here.

**These rules are proved** for calls that return, with vertices of type Int and Text, and cells of any dimension:
- Making, adding, subtracting, scaling and merging chains gives every cell exactly the weight that it should have, and `Measurement.set` changes just one cell's reading.
- `weight` and `reading` report those weights, and a chain's `terms` add up to it. Two chains are `==` exactly when all their weights agree, and `is_zero` and `is_closed` are exact too.
- Swapping two of a cell's vertices flips its weight's sign. A face's weight in a boundary is the signed total of the cells that it borders, so shared borders cancel.
- The boundary of a boundary is exactly zero, and merging before or after taking a boundary gives the same chain.
- `total` and `total_around` are the exact sums of weight times reading.
- A `CellSet` has exactly the cells that it was given, apart from those that repeat a vertex.
- A hole that's marked as yours has exactly the ring that you gave at that position, and its border runs along that ring in your direction. If you give no rings, every hole is new.
- `split` returns `:not_closed` exactly when the border isn't closed. `fill` never calls such a border a `:hole`.
- Adding, subtracting, multiplying, dividing and `compare` are exact on fractions of any size, and `is_whole` says whether the denominator is 1.

Merging is proved where `map_vertices` looks each vertex up in a Map, from Int to Int or from Text to Text.

**These four rules are checked on every call** of `fill`, `holes` and `split`, which panic if their answer breaks one. It's proved that no such answer gets past the checks:
- A patch has exactly the requested border as its boundary, and uses only cells that were given to `CellSet.of`.
- A refusal's measurement totals zero around each of those cells, and something else along the border. So a border that they can fill is never refused.
- Each hole's border is closed. Its measurement totals zero around every cell that was given, 1 along that border, and 0 along the other holes' borders.
- A split has a weight for each hole, and a patch of cells that were given. The border is exactly the patch's boundary plus each hole's border times its weight. It's proved from these rules that no other weights would fit, so no hole is counted twice.

The checks don't show that a list has every hole, or that its rings are the shortest. If either were wrong, `holes` would return the list without a panic.

**The rest is only tested,** mostly against a slow model. The tests cover:
- That `fill`, `holes` and `split` always find an answer that passes their checks. No call is proved to end without a panic.
- That no hole is missed: `holes` lists them all, `hole_count` is right, and every closed border of that dimension on the set gets a split. A missed hole would make `split` panic, but only on a border that goes around it.
- That the rings have the fewest edges, against a model that tries every ring. Also that they come shortest first, that a new hole's border matches its `ring`, that borders lie on the set and are one vertex in dimension 0, and that the same cells give the same holes.
- Which of your rings are kept and in what order, and that a set which is given its own rings back lists the same rings in the same order, however its cells are ordered or turned.
- That the order of the cells doesn't make borders, measurements or a patch's fractions large, on bars, strips, blocks, pipelines and drawn patterns. The scripts in test/ time the largest of these.
- That `:off_set` is only given for a cell that's off the set, and that a split's weights are all zero exactly when `fill` finds a patch.
- Vertices of types other than Int and Text.
- Merges that change the type of vertex, fail or have effects, and that `image` is called once for each vertex.
- Printing, that `terms` turns each cell so that its weight is positive, and a measurement's `zero`, `terms` and `==`, which just call a chain's.
- That fractions are in lowest terms, and their conversions from and to floats. A fraction's `==` and `is_whole` rely on lowest terms, but a chain's `==` and the checks in `fill` don't.

To read the proofs, start with src/proofs/laws.stet and the definitions at the end of src/chain.stet, src/cell_set.stet and src/hole_checks.stet. They describe a chain by the caller's own vertices, whatever numbers it gave them. AGENTS.md says where to start reading the code.

## More examples
To repair a mesh, look at its boundary, and merge the vertices on the two sides of a crack. To check a flow, read its boundary at each junction:

```stet
import local/chains { Chain, Fraction }

fn main() {
  // Corner 9 is a stray copy of corner 3, so these two triangles don't share an edge.
  mesh = Chain<Int>.cell([1, 2, 3]).add(Chain<Int>.cell([1, 9, 4]))
  Console.print("{mesh.boundary().size()} open edges")  // 6 open edges
  welded = mesh.map_vertices(corner => if corner == 9 { 3 } else { corner })
  Console.print("{welded.boundary() == Chain<Int>.ring([1, 2, 3, 4])}")  // true

  var liters = Chain<Text>.cell(["well", "tank"], Fraction(5))
  liters.add_cell(["tank", "house"], Fraction(9, 2))
  Console.print("the tank gains {liters.boundary().weight(["tank"])}")  // the tank gains 1/2
}
```

To learn which holes a loop goes around, list the holes once, and then split any number of borders by them:

```stet
import local/chains { CellSet, Chain }

fn main() {
  available = CellSet<Text>.of([["a", "b", "c"], ["c", "d"], ["d", "a"]])
  Console.print("{available.hole_count(1)}")  // 1

  holes = available.holes(1)
  for hole in holes.list {
    if hole.ring is some(ring) { Console.print(ring.join(" ")) }  // c a d
  }

  match holes.split(Chain<Text>.ring(["a", "b", "c", "d"])) {
    :split(weights, patch) => Console.print("{weights} and {patch}")  // [-1] and [a, b, c]
    :not_closed => Console.print("it has loose ends")
    :off_set(cell) => Console.print("{cell} is off the set")
  }
}
```

A ring may run either way, and this one runs against the border, so its weight is -1.

Rings often tie, so the same cells in another order may get other rings. To tell old gaps from new ones, give back the rings that you already know:

```stet
import local/chains { CellSet }

fn main() {
  before = CellSet<Text>.of([["a", "b", "c"], ["c", "d"], ["d", "a"]])
  rings = before.holes(1).list.filter_map(hole => hole.ring)

  now = CellSet<Text>.of([["d", "e"], ["e", "c"], ["a", "d"], ["d", "c"], ["c", "b", "a"]])
  for hole in now.holes(1, known: rings).list {
    ring = hole.ring else continue
    match hole.known {
      some(position) => Console.print("gap {position}: {ring.join(" ")}")  // gap 0: c a d
      none => Console.print("new: {ring.join(" ")}")  // new: e d c
    }
  }
}
```

The rings still have the fewest possible edges, so a gap that has shrunk to a shorter ring is listed as new. Split its old ring to see which holes it now goes around.

demo/main.stet is a longer program that does all three jobs.

## The calls
A vertex can be of any type that can be a Map's key, such as an integer, a text, a record or a variant. A float can't be, so number your points, or convert their coordinates with `Fraction.from_float`. A cell is a list of one or more vertices: two make an edge, three a triangle, and four a tetrahedron (not a square). Swapping two of them flips the cell's sign. An empty cell panics, except in `weight`, `reading` and `has`, which just don't find it. `Fraction(n, 0)` panics too.

| `Chain<V>` | |
|-|-|
| `zero()`, `cell(vertices, weight)`, `path(vertices)`, `ring(vertices)` | Make a chain. A weight is 1 if it's left out. |
| `add_cell(vertices, weight)`, `add_chain(other)` | Add to it in place, which is the fast way to build a large one. |
| `add(other)`, `sub(other)`, `neg()`, `scale(factor)` | Return a new chain. |
| `boundary()`, `is_closed()` | An edge's boundary is its end minus its start, so a flow's is what each vertex gains. |
| `map_vertices(image)` | Merges or renames vertices. Cells that collapse are dropped. |
| `weight(vertices)`, `terms()`, `size()`, `is_zero()`, `==` | Read it. |

| `Measurement<V>` | |
|-|-|
| `zero()`, `of(chain)`, `set(vertices, reading)` | Give cells readings. Any other cell reads zero. |
| `total(chain)`, `total_around(vertices)` | Add up weight times reading, along a chain or one cell's boundary. |
| `reading(vertices)`, `terms()` | Read it. |

| `CellSet<V>` | |
|-|-|
| `of(cells)`, `has(vertices)` | The available cells. `of` does the elimination, so keep the set to fill several borders. |
| `fill(border)` | Returns `:patch(chain)`, or refuses with `:hole(measurement)`, or with `:not_closed(measurement)` if the border has loose ends. Triangles fill loops, tetrahedra fill surfaces, and edges fill supplies and demands with a flow. |
| `hole_count(dimension)` | Counts the holes without listing them: 0 for separate parts, 1 for loops, 2 for cavities, and so on. |
| `holes(dimension, known)` | Lists them, as a `Holes`. That keeps the set, which is copied if you go on using it. `known` has rings to keep, each as its vertices in order, and can be left out. |

A border *lies on* the set if each of its cells is listed, or is within a listed cell at any depth. A *hole* is such a border that's closed, and that `fill` refuses. The count is the most holes of which no weighted sum can be filled, unless its weights are all zero. Patches still use only listed cells, so a triangle alone has three parts in dimension 0. List its edges too if you want it to join them.

| `Holes<V>` | |
|-|-|
| `list` | Each `Hole` has a `border`, and a `measurement` that totals zero around every available cell, 1 along that border and 0 along the others. In dimension 0, a border is one vertex. In dimension 1, it's a ring, and `ring` has its vertices in order. The rings have the fewest possible edges in all, and come shortest first. Among those of one length, yours come first, in your order. A hole's `known` is its ring's position among all that you gave, counting from 0, or none if it's new. Higher borders needn't be the smallest. |
| `split(border)` | Returns `:split(weights, patch)`, where the border is the patch's boundary plus each hole's border times its weight. The weights are all zero exactly when `fill` finds a patch. It refuses loose ends with `:not_closed`, and otherwise a cell that's off the set or of another dimension with `:off_set(cell)`. |

A ring of yours takes the place of one of the same length. It keeps your first vertex and your direction, which a split's weight follows. It's passed over, without a panic, if:
- it has fewer than three vertices, repeats a vertex or has an edge that's off the set, or the dimension isn't 1;
- the set can fill it;
- keeping it would add edges to the list; or
- it would count a hole twice, as a second ring around the same gap would. Among rings of one length, those that you gave first win.

A `Fraction` is made by `Fraction(3)`, `Fraction(3, 4)`, `from_float` or `from_big`. It has `add`, `sub`, `mul`, `div`, `neg`, `compare`, `sign`, `is_zero`, `is_whole`, `numerator`, `denominator` and `to_float`.

## Speed
On shuffled meshes, grids and sensor networks of a million cells, `CellSet.of` took 3 to 8 seconds and about 1 GB, and `fill` took under 4 seconds. Each `fill` goes over the whole set, however small its border is. Random triangles with no geometry can be far slower, since the matrix fills in and its fractions grow: 5,000 took 4 seconds, and 8,450 took 38. To time these, build bench/main.stet and run it with arguments such as `torus 708`.

Holes cost nothing until you ask for them. These times are in seconds, for the loop holes of shuffled sets. To repeat them, add the dimension to the benchmark's arguments, as in `gaps 302 1`.

| Set | Arguments | Holes | `of` | `hole_count` | `holes` | `split` |
|-|-|-:|-:|-:|-:|-:|
| A sheet of 180,000 triangles with small gaps | `gaps 302 1` | 200 | 0.5 | 0.3 | 1.1 | 0.2 |
| The same with a million triangles | `gaps 708 1` | 200 | 3 | 2 | 8 | 1.6 |
| 3,000 sensors with 50,000 triangles | `dropped 3000 1` | 132 | 0.2 | 0.02 | 0.35 | 0.01 |
| 60,000 sensors with a million triangles | `dropped 60000 1` | 2,951 | 5 | 0.6 | 12 | 0.1 |

Giving these sets their own rings back added no time that could be measured. On sets with a thousand or more loop holes and no triangles, it takes at most three times as long, even if the cells come in another order. The most that was measured is 1.7 times.

The order of the cells seldom matters much. These times include `of`, and run from the quickest to the slowest of five orders: as built, sorted, the reverse of each, and shuffled and turned. None needed over 0.25 GB, and a bar, strip or line of pipes that's twice as long takes about twice as long. To repeat them, build bench/orders.stet and run it with the case's name.

| Work | Case | Seconds |
|-|-|-:|
| Listing the 36,000 cavities of a bar of 84,008 triangles | `bar` | 0.6 to 1 |
| The same, twice as long | `long_bar` | 1.6 to 2.5 |
| Listing the 4,000 gaps of a strip of 112,000 triangles | `strip` | 0.8 to 1.2 |
| Listing the 21,600 loop holes of a cube of 20,250 tetrahedra, or of its edges | `cube`, `cube_edges` | 0.5 to 0.6 |
| Filling and then splitting a flow of unrelated fractions, on three lines of 99,997 pipes in all | `flow` | 1.1 to 1.5 |
| Listing the 2,999 holes of a ladder of 54,000 pipes | `ladder` | 0.2 to 0.3 |

Four kinds of shape are still slow:
- **Long rings on a wide surface.** The search covers all that's within half a ring's length, from many places. A torus of 20,000 triangles took 0.3 seconds to list, one of 80,000 took 4, and one of 180,000 took 30.
- **Thousands of holes that are far from the outside.** Each measurement, or each cavity's border, has to reach that far, so together they can be far larger than the set. A grid of 180,000 pipes has 89,401 loop holes, which took 10 seconds and 0.8 GB. A cube of 162,000 tetrahedra took 9 seconds and 0.9 GB, and the cavities of its triangles took 15 seconds and 1.4 GB. A tube's only outside is its ends, so one with 1,000 gaps along it took 2 to 3 seconds, and that grows with the square of its length. Counting and splitting stay quick.
- **Vertices with thousands of edges.** The search for each ring nearby goes through them all. Two hubs that share 20,000 neighbors took 10 seconds.
- **Random or wide cells.** 5,000 random triangles took 5 seconds to list their loops, and 14 for their cavities. 4,000 random pipes took 1.5 seconds among 2,000 junctions, and 16 among 1,000. Counting goes through every cell of that dimension on the set, so it takes longer than `of` where those far outnumber the listed ones. One cell of 100 vertices holds 160,000 triangles. The middle dimensions are far worse: counting dimension 11 of a single cell of 24 vertices took 72 seconds and 9.3 GB.

The order still matters in three places:
- Shuffled cells can take two or three times as long as sorted ones, since neighbors are then far apart in memory.
- A closed cylinder with 40,000 sides and a fan on each end, less 200 of its triangles, took 4 seconds to list sorted and 35 shuffled.
- Ties between rings are broken by rules of thumb, which a long shape that repeats an irregular pattern of triangles can defeat. One with 4,804 loop holes took at most 0.5 seconds in ten orders, but 20 seconds and 1.3 GB in another. If that happens, try shuffling the cells.

An exact total grows with each new denominator, and each term takes time in proportion to its length. With random denominators up to a million, 10,000 readings took 0.2 seconds to total, and 40,000 took 1.6.
