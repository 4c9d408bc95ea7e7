# chains
Signed sums of oriented edges, triangles and higher cells over your own vertices, with exact fractions as weights. It takes boundaries, merges vertices, totals measurements, and either fills a loop with a patch or shows that it encloses a hole.

Add it to a program with `stet add DIR local/chains`, where DIR is this folder.

```stet
import local/chains { CellSet, Chain }

fn main() {
  // The edge that the two triangles share cancels out.
  square = Chain<Text>.cell(["a", "b", "c"]).add(Chain<Text>.cell(["a", "c", "d"]))
  fence = Chain<Text>.ring(["a", "b", "c", "d"])
  Console.print("{square.boundary() == fence}")  // true

  // One of them isn't enough to fill the fence.
  match CellSet<Text>.of([["a", "b", "c"]]).fill(fence) {
    :patch(patch) => Console.print("filled by {patch}")
    :hole(measurement) => Console.print("a hole: {measurement}")  // a hole: [c, d]
    :not_closed(_) => Console.print("loose ends at {fence.boundary()}")
  }
}
```

demo/main.stet also repairs a mesh and checks a flow.

## The calls
A vertex can be of any type that can be a Map's key, such as an integer, a text, a record or a variant. A float can't be, so number your points, or convert their coordinates with `Fraction.from_float`. A cell is a list of one or more vertices: two make an edge, three a triangle, and four a tetrahedron (not a square). Swapping two of them flips the cell's sign. An empty cell panics, except in `weight`, `reading` and `has`, which just don't find it. `Fraction(n, 0)` panics too.

| `Chain<V>` | |
|-|-|
| `zero()`, `cell(vertices, weight)`, `path(vertices)`, `ring(vertices)` | Make a chain. A weight is 1 if it's left out. |
| `add_cell(vertices, weight)`, `add_chain(other)` | Add to it in place, which is the fast way to build a large one. |
| `add(other)`, `sub(other)`, `neg()`, `scale(factor)` | Return a new chain. |
| `boundary()`, `is_closed()` | An edge's boundary is its end minus its start, so a flow's is what each vertex gains. |
| `map_vertices(image)` | Merges or renames vertices. Cells that collapse are dropped. |
| `weight(vertices)`, `terms()`, `size()`, `is_zero()`, `==` | Read it. |

| `Measurement<V>` | |
|-|-|
| `zero()`, `of(chain)`, `set(vertices, reading)` | Give cells readings. Any other cell reads zero. |
| `total(chain)`, `total_around(vertices)` | Add up weight times reading, along a chain or one cell's boundary. |
| `reading(vertices)`, `terms()` | Read it. |

| `CellSet<V>` | |
|-|-|
| `of(cells)`, `has(vertices)` | The available cells. `of` does the elimination, so keep the set to fill several borders. |
| `fill(border)` | Returns `:patch(chain)`, or refuses with `:hole(measurement)` or `:not_closed(measurement)`. Triangles fill loops, tetrahedra fill surfaces, and edges fill supplies and demands with a flow. |

A refusal's measurement totals zero around every available cell, but not along the border. It would total zero along any patch's boundary, so no patch can exist.

A `Fraction` is made by `Fraction(3)`, `Fraction(3, 4)`, `from_float` or `from_big`. It has `add`, `sub`, `mul`, `div`, `neg`, `compare`, `sign`, `is_zero`, `is_whole`, `numerator`, `denominator` and `to_float`.

## Speed
On shuffled meshes, grids and sensor networks of a million cells, `CellSet.of` took 3 to 9 seconds and about 1 GB, and `fill` took under 4 seconds. Each `fill` goes over the whole set, however small its border is. Random triangles with no geometry can be far slower, since the matrix fills in and its fractions grow: 5,000 took 3 seconds, and 8,450 took 25. To time these, build bench/main.stet and run it with arguments such as `torus 708`.

An exact total grows with each new denominator, and each term takes time in proportion to its length. With random denominators up to a million, 10,000 readings took 0.2 seconds to total, and 40,000 took 1.6.

## What's proved, checked and tested
**Proved,** for calls that return, with vertices of type Int and Text, and cells of any dimension:
- Making, adding, subtracting, scaling and merging chains gives every cell exactly the weight that it should have, and `Measurement.set` changes just one cell's reading.
- `weight` and `reading` report those weights, and a chain's `terms` add up to it. Two chains are `==` exactly when all their weights agree, and `is_zero` and `is_closed` are exact too.
- Swapping two of a cell's vertices flips its weight's sign. A face's weight in a boundary is the signed total of the cells that it borders, so shared borders cancel.
- The boundary of a boundary is exactly zero, and merging before or after taking a boundary gives the same chain.
- `total` and `total_around` are the exact sums of weight times reading.
- A `CellSet` has exactly the cells that it was given, apart from those that repeat a vertex.
- Adding, subtracting, multiplying, dividing and `compare` are exact on fractions of any size, and `is_whole` says whether the denominator is 1.

The proofs about merging are for an `image` that looks each vertex up in a Map, which can be any Map from Int to Int or from Text to Text.

**Checked on every call** of `fill`, which panics rather than return a wrong answer. It's proved that no answer which breaks one of these rules gets past the checks:
- A patch has exactly the requested border as its boundary, and uses only cells that were given to `CellSet.of`.
- A refusal's measurement totals zero around each of those cells, and something else along the border. So a border that they can fill is never refused.

**Only tested,** mostly against a slow model:
- That `fill` always reaches an answer that passes its checks. Nothing is proved of the elimination, or that any call ends without a panic.
- Merges that change the type of vertex, fail or have effects, and that `image` is called once for each vertex.
- Printing, that `terms` turns each cell so that its weight is positive, and a measurement's `zero`, `terms` and `==`, which just call a chain's.
- That fractions are in lowest terms, and their conversions from and to floats. A fraction's `==` and `is_whole` rely on lowest terms, but a chain's `==` and the checks in `fill` don't.

To read the proofs, start with src/laws.stet and the definitions at the end of src/chain.stet. They describe a chain by the caller's own vertices, whatever numbers it gave them.
