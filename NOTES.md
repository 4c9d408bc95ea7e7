# Notes

## Open questions about the spec
- **What if the "loop" isn't closed?** Nothing can fill it, but it doesn't enclose a hole either. It's refused with a measurement like any other, under a case of its own, so that nobody takes a gap in a path for a hole.
- **Are the faces of an available cell available too?** No. A patch uses only the cells that were listed, so a tetrahedron doesn't make its triangles available.
- **What are "flows"?** A flow is taken to be a chain of edges. Its boundary is what each vertex gains, and filling a chain of vertices finds a flow that meets those gains.
- **Does "any vertex type" include floats?** No. A vertex has to be a Map's key, which a float, or a record that holds one, can't be. The caller numbers such points, or turns their coordinates into fractions. The alternative is a point type in this package, with a rule for NaN and for points that nearly meet.
- **Is it a hole if supplies and demands don't add up to zero?** It's refused as a `:hole`, since a chain of vertices is always closed. But no edges could ever fill it, so the alternative is `:not_closed`, which would tell it apart from a missing pipe.

## Rules that must always hold
1. The boundary of a boundary is exactly zero.
2. Reversing a cell flips its sign, so a border that two cells share cancels out.
3. No weight or total is ever rounded, and none overflows.
4. A patch has exactly the requested loop as its boundary, and uses only available cells.
5. A refusal's measurement totals zero around every available cell, and something other than zero around the loop.
6. Every loop gets either a patch or a refusal.
7. Merging vertices and then taking the boundary gives the same as taking the boundary and then merging.

## Other rules
- A cell that repeats a vertex is zero. Adding it to a chain, giving it a reading or listing it as available does nothing.
- A lone vertex has no boundary, so a chain of vertices is always closed. If edges can't fill one, because its supplies and demands don't balance in each connected part, the refusal is a `:hole`.
- A chain may mix cells of different dimensions, and so may a set of available cells.
- A cell that's listed twice as available, in either orientation, counts once.
- If several patches fit, `fill` returns any one. It needn't be the smallest, or have whole weights where another does.
- Terms are listed and printed in no promised order, with each cell turned so that its weight is positive. Only a lone vertex can show a negative weight.
