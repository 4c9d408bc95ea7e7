# Notes

## Open questions about the spec
None.

## Rules that must always hold
1. The boundary of a boundary is exactly zero.
2. Reversing a cell flips its sign, so a border that two cells share cancels out.
3. No weight or total is ever rounded, and none overflows.
4. Every loop gets either a patch or a refusal. A patch has exactly that loop as its boundary, and uses only available cells. A refusal's measurement totals zero around every available cell, and something other than zero around the loop.
5. Merging vertices and then taking the boundary gives the same as taking the boundary and then merging.
6. However the cells are ordered or turned, no hole is missed or counted twice: every closed border of that dimension on the set splits exactly, and only one choice of weights fits.
7. Each hole's measurement totals zero around every available cell, 1 along its own border, and 0 along the others'.
8. No other choice of rings for the holes of dimension 1 has fewer edges in all, even if that means passing over a known ring.
9. A hole that's marked as known has exactly the ring that was given at that position.
10. A set that's given its own rings back lists the same rings in the same order, however its cells are ordered or turned.

## Other rules
- A cell that repeats a vertex is zero. Adding it to a chain, giving it a reading or listing it as available does nothing, so it doesn't put its vertices or edges on the set either.
- A lone vertex has no boundary, so a chain of vertices is always closed. If edges can't fill one, because its supplies and demands don't balance in each connected part, the refusal is a `:hole`, and a split says how far each part is out.
- A chain may mix cells of different dimensions, and so may a set of available cells.
- A cell that's listed twice as available, in either orientation, counts once.
- If several patches fit, `fill` and `split` return any one. It needn't be the smallest, or have whole weights where another does.
- A dimension with no cells, or below zero, has no holes. Only the zero chain splits there.
- The same lists of cells and known rings always give the same holes. The new rings are among those that would be listed if none were known, and keep their order.
- Terms are listed and printed in no promised order. Only a lone vertex, which can't be turned, can show a negative weight.
