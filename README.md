# chains
Signed sums of oriented edges, triangles and higher cells over any vertex type, with boundaries, flows and a test of whether a loop encloses a hole.
