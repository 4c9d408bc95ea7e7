# Reviews

## 2027-01-08, at 46af2d3
I found no wrong answer and no panic. There are two bugs of speed, both in listing the loop holes of a set with no triangles.

### What I tried
- 4,000 sets, from a separate program that adds the package, against an exact model in Python. They were mixed and repeated cells, graphs with many ties, punctured tori and Klein bottles, sensors, and discs that wrap a loop several times. Counts, measurements, ring lengths, fills, splits and refusals all agreed. So did which known rings are kept and their order, and each set asked about loops got its own rings back after a shuffle.
- 40,000 pairs of fractions against Python's, around the limits of Int and of floats.
- Fractions, tuples, optionals and odd texts as vertices, merges to another type, the least and greatest Int as a dimension, and README.md's three examples.
- Times for about 70 large inputs, in order or shuffled: tubes, strips, fans, hubs, solids, and sensors in two and three dimensions.

### Bugs
The cube is `solid(15)` from bench/shapes.stet, with 20,250 tetrahedra. Each run that finished gave the right 21,600 holes, with 64,800 edges in all.

1. **Shuffling the cells turns half a second of listing into minutes.**
   - Input: `CellSet.of(cells).holes(1)` on the cube's cells, which come shuffled. The benchmark does that with `solid 15 1`.
   - Right: a few seconds at most, since the same set takes 0.5 s as `cells.sorted()`, or as the reverse of that.
   - Seen: 51 s. Listing again with those rings, after another shuffle, took 198 s, and the run reached 6.8 GB. The cube's 25,695 edges alone took 0.5 s in order, and I stopped them after 100 s when shuffled. README.md gives this cube one to three minutes "depending on the order of its cells", but not that an order exists which is 100 times faster.
2. **Giving rings back can take 18 times as long as listing without them.**
   - Input: list the cube's `cells.sorted()` and keep the rings. Then call `CellSet.of(cells.sorted().reversed()).holes(1, rings)`.
   - Right: about 1.6 s at most. Either order takes 0.5 s without rings, and README.md says "up to three times as long" for such sets. The ticket's limit of twice is only for its own two shapes.
   - Seen: 9.6 s. For `solid(20)`, it's 39 s and 4.3 GB, against 2.2 s without rings.

### For the owner to decide
README.md or NOTES.md names each of these gaps but the last.
- **A ring that's still a hole can lose its label.** With the triangle abc and the edges cd and da, the known ring a, b, c, d is passed over, and c, a, d is listed as new. The ticket keeps every such ring, but rule 10 forbids it. So a sensor that narrows an old gap makes it look closed, with a new one in its place. The list doesn't say why a ring was passed over, though splitting it does. This is NOTES.md's first question.
- **A second ring around one gap is dropped in the same way.** In the ticket's case 2, giving both rings keeps only the first. This is NOTES.md's second question.
- **A mesh of triangles alone has a "part" for each vertex.** `hole_count(0)` is 3 for one triangle. That was settled earlier, but someone who counts a mesh's pieces gets no warning.
- **Other sets are slow to list.** 1,000 sensors with about 27,000 links and no triangles took 23 s, and I stopped a shuffled set of that size after 100 s. A random 50,000 of the 98,400 triangles in `foam(20)` have 2,801 holes, which took 156 s.
- **One slow shape isn't in README.md.** A closed cylinder with 40,000 sides and a fan on each end has 160,000 triangles. Shuffled, with 200 of them missing, it took 31 s and 2 GB, though all 199 rings have three edges. A sheet of that size with 900 missing took 1.5 s.
