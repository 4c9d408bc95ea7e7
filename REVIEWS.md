# Reviews

## 2027-01-08, at 46af2d3
I found no wrong answer and no panic. There are two bugs of speed, both in listing the loop holes of a set with no triangles.

### What I tried
- 4,000 sets, from a separate program that adds the package, against an exact model in Python. They were mixed and repeated cells, graphs with many ties, punctured tori and Klein bottles, sensors, and discs that wrap a loop several times. Counts, measurements, ring lengths, fills, splits and refusals all agreed. So did which known rings are kept and their order, and each set asked about loops got its own rings back after a shuffle.
- 40,000 pairs of fractions against Python's, around the limits of Int and of floats.
- Fractions, tuples, optionals and odd texts as vertices, merges to another type, the least and greatest Int as a dimension, and README.md's three examples.
- Times for about 70 large inputs, in order or shuffled: tubes, strips, fans, hubs, solids, and sensors in two and three dimensions.

### Bugs
The cube is `solid(15)` from bench/shapes.stet, with 20,250 tetrahedra. Each run that finished gave the right 21,600 holes, with 64,800 edges in all.

1. **Shuffling the cells turns half a second of listing into minutes.**
   - Input: `CellSet.of(cells).holes(1)` on the cube's cells, which come shuffled. The benchmark does that with `solid 15 1`.
   - Right: a few seconds at most, since the same set takes 0.5 s as `cells.sorted()`, or as the reverse of that.
   - Seen: 51 s. Listing again with those rings, after another shuffle, took 198 s, and the run reached 6.8 GB. The cube's 25,695 edges alone took 0.5 s in order, and I stopped them after 100 s when shuffled. README.md gives this cube one to three minutes "depending on the order of its cells", but not that an order exists which is 100 times faster.
2. **Giving rings back can take 18 times as long as listing without them.**
   - Input: list the cube's `cells.sorted()` and keep the rings. Then call `CellSet.of(cells.sorted().reversed()).holes(1, rings)`.
   - Right: about 1.6 s at most. Either order takes 0.5 s without rings, and README.md says "up to three times as long" for such sets. The ticket's limit of twice is only for its own two shapes.
   - Seen: 9.6 s. For `solid(20)`, it's 39 s and 4.3 GB, against 2.2 s without rings.

### For the owner to decide
README.md or NOTES.md names each of these gaps but the last.
- **A ring that's still a hole can lose its label.** With the triangle abc and the edges cd and da, the known ring a, b, c, d is passed over, and c, a, d is listed as new. The ticket keeps every such ring, but rule 10 forbids it. So a sensor that narrows an old gap makes it look closed, with a new one in its place. The list doesn't say why a ring was passed over, though splitting it does. This is NOTES.md's first question.
- **A second ring around one gap is dropped in the same way.** In the ticket's case 2, giving both rings keeps only the first. This is NOTES.md's second question.
- **A mesh of triangles alone has a "part" for each vertex.** `hole_count(0)` is 3 for one triangle. That was settled earlier, but someone who counts a mesh's pieces gets no warning.
- **Other sets are slow to list.** 1,000 sensors with about 27,000 links and no triangles took 23 s, and I stopped a shuffled set of that size after 100 s. A random 50,000 of the 98,400 triangles in `foam(20)` have 2,801 holes, which took 156 s.
- **One slow shape isn't in README.md.** A closed cylinder with 40,000 sides and a fan on each end has 160,000 triangles. Shuffled, with 200 of them missing, it took 31 s and 2 GB, though all 199 rings have three edges. A sheet of that size with 900 missing took 1.5 s.

## 2027-01-08, at 00d012e
I looked where the review above didn't: cavities, flows, long thin shapes, and rings given back over many rounds. I found no wrong answer and no panic. There are three more bugs of speed. In each, the order of the cells alone changes the time more than a hundredfold.

### What I tried
- 60 networks of 120 sensors, in two and three dimensions, whose sensors drift and drop out over eight rounds. Each round was given the last list's rings, or all the earlier rings shuffled. In all 480 lists, the rings' lengths, which known rings were kept and their order agreed with a model in Python.
- Giving rings back on ten large sheets and sensor networks, each in order, reversed and shuffled. Every ring was kept, and listing never took more than 1.2 times as long.
- Counts and times for about 50 large shapes, in two or three orders: solids with voids, tori of three and four dimensions, foams, bars, lattices, cracked sheets, triangle soups and graphs of up to 600,000 edges.
- Fills and splits whose weights are decimals, floats or unrelated fractions, and building, welding, measuring and emptying a chain of a million triangles.
- Variants, records, decimals, lists and u64 as vertices, adding a chain to itself, editing a returned patch or measurement, splitting from 200 tasks, and releasing a program that uses the package.

### Bugs
The main comparison in each bug had the machine to itself. Every run finished, with the right number of holes or with a patch.

1. **Listing the cavities of a long bar takes 51 s and 14 GB if its cells are sorted.**
   - Input: a bar of 1,500 by 2 by 2 cubes, whose corner (x, y, z) is the vertex 9x + 3y + z. Cut each cube into six tetrahedra, as `solid` in bench/shapes.stet does. List their 84,008 triangles and nothing else, each with its vertices ascending. Call `CellSet.of(cells.sorted()).holes(2)`.
   - Right: under a second. The reverse of that list takes 0.3 s and 0.1 GB, a shuffled one takes 0.4 s, and `hole_count(2)` takes 0.1 s. README.md names slow cavities only for random or very wide cells.
   - Seen: 51 s and 14 GB. The 36,000 borders have 56 million triangles in all, against 234,008 for the reversed list. A bar of 500 took 5 s and 1.7 GB, and one of 1,000 took 23 s and 6.5 GB, so one of 2,000 would need about 25 GB. Reversing isn't a safe way around it: the bar of 1,000 took 24 s with its triangles listed cube by cube and then reversed.
2. **Listing the gaps of a long strip of triangles takes 44 s and 6 GB if its cells are shuffled.**
   - Input: a sheet of 12,000 by 5 squares, whose corner (x, y) is the vertex 6x + y, with each square cut from (x, y) to (x+1, y+1). Leave out the square (x, 2) wherever x % 3 is 1, which leaves 112,000 triangles and 4,000 gaps. Shuffle them, and call `holes(1)`.
   - Right: about a second, since the sorted list takes 0.3 s and 0.1 GB. README.md says that thousands of loop holes are slow because each measurement has to reach the outside, but every gap here is two squares from it.
   - Seen: 44 s and 5.9 GB, and 49 s for another shuffle. The measurements have 25 million readings in all, against 23,996. This looks like the first bug of the review above, but it shows that sets with triangles have it too. With 200 gaps in 180,000 triangles, a shuffled strip took 5 s, which is within the 20 s that the earlier ticket allows.
3. **Filling a flow with unrelated fractions takes 75 s if the pipes are in order.**
   - Input: 60,000 junctions in three lines, with 99,997 pipes. For each `at` in 0..60,000, list `[at - 1, at]` if `at % 3 > 0`, and then `[at - 3, at]` if `at >= 3`. Give each pipe a weight whose numerator and denominator are random, from 1 to a million. Call `fill` on that flow's boundary.
   - Right: about a second. With the pipes shuffled, the same border takes 0.2 s. README.md's nearest warning is for totals of such fractions, and it gives 1.6 s for 40,000 of them.
   - Seen: 75 s, and the run reached 1.9 GB. Splitting that border took 7 s, against 0.2 s when shuffled. Few users will meet this, since weights that are decimals or floats took 0.1 s or less, and denominators up to 1,000 took 0.4 s.

### For the owner to decide
- **Counting the middle dimension of one wide cell takes gigabytes.** One cell of 24 vertices took 46 s and 8.9 GB for `hole_count(11)`. README.md warns of wide cells, but its example has 100 vertices. Someone who lists each group of sensors as one cell, and counts every dimension, would meet it much sooner.
