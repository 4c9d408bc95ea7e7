expect orientation([7]) == 1 and orientation([1, 2]) == 1 and orientation([2, 1]) == -1
expect orientation([2, 3, 1]) == 1 and orientation([3, 2, 1]) == -1
expect orientation([4, 3, 2, 1]) == 1  // Two swaps reverse a list of four.
expect orientation([1, 2, 1]) == 0
expect face([4, 5, 6], 1) == [4, 6]
expect within([4, 5, 6], 1) == [[4, 5], [4, 6], [5, 6]] and within([4, 5], 1) == [[4, 5]]
expect within([4, 5], 2).is_empty() and within([4, 5], -1).is_empty()

test "swapping any two vertices flips the orientation" (vertices: List<Int>) {
  for j in 0..vertices.size {
    for i in 0..j {
      var swapped = copy vertices
      swapped.swap(i, j)
      expect orientation(swapped) == -orientation(vertices)
    }
  }
}
