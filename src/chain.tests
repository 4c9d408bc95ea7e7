test "a chain that keeps moving forgets the vertices behind it" {
  var front = Chain<Int>.cell([1, 0], Fraction(1, 3))
  for at in 1..1000 {
    front.add_cell([at + 1, at], Fraction(1, 3))
    front.add_cell([at - 1, at], Fraction(1, 3))
    expect front == Chain<Int>.cell([at + 1, at], Fraction(1, 3))
    expect front.numbering.count() <= 8
  }
}

// These triangles share no vertices, so the chain is as near to renumbering as it can be. If it
// renumbers for each cell, the test runs out of steps.
test "a large chain that keeps moving takes little time for each cell" {
  size = 20_000
  var soup = Chain<Int>.zero()
  for at in 0..3 * size {
    soup.add_cell([3 * at, 3 * at + 1, 3 * at + 2])
    gone = at - size
    if gone >= 0 {
      soup.add_chain(Chain<Int>.cell([3 * gone + 1, 3 * gone, 3 * gone + 2]))
    }
  }

  expect soup.size() == size and soup.numbering.count() <= 7 * size
}
