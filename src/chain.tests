test "a chain that keeps moving forgets the vertices behind it" {
  var front = Chain<Int>.cell([1, 0], Fraction(1, 3))
  for at in 1..1000 {
    front.add_cell([at + 1, at], Fraction(1, 3))
    front.add_cell([at - 1, at], Fraction(1, 3))
    expect front == Chain<Int>.cell([at + 1, at], Fraction(1, 3))
    expect front.numbering.count() <= 8
  }
}
