test "the grid doesn't wrap round at its edges" {
  expect beside(at(0, 3), :left) is none and beside(at(55, 3), :right) is none
  expect beside(at(7, 0), :above) is none and beside(at(7, 11), :below) is none
  expect around(at(0, 0)) == [at(0, 0), at(1, 0), at(0, 1), at(1, 1)]
}

test "a line joins its ends and has no gaps" (from: Spot, to: Spot) {
  squares = line(from, to)
  expect squares.first() == from and squares.last() == to
  for i in 1..squares.size { expect around(squares[i - 1]).has(squares[i]) }
}
