test "solving undoes multiplying" (links: List<(u8, u8, i8)>) {
  // Each unknown is tied to the two before it, as a cell is to its neighbours.
  unknowns = links.map(link => F64(link.2))
  var matrix = Matrix(links.size, 2), values = copy unknowns
  for row, link in links {
    matrix.add(row, row, 1.0)
    for (other, strength) in [(row - 1, F64(link.0)), (row - 2, F64(link.1))] {
      if other < 0 { continue }
      matrix.add(row, row, strength)
      matrix.add(other, other, strength)
      matrix.add(row, other, -strength)
      values[row] += strength * (unknowns[row] - unknowns[other])
      values[other] -= strength * (unknowns[row] - unknowns[other])
    }
  }

  for row, found in Solver(matrix).solve(values) { expect (found - unknowns[row]).abs() < 1e-8 }
}
