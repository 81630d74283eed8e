// Solves a symmetric system of equations in which each unknown depends only on those near it. The
// matrix is factored once, by Cholesky's method, and after that each solution is cheap.

// Only the diagonal and the `reach` entries to its left are kept. The rest are zeros or mirror
// these.
pub type Matrix { size: Size, reach: Size, entries: List<F64> }

pub fn Matrix.new(size: Size, reach: Size) -> Matrix {
  Matrix { size, reach, entries: List.filled(size * (reach + 1), 0.0) }
}

// Adding a column to this gives an entry's position.
fn Matrix.row_start(self, row: Int) -> Int { (row + 1) * @reach }

// Adds to an entry, and so to its mirror image too.
pub fn Matrix.add(edit self, row: Size, column: Size, amount: F64) {
  require row - @reach <= column <= row < @size

  @entries[@row_start(row) + column] += amount
}

pub type Solver { lower: Matrix }

// The matrix has to be positive definite.
pub fn Solver.new(take matrix: Matrix) -> Solver {
  for row in 0..matrix.size {
    (first, start) = (max(row - matrix.reach, 0), matrix.row_start(row))
    for column in first..=row {
      above = matrix.row_start(column)
      var rest = matrix.entries[start + column]
      for k in first..column {
        rest -= matrix.entries[start + k] * matrix.entries[above + k]
      }

      matrix.entries[start + column] = if column == row {
        rest.sqrt()
      } else {
        rest / matrix.entries[above + column]
      }
    }
  }

  Solver { lower: matrix }
}

// Returns the unknowns for which the matrix gives these values.
pub fn Solver.solve(self, take values: List<F64>) -> List<F64> {
  require values.size == @lower.size

  entries = @lower.entries
  for row in 0..values.size {
    start = @lower.row_start(row)
    var rest = values[row]
    for k in max(row - @lower.reach, 0)..row { rest -= entries[start + k] * values[k] }
    values[row] = rest / entries[start + row]
  }

  for row in reverse 0..values.size {
    start = @lower.row_start(row)
    known = values[row] / entries[start + row]
    values[row] = known
    for k in max(row - @lower.reach, 0)..row { values[k] -= entries[start + k] * known }
  }

  values
}
