// Solves linear equations whose matrix is symmetric, positive definite and zero away from its
// diagonal, by Cholesky's method.
import math

// Each row is kept from `reach` places left of the diagonal up to the diagonal.
pub type Matrix { size: Size, reach: Size, entries: List<F64> }

// One unknown's weight in a weighted sum.
pub data Term { index: Size, weight: F64 }

pub fn Matrix.zero(size: Size, reach: Size) -> Matrix {
  Matrix { size, reach, entries: List.filled(size * (reach + 1), 0.0) }
}

fn Matrix.place(self, row: Size, column: Size) -> Int { (row + 1) * @reach + column }

fn Matrix.first_column(self, row: Size) -> Size { max(row - @reach, 0) }

// Returns a row's entries, from this column up to but not including `end`.
fn Matrix.run(self, row: Size, column: Size, end: Size) -> [F64] {
  @entries[@place(row, column)..@place(row, end)]
}

// Adds `scale` times the square of a weighted sum to the cost that the matrix stands for. The terms
// are in order of their indexes, which may differ by at most `reach`.
pub fn Matrix.add_square(edit self, terms: [Term], scale: F64) {
  require terms.is_empty() or terms[terms.size - 1].index - terms[0].index <= @reach

  for i, later in terms {
    for earlier in terms[..i + 1] {
      @entries[@place(later.index, earlier.index)] += scale * later.weight * earlier.weight
    }
  }
}

// The lower triangle that, times its own transpose, gives a matrix.
pub type Solver { lower: Matrix }

pub simd fn Solver.new(take matrix: Matrix) -> Solver {
  var lower = matrix
  for row in 0..lower.size {
    first = lower.first_column(row)
    for column in first..row + 1 {
      place = lower.place(row, column)
      known = math.dot(lower.run(row, first, column), lower.run(column, first, column))
      rest = lower.entries[place] - known
      if column < row {
        lower.entries[place] = rest / lower.entries[lower.place(column, column)]
      } else if rest > 0.0 {
        lower.entries[place] = rest.sqrt()
      } else {
        panic("the matrix isn't positive definite")
      }
    }
  }

  Solver { lower }
}

// Replaces the right-hand side of the equations with their solution.
pub simd fn Solver.solve(self, edit values: [F64]) {
  require values.size == @lower.size

  for row in 0..values.size {
    first = @lower.first_column(row)
    known = math.dot(@lower.run(row, first, row), values[first..row])
    values[row] = (values[row] - known) / @lower.entries[@lower.place(row, row)]
  }

  for row in reverse 0..values.size {
    first = @lower.first_column(row)
    solved = values[row] / @lower.entries[@lower.place(row, row)]
    values[row] = solved
    subtract_multiple(edit values[first..row], @lower.run(row, first, row), solved)
  }
}

inline fn subtract_multiple(edit values: [F64], others: [F64], factor: F64) {
  require values.size == others.size

  for i in 0..values.size { values[i] -= factor * others[i] }
}
