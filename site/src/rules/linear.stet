// Solves simultaneous linear equations by Gaussian elimination.

// The sum of each coefficient times its unknown equals the total.
pub data Equation { coefficients: List<F64>, total: F64 }

// Each equation's own coefficient has to outweigh all of its others together. Then there's exactly
// one answer, and the equations never need to be reordered to find it.
pub fn solve(take equations: List<Equation>) -> List<F64> {
  for column in 0..equations.size {
    pivot = copy equations[column]
    for row in 0..equations.size {
      if row != column { equations[row].eliminate(column, pivot) }
    }
  }

  List.filled_by(equations.size, row => equations[row].total / equations[row].coefficients[row])
}

fn Equation.eliminate(edit self, column: Int, pivot: Equation) {
  factor = @coefficients[column] / pivot.coefficients[column]
  if factor == 0.0 { return }

  for other in column..@coefficients.size {
    @coefficients[other] -= factor * pivot.coefficients[other]
  }

  @total -= factor * pivot.total
}

expect solve([
  Equation { coefficients: [4.0, -2.0], total: 2.0 },
  Equation { coefficients: [-1.0, 2.0], total: 4.0 },
]) == [2.0, 3.0]
