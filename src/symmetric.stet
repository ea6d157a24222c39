// Small symmetric matrices, and their eigenvalues.

pub data Matrix<n> { rows: [[F64; n]; n] }

// `direction` has a length of 1.
pub data Eigenpair<n> { value: F64, direction: [F64; n] }

pub fn Matrix.zero() -> Matrix<n> { Matrix { rows: [[0.0; n]; n] } }

// Adds `weight` times the outer product of `v` with itself.
pub inline fn Matrix.add_outer(edit self, v: [F64; n], weight: F64) {
  for i in 0..n {
    for j in 0..n { @rows[i][j] += weight * (v[i] * v[j]) }
  }
}

// Jacobi's method converges quadratically, so a 6 by 6 matrix takes under ten sweeps.
const max_sweeps = 30

// Returns the eigenpairs, least value first, by Jacobi's method. The entries have to be finite.
pub fn Matrix.eigenpairs(self) -> [Eigenpair<n>; n] {
  var rest = self, pairs = [Eigenpair<n> { value: 0.0, direction: [0.0; n] }; n]
  for i in 0..n { pairs[i].direction[i] = 1.0 }

  for _ in 0..max_sweeps {
    var is_diagonal = true
    for p in 0..n {
      for q in p + 1..n {
        if rest.is_negligible(p, q) { continue }
        is_diagonal = false
        turn = rest.eliminate(p, q)
        for k in 0..n {
          (pairs[p].direction[k], pairs[q].direction[k]) =
            turn.apply(pairs[p].direction[k], pairs[q].direction[k])
        }
      }
    }

    if is_diagonal { break }
  }

  for i in 0..n { pairs[i].value = rest.rows[i][i] }
  pairs.sort_by(pair => pair.value)
  pairs
}

fn Matrix.is_negligible(self, p: Int, q: Int) -> Bool {
  @rows[p][q].abs() <= F64.epsilon() * (@rows[p][p].abs() + @rows[q][q].abs())
}

// A rotation in the plane of two coordinates.
data Turn { cos: F64, sin: F64 }

fn Turn.apply(self, a: F64, b: F64) -> (F64, F64) { (@cos * a - @sin * b, @sin * a + @cos * b) }

// Rotates the matrix so that the entry at row p and column q is zero, and returns the rotation.
fn Matrix.eliminate(edit self, p: Int, q: Int) -> Turn {
  ratio = (@rows[q][q] - @rows[p][p]) / (2.0 * @rows[p][q])
  tangent = 1.0.copysign(ratio) / (ratio.abs() + (ratio * ratio + 1.0).sqrt())
  cos = 1.0 / (tangent * tangent + 1.0).sqrt()
  turn = Turn { cos, sin: tangent * cos }

  for k in 0..n {
    (@rows[k][p], @rows[k][q]) = turn.apply(@rows[k][p], @rows[k][q])
  }

  for k in 0..n {
    (@rows[p][k], @rows[q][k]) = turn.apply(@rows[p][k], @rows[q][k])
  }

  (@rows[p][q], @rows[q][p]) = (0.0, 0.0)
  turn
}
