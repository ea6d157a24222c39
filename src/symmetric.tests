import math
import random

test "a diagonal matrix's eigenvalues come least first" {
  pairs = Matrix<3> { rows: [[5.0, 0.0, 0.0], [0.0, -1.0, 0.0], [0.0, 0.0, 2.0]] }.eigenpairs()
  expect pairs.map(pair => pair.value) == [-1.0, 2.0, 5.0]
  expect pairs[0].direction == [0.0, 1.0, 0.0]
}

test "the eigenpairs are orthonormal, and add up to the matrix, whatever its rank" (seed: u32) {
  var rng = random.new(seed), matrix = Matrix<6>.zero()
  for _ in 0..each(0, 1, 3, 12) {
    var v = [0.0; 6]
    for edit part in v { part = rng.normal() }
    matrix.add_outer(v, rng.normal())
  }

  pairs = matrix.eigenpairs()
  var rebuilt = Matrix<6>.zero()
  for pair in pairs { rebuilt.add_outer(pair.direction, pair.value) }

  for i in 0..6 {
    for j in 0..6 {
      expect rebuilt.rows[i][j].is_near(matrix.rows[i][j], 1e-12)
      expect math.dot(pairs[i].direction, pairs[j].direction).is_near(F64(Int(i == j)), 1e-13)
    }
  }
}
